// The text that's printed about a show.
import unicode
import grade/cdl { Cdl, Rgb }
import ledger/drills { Recovery }
import ledger/show { Change, Origin, Refusal, Shot, Show, Touch }
import ./commands { Style }
import ./numbers

const plain = Style { bits: false }

pub fn version_line(shot: Shot, version: Int, style: Style) -> Text {
  "{shot.name} v{version} {grade_text(shot.versions[version - 1].grade, style)}\n"
}

fn latest_line(shot: Shot, style: Style) -> Text { version_line(shot, shot.versions.size, style) }

pub fn listing(show: Show, style: Style) -> Text {
  show.shots.map(shot => latest_line(shot, style)).join("")
}

pub fn history(shot: Shot, style: Style) -> Text {
  var text = ""
  for index, version in shot.versions {
    text.add("v{index + 1} {grade_text(version.grade, style)} ({origin_text(version.origin)})\n")
  }

  text
}

fn origin_text(origin: Origin) -> Text {
  match origin {
    :added => "added"
    :set => "set"
    :adjusted => "adjusted"
    :reverted(version) => "reverted to v{version}"
    :rippled(number) => "ripple {number}"
    :imported => "imported"
  }
}

// In the order of `Cdl.values`.
const value_names: List<Text> = [
  "slope red", "slope green", "slope blue", "offset red", "offset green", "offset blue",
  "power red", "power green", "power blue", "saturation",
]

// A star marks each value whose bits differ.
pub fn comparison(shot: Shot, left: Int, right: Int, style: Style) -> Text {
  left_values = shot.versions[left - 1].grade.values()
  right_values = shot.versions[right - 1].grade.values()
  var rows: List<List<Text>> = [[shot.name, "v{left}", "v{right}"]]
  for i, name in value_names {
    (a, b) = (left_values[i], right_values[i])
    var row: List<Text> = [name, number_text(a, style), number_text(b, style)]
    if a.bits() != b.bits() { row.push("*") }
    rows.push(row)
  }

  unicode.format_table(rows, [])
}

pub fn ripple_report(show: Show, number: Int, touches: [Touch]) -> Text {
  var text = "ripple {number} added {grade_text(show.ripples[number - 1].delta, plain)}\n"
  for touch in touches {
    text.add("{show.shots[touch.shot].name} v{touch.version - 1} -> v{touch.version}\n")
  }

  text
}

fn grade_text(grade: Cdl, style: Style) -> Text {
  [
    "slope {color_text(grade.slope, style)}",
    "offset {color_text(grade.offset, style)}",
    "power {color_text(grade.power, style)}",
    "saturation {number_text(grade.saturation, style)}",
  ].join(" ")
}

fn color_text(color: Rgb, style: Style) -> Text {
  [color.red, color.green, color.blue].map(value => number_text(value, style)).join(",")
}

fn number_text(value: F64, style: Style) -> Text {
  if style.bits { value.bits().hex(16) } else { numbers.shortest(value) }
}

// Confirms the change that `show` has just taken.
pub fn receipt(show: Show, change: Change) -> Text {
  match change {
    :add(_) => latest_line(show.shots[show.shots.size - 1], plain)
    :insert(_, at) | :set(at, _) | :adjust(at, _) | :revert(at, _) =>
      latest_line(show.shots[at], plain)
    :ripple(ripple) => {
      count = (ripple.last - ripple.first + 1).with_noun("shot", "shots")
      "ripple {show.ripples.size} touched {count}\n"
    }
    :import(corrections) =>
      corrections.map(correction => latest_line(named(show, correction.name), plain)).join("")
  }
}

// Follows an import's receipt. `offered` counts the corrections in its file.
pub fn import_tally(changed: Size, offered: Size) -> Text {
  "import changed {changed} of {offered}\n"
}

fn named(show: Show, name: Str) -> read Shot {
  show.shots[show.find(name) else panic("an import left out a shot")]
}

pub fn recovery_text(recovery: Recovery) -> Text {
  verdict = match recovery.outcome {
    :without_change => "replayed to the current grades, bit for bit"
    :with_change => "replayed to the changed grades, bit for bit"
    :different => "REPLAYED TO OTHER GRADES"
  }

  "{verdict} ({recovery.digest})"
}

pub fn refusal_text(show: Show, refusal: Refusal) -> Text {
  match refusal {
    :name_taken(name) => "there's already a shot named {name}"
    :named_twice(name) => "two corrections have the id {name}"
    :no_such_position => panic("a change named a shot that wasn't looked up")
    :backward_range(first, last) => "{show.shots[first].name} comes after {show.shots[last].name}"
    :no_such_version(at, version) => {
      shot = show.shots[at]
      "{shot.name} has no version {version}, and its latest is {shot.versions.size}"
    }
    :out_of_bounds(name, breach) => {
      (power, saturation) = (show.bounds.power, show.bounds.saturation)
      problem = match breach {
        :not_finite => "a value that's too large to store"
        :power => "a power outside {power.low} to {power.high}"
        :saturation => "a saturation outside {saturation.low} to {saturation.high}"
      }

      "{name} would have {problem}, so nothing was changed"
    }
  }
}
