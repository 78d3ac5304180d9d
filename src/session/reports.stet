// The text that's printed about a show. A number is printed with the fewest digits that read back
// as its exact bits.
import grade/cdl { Cdl, Rgb }
import ledger/show { Change, Refusal, Shot, Show }
import ./commands { Style }

pub fn version_line(shot: Shot, version: Int, style: Style) -> Text {
  "{shot.name} v{version} {grade_text(shot.versions[version - 1].grade, style)}\n"
}

fn latest_line(shot: Shot, style: Style) -> Text { version_line(shot, shot.versions.size, style) }

fn grade_text(grade: Cdl, style: Style) -> Text {
  [
    "slope {color_text(grade.slope, style)}",
    "offset {color_text(grade.offset, style)}",
    "power {color_text(grade.power, style)}",
    "saturation {number_text(grade.saturation, style)}",
  ].join(" ")
}

fn color_text(color: Rgb, style: Style) -> Text {
  [color.red, color.green, color.blue].map(value => number_text(value, style)).join(",")
}

fn number_text(value: F64, style: Style) -> Text {
  if style.bits { return value.bits().hex(16) }

  // Interpolation drops the sign of a zero.
  if value.bits() == (-0.0).bits() { "-0" } else { "{value}" }
}

// Confirms the change that `show` has just taken.
pub fn receipt(show: Show, change: Change) -> Text {
  plain = Style { bits: false }
  match change {
    :add(_) => latest_line(show.shots[show.shots.size - 1], plain)
    :set(at, _) | :adjust(at, _) | :revert(at, _) => latest_line(show.shots[at], plain)
    :ripple(ripple) => {
      count = (ripple.last - ripple.first + 1).with_noun("shot", "shots")
      "ripple {show.ripples.size} touched {count}\n"
    }
  }
}

pub fn refusal_text(show: Show, refusal: Refusal) -> Text {
  match refusal {
    :name_taken(name) => "there's already a shot named {name}"
    :no_such_position => panic("a change named a shot that wasn't looked up")
    :backward_range(first, last) => "{show.shots[first].name} comes after {show.shots[last].name}"
    :no_such_version(at, version) => {
      shot = show.shots[at]
      "{shot.name} has no version {version}, and its latest is {shot.versions.size}"
    }
    :out_of_bounds(at, breach) => {
      (power, saturation) = (show.bounds.power, show.bounds.saturation)
      problem = match breach {
        :not_finite => "a value that's too large to store"
        :power => "a power outside {power.low} to {power.high}"
        :saturation => "a saturation outside {saturation.low} to {saturation.high}"
      }

      "{show.shots[at].name} would have {problem}, so nothing was changed"
    }
  }
}
