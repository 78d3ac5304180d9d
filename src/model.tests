// Compares the whole program with a plain model of the spec, across power cuts. The model shares no
// code with the program.
import server/scenarios { power_loss, run_command, write_file }
import ./helpers { script_of }
import ./main

type ShotNumber = Int where 0 <= it <= 4  // Shots 3 and 4 are unknown, until they're added.
type VersionNumber = Int where 0 <= it <= 4
type Tenths = Int where -12 <= it <= 25
type Amount = tenths(Tenths) | negative_zero

// A control's values start at this index among the ten.
table Control | start: Int | count: Int {
  slope       | 0          | 3
  offset      | 3          | 3
  power       | 6          | 3
  saturation  | 9          | 1
}

data Amounts { control: Control, channels: [Amount; 3] }

type Place = last | after(ShotNumber) | before(ShotNumber)

type Edit =
  | add(ShotNumber, Place)
  | set(ShotNumber, Amounts)
  | adjust(ShotNumber, Amounts)
  | ripple(ShotNumber, ShotNumber, Amounts)
  | revert(ShotNumber, VersionNumber)
  | import(Entries, may_add: Bool)

// A correction in a file. It has just the node that holds its amounts, if it has any.
data Entry { shot: ShotNumber, amounts: Amounts? }
type Entries = List<Entry> where it.size <= 3

const neutral: Grade = [1.0, 1.0, 1.0, 0.0, 0.0, 0.0, 1.0, 1.0, 1.0, 1.0]

// What `init` is given, and the bounds that the show then has.
table Declared | options: Str                        | power: (F64, F64) | saturation: (F64, F64) {
  neither      | ""                                  | (0.1, 4.0)        | (0.0, 4.0)
  only_power   | "--power 0.5,2"                     | (0.5, 2.0)        | (0.0, 4.0)
  only_color   | "--saturation 0.5,2"                | (0.1, 4.0)        | (0.5, 2.0)
  both         | "--power 0,2.5 --saturation -1,1.5" | (0.0, 2.5)        | (-1.0, 1.5)
}

type Grade = [F64; 10]
data Version { grade: Grade, origin: Text }

data Model {
  declared: Declared,
  shots: Map<Int, List<Version>> = Map(),
  cut: List<Int> = [],       // The shots' numbers, in order.
  ripples: List<Text> = [],  // What `touched` should print for each.
}

fn Amounts.at(self, channel: Int) -> F64 {
  if @channels[channel] is :tenths(count) { F64(count) / 10 } else { -0.0 }
}

fn Amounts.option(self) -> Text {
  values = List.filled_by(@control.count, channel => spell(@at(channel), in_bits: false))
  "--{@control.name} {values.join(",")}"
}

// Returns the grade with these amounts added to its values, or put in their place.
fn Amounts.onto(self, grade: Grade, is_relative: Bool) -> Grade {
  var next = grade
  for channel in 0..@control.count {
    edit value = next[@control.start + channel]
    if not is_relative { value = @at(channel) } else if @at(channel) != 0 { value += @at(channel) }
  }

  next
}

fn Entry.grade(self) -> Grade {
  if @amounts is some(amounts) { amounts.onto(neutral, is_relative: false) } else { neutral }
}

fn Entry.element(self) -> Text {
  words = @grade().map(value => spell(value, in_bits: false))
  (slope, offset, power) = (words[0..3].join(" "), words[3..6].join(" "), words[6..9].join(" "))
  node = match @amounts?.control {
    none => ""
    some(:saturation) => "<SatNode><Saturation>{words[9]}</Saturation></SatNode>"
    some(_) =>
      "<SOPNode><Slope>{slope}</Slope><Offset>{offset}</Offset><Power>{power}</Power></SOPNode>"
  }

  "<ColorCorrection id='s{@shot}'>{node}</ColorCorrection>"
}

// Writes any file that the command needs, under this name.
fn Edit.command(self, file: Str) -> Text {
  match self {
    :add(shot, :last) => "add s{shot}"
    :add(shot, :after(other)) => "add s{shot} --after s{other}"
    :add(shot, :before(other)) => "add s{shot} --before s{other}"
    :set(shot, amounts) => "set s{shot} {amounts.option()}"
    :adjust(shot, amounts) => "adjust s{shot} {amounts.option()}"
    :ripple(first, last, amounts) => "ripple s{first} s{last} {amounts.option()}"
    :revert(shot, version) => "revert s{shot} {version}"
    :import(entries, may_add) => {
      elements = entries.map(entry => entry.element()).join("")
      write_file(file, "<ColorCorrectionCollection>{elements}</ColorCorrectionCollection>")
      "import {file} {if may_add { "--add" } else { "" }}"
    }
  }
}

// Returns none if the edit should be refused.
fn edited(model: Model, step: Edit) -> Model? {
  match step {
    :add(shot, place) => added(model, shot, place)
    :set(shot, amounts) => graded(model, shot, shot, amounts, "set")
    :adjust(shot, amounts) => graded(model, shot, shot, amounts, "adjusted")
    :ripple(first, last, amounts) => {
      title = "ripple {model.ripples.size + 1}"
      var next = try graded(model, first, last, amounts, title)
      delta = amounts.onto([0.0; 10], is_relative: false)
      var report = "{title} added {describe(delta, in_bits: false)}\n"
      for shot in try model.run(first, last) {
        report.add("s{shot} v{model.shots[shot].size} -> v{next.shots[shot].size}\n")
      }

      next.ripples.push(report)
      next
    }
    :revert(shot, version) => {
      var next = model
      grade = (try (try model.shots.get(shot)).get(version - 1)).grade
      next.shots[shot].push(Version { grade, origin: "reverted to v{version}" })
      next
    }
    :import(entries, may_add) => imported(model, entries, may_add)
  }
}

fn added(model: Model, shot: Int, place: Place) -> Model? {
  if model.cut.has(shot) { return none }

  var next = Model { ..model, cut: [] }
  for other in model.cut {
    if place is :before(wanted) and wanted == other { next.cut.push(shot) }
    next.cut.push(other)
    if place is :after(wanted) and wanted == other { next.cut.push(shot) }
  }

  if place is :last { next.cut.push(shot) }
  next.shots[shot] = [Version { grade: neutral, origin: "added" }]
  if next.cut.has(shot) { next } else { none }
}

// Returns the shots from `first` to `last`, or none if there's no such run.
fn Model.run(self, first: Int, last: Int) -> List<Int>? {
  (from, to) = (try @cut.find(first), try @cut.find(last))
  if from <= to { copy @cut[from..to + 1] } else { none }
}

fn imported(model: Model, entries: [Entry], may_add: Bool) -> Model? {
  var next = model
  for entry in entries {
    (shot, grade) = (entry.shot, entry.grade())
    if entries.count(other => other.shot == shot) > 1 or not model.allows(grade) { return none }
    if not next.cut.has(shot) {
      if not may_add { return none }
      next = try added(next, shot, :last)
    }

    if describe((try next.shots[shot].last()).grade, in_bits: true)
        != describe(grade, in_bits: true) {
      next.shots[shot].push(Version { grade, origin: "imported" })
    }
  }

  next
}

fn Model.allows(self, grade: Grade) -> Bool {
  (power, saturation) = (@declared.power, @declared.saturation)
  grade[6..9].all(value => power.0 <= value <= power.1) and saturation.0 <= grade[9] <= saturation.1
}

fn graded(model: Model, first: Int, last: Int, amounts: Amounts, origin: Str) -> Model? {
  var next = model
  for shot in try model.run(first, last) {
    grade = amounts.onto((try model.shots[shot].last()).grade, is_relative: origin != "set")
    if not model.allows(grade) { return none }
    next.shots[shot].push(Version { grade, origin })
  }

  next
}

fn spell(value: F64, in_bits: Bool) -> Text {
  if in_bits { return value.bits().hex(16) }
  if value.bits() >> 63 == 1 { "-{value.abs()}" } else { "{value}" }
}

fn describe(grade: Grade, in_bits: Bool) -> Text {
  Control.all
    .map(control => {
      values = grade[control.start..control.start + control.count]
      "{control.name} {values.map(value => spell(value, in_bits)).join(",")}"
    })
    .join(" ")
}

// Returns what confirms the edit that the model has just taken.
fn Model.receipt(self, step: Edit, before: Model) -> Text {
  match step {
    :add(shot, _) | :set(shot, _) | :adjust(shot, _) | :revert(shot, _) => @latest_line(shot)
    :ripple(first, last, _) => {
      noun = if first == last { "shot" } else { "shots" }
      count = @run(first, last)?.size else panic("a ripple had no run")
      "ripple {@ripples.size} touched {count} {noun}\n"
    }
    :import(entries, _) => {
      changed =
        entries.filter(entry => before.shots.get(entry.shot)?.size != @shots[entry.shot].size)
      lines = changed.map(entry => @latest_line(entry.shot)).join("")
      "{lines}import changed {changed.size} of {entries.size}\n"
    }
  }
}

fn Model.latest_line(self, shot: Int) -> Text {
  count = @shots[shot].size
  "s{shot} v{count} {describe(@shots[shot][count - 1].grade, in_bits: false)}\n"
}

// Returns each question that can be asked about the shots, with its answer. Comparisons are only
// made with a shot's latest version.
fn Model.answers(self, in_bits: Bool) -> List<(Text, Text)> {
  var answers = List<(Text, Text)>(), listing = ""
  for shot in @cut {
    var history = ""
    versions = @shots[shot]
    (count, latest) = (versions.size, versions[versions.size - 1].grade)
    for index, version in versions {
      line = "v{index + 1} {describe(version.grade, in_bits)}"
      history.add("{line} ({version.origin})\n")
      table_text = "s{shot} v{index + 1} v{count}\n{rows(version.grade, latest, in_bits)}"
      answers.push(("show s{shot} {index + 1}", "s{shot} {line}\n"))
      answers.push(("compare s{shot} {index + 1} {count}", table_text))
    }

    now = "s{shot} v{count} {describe(latest, in_bits)}\n"
    listing.add(now)
    answers.push(("show s{shot}", now))
    answers.push(("history s{shot}", history))
  }

  answers.push(("list", listing))
  answers
}

fn rows(left: Grade, right: Grade, in_bits: Bool) -> Text {
  var text = ""
  for control in Control.all {
    for channel in 0..control.count {
      (a, b) = (left[control.start + channel], right[control.start + channel])
      color = if control.count == 1 { "" } else { ["red", "green", "blue"][channel] }
      star = if spell(a, in_bits: true) == spell(b, in_bits: true) { "" } else { "*" }
      text.add("{control.name} {color} {spell(a, in_bits)} {spell(b, in_bits)} {star}\n")
    }
  }

  text
}

// Leaves out the spaces that line up columns.
fn unpadded(text: Str) -> List<Text> { text.lines().map(line => line.words().list().join(" ")) }

fn expect_answers(answers: [(Text, Text)], option: Str = "") {
  questions = answers.map(answer => "{answer.0} {option}\n").join("")
  result = run_command("film session", input: questions)
  expect unpadded(result.stdout) == unpadded(answers.map(answer => answer.1).join(""))
}

test "every version, and every answer, matches a plain model" (
  declared: Declared,
  first: List<Edit>,
  second: List<Edit>,
) with scenarios {
  set_time_limit(120s)
  scenarios.run(main.main, autostart: false, () => {
    _ = run_command("film init {declared.options}")
    _ = run_command("film session", input: "add s0\nadd s1\nadd s2\n")
    var model = Model { declared }
    for shot in 0..3 {
      model = added(model, shot, :last) else panic("the model refused a shot")
    }

    for steps in [first, second] {
      var commands = List<Text>(), receipts = List<Text>()
      for index, step in steps {
        commands.push(step.command(file: "{index}.ccc"))
        next = edited(model, step) else continue
        receipts.push(next.receipt(step, before: model))
        model = next
      }

      result = run_command("film session", input: script_of(commands))
      expect result.stdout == receipts.join("")
      expect result.exit_code == if receipts.size == steps.size { 0 } else { 1 }
      power_loss()
    }

    // These are runs of their own, which read the log without opening it for changes.
    for (question, answer) in model.answers(in_bits: true) {
      if question.starts_with("history") {
        expect run_command("film {question} --bits").stdout == answer
      }
    }

    for index, report in model.ripples {
      expect run_command("film touched {index + 1}").stdout == report
    }

    expect_answers(model.answers(in_bits: false))
    expect_answers(model.answers(in_bits: true), "--bits")
  })
}
