// Compares the whole program with a plain model of the spec, across power cuts. The model shares no
// code with the program.
import server/scenarios { power_loss, run_command }
import ./main

type ShotNumber = Int where 0 <= it <= 3  // The show has three shots, so 3 is unknown.
type VersionNumber = Int where 0 <= it <= 4
type Tenths = Int where -12 <= it <= 25

// A control's values start at this index among the ten.
table Control | start: Int | count: Int {
  slope       | 0          | 3
  offset      | 3          | 3
  power       | 6          | 3
  saturation  | 9          | 1
}

data Amounts { control: Control, tenths: [Tenths; 3] }

type Edit =
  | set(ShotNumber, Amounts)
  | adjust(ShotNumber, Amounts)
  | ripple(ShotNumber, ShotNumber, Amounts)
  | revert(ShotNumber, VersionNumber)

// Each shot's versions, each with its ten values.
type Model = List<List<[F64; 10]>>

fn Amounts.at(self, channel: Int) -> F64 { F64(@tenths[channel]) / 10 }

fn Amounts.option(self) -> Text {
  "--{@control.name} {List.filled_by(@control.count, channel => "{@at(channel)}").join(",")}"
}

fn Edit.command(self) -> Text {
  match self {
    :set(shot, amounts) => "set s{shot} {amounts.option()}"
    :adjust(shot, amounts) => "adjust s{shot} {amounts.option()}"
    :ripple(first, last, amounts) => "ripple s{first} s{last} {amounts.option()}"
    :revert(shot, version) => "revert s{shot} {version}"
  }
}

// Returns none if the edit should be refused.
fn edited(model: Model, step: Edit) -> Model? {
  match step {
    :set(shot, amounts) => graded(model, shot, shot, amounts, is_relative: false)
    :adjust(shot, amounts) => graded(model, shot, shot, amounts, is_relative: true)
    :ripple(first, last, amounts) => graded(model, first, last, amounts, is_relative: true)
    :revert(shot, version) => {
      var next = model
      grade = try (try model.get(shot)).get(version - 1)
      next[shot].push(grade)
      next
    }
  }
}

fn graded(model: Model, first: Int, last: Int, amounts: Amounts, is_relative: Bool) -> Model? {
  if first > last or last >= model.size { return none }

  var next = model
  for shot in first..=last {
    var grade = try model[shot].last()
    for channel in 0..amounts.control.count {
      edit value = grade[amounts.control.start + channel]
      value = if is_relative { value + amounts.at(channel) } else { amounts.at(channel) }
    }

    if not (grade[6..9].all(power => 0.1 <= power <= 4) and 0 <= grade[9] <= 4) { return none }
    next[shot].push(grade)
  }

  next
}

// Returns the bits of each version, as the program prints them.
fn printed_bits(shot: Int) -> List<List<Text>> {
  run_command("film history s{shot} --bits").stdout.lines().map(line => {
    line.replace(",", " ").words().filter(word => word.size == 16).map(word => "{word}")
  })
}

test "every version matches a plain model" (first: List<Edit>, second: List<Edit>) with scenarios {
  set_time_limit(120s)
  scenarios.run(main.main, autostart: false, () => {
    _ = run_command("film init")
    _ = run_command("film session", input: "add s0\nadd s1\nadd s2")
    var model: Model = List.filled(3, [[1.0, 1.0, 1.0, 0.0, 0.0, 0.0, 1.0, 1.0, 1.0, 1.0]])
    for steps in [first, second] {
      var accepted = 0
      for step in steps {
        model = edited(model, step) else continue
        accepted += 1
      }

      result = run_command("film session", input: steps.map(step => step.command()).join("\n"))
      expect result.stdout.lines().size == accepted
      expect result.exit_code == if accepted == steps.size { 0 } else { 1 }
      power_loss()
    }

    for shot, versions in model {
      expect printed_bits(shot) == versions.map(grade => grade.map(value => value.bits().hex(16)))
    }
  })
}
