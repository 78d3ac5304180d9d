// Adding a shot at its place in the cut, with --after or --before.
import server/scenarios { CommandResult, power_loss, read_file_bytes, run_command, write_file }
import ./helpers { expect_refusal, output, reel_of, run_session, script_of, with_show, with_twins }
import ./main

fn neutral_lines(names: Str) -> Text {
  names.words()
    .map(name => "{name} v1 slope 1,1,1 offset 0,0,0 power 1,1,1 saturation 1\n")
    .join("")
}

const reel = """
  add sh010
  add sh020
  add sh030
  set sh020 --slope 2
  add sh015 --after sh010
  add sh012 --after sh010
  add sh040 --after sh030
  add sh050

  """

const graded = "sh020 v2 slope 2,2,2 offset 0,0,0 power 1,1,1 saturation 1\n"

fn reel_listing() -> Text {
  neutral_lines("sh010 sh012 sh015") + graded + neutral_lines("sh030 sh040 sh050")
}

test "late shots are confirmed as they come, and listed at their places" with scenarios {
  scenarios.run(main.main, autostart: false, () => {
    _ = output("init")
    receipts =
      neutral_lines("sh010 sh020 sh030") + graded + neutral_lines("sh015 sh012 sh040 sh050")
    expect run_session("{reel}list\n")
      == CommandResult { exit_code: 0, stdout: receipts + reel_listing() }

    expect output("add sh005 --before sh010") == neutral_lines("sh005")
    expect output("list") == neutral_lines("sh005") + reel_listing()
  })
}

// Runs a test on the show that the test above ends with.
fn with_reel(scene: fn()) {
  scenarios.run(main.main, autostart: false, () => {
    _ = output("init")
    expect run_session("{reel}add sh005 --before sh010\n").exit_code == 0
    scene()
  })
}

test "a late shot that can't be placed says why, and isn't listed" with scenarios {
  with_reel(() => {
    expect run_command("film add sh025 --after sh020 --before sh030") == CommandResult {
      exit_code: 2,
      stderr: "grades: give --after or --before, but not both (see --help)\n",
    }

    expect run_session("""
      add sh025 --after sh999
      add sh025 --before sh025
      add sh030 --after sh010
      add sh025 --after sh020 --after sh030
      list

      """)
      == CommandResult {
        exit_code: 1,
        stdout: neutral_lines("sh005") + reel_listing(),
        stderr: """
          grades: line 1: there's no shot named sh999
          grades: line 2: there's no shot named sh025
          grades: line 3: there's already a shot named sh030
          grades: line 4: --after was given twice

          """,
      }
  })
}

test "a crash during a late shot can be simulated" with scenarios {
  with_reel(() => {
    before = "9fe31bd4dc9f01516c04051ba2cee40f7c830973ef9616213977814f5d94c7ee"
    after = "107e2ba2ceb2f1a7ca30e1daf223a6a0db4ed9c98a45683184a08182a1d033b2"
    expect run_session("crash add sh025 --before sh030\ndigest\n") == CommandResult {
      exit_code: 0,
      stdout: """
        crash halfway through the write: replayed to the current grades, bit for bit ({before})
        crash after the write: replayed to the changed grades, bit for bit ({after})
        {before}

        """,
    }
  })
}

// Imports sh001, which is new, and a grade for sh015. Then it adds sh060 before sh001.
fn import_and_add() -> CommandResult {
  write_file("late.ccc", reel_of([("sh001", "1"), ("sh015", "0.5")]))
  run_session("import late.ccc --add\nadd sh060 --before sh001\ndigest\n")
}

test "an import can grade a late shot, and a late shot can go beside an imported one"
    with scenarios {
  with_reel(() => {
    expect import_and_add() == CommandResult {
      exit_code: 0,
      stdout: """
        sh001 v1 slope 1,1,1 offset 0,0,0 power 1,1,1 saturation 1
        sh015 v2 slope 1,1,1 offset 0,0,0 power 1,1,1 saturation 0.5
        import changed 2 of 2
        sh060 v1 slope 1,1,1 offset 0,0,0 power 1,1,1 saturation 1
        a3636ac319d61293774e4c9543d1809dfe4ba4667a723d310e2ae3514b363c14

        """,
    }
  })
}

test "a ripple's run of shots goes by the order of the cut" with scenarios {
  with_reel(() => {
    expect import_and_add().exit_code == 0
    expect run_session("""
      ripple sh010 sh020 --slope 0.25
      ripple sh015 sh012 --slope 0.25
      touched 1
      list

      """)
      == CommandResult {
        exit_code: 1,
        stdout: """
          ripple 1 touched 4 shots
          ripple 1 added slope 0.25,0.25,0.25 offset 0,0,0 power 0,0,0 saturation 0
          sh010 v1 -> v2
          sh012 v1 -> v2
          sh015 v2 -> v3
          sh020 v2 -> v3
          sh005 v1 slope 1,1,1 offset 0,0,0 power 1,1,1 saturation 1
          sh010 v2 slope 1.25,1.25,1.25 offset 0,0,0 power 1,1,1 saturation 1
          sh012 v2 slope 1.25,1.25,1.25 offset 0,0,0 power 1,1,1 saturation 1
          sh015 v3 slope 1.25,1.25,1.25 offset 0,0,0 power 1,1,1 saturation 0.5
          sh020 v3 slope 2.25,2.25,2.25 offset 0,0,0 power 1,1,1 saturation 1
          {neutral_lines("sh030 sh040 sh050 sh060 sh001")}
          """,
        stderr: "grades: line 2: sh015 comes after sh012\n",
      }
  })
}

test "an export's run of shots goes by the order of the cut" with scenarios {
  with_reel(() => {
    expect import_and_add().exit_code == 0
    _ = output("ripple sh010 sh020 --slope 0.25")
    expect output("export sh015 sh020") == """
      <?xml version="1.0" encoding="UTF-8"?>
      <ColorCorrectionCollection xmlns="urn:ASC:CDL:v1.01">
        <ColorCorrection id="sh015">
          <Description>v3</Description>
          <SOPNode>
            <Slope>1.25 1.25 1.25</Slope>
            <Offset>0 0 0</Offset>
            <Power>1 1 1</Power>
          </SOPNode>
          <SatNode>
            <Saturation>0.5</Saturation>
          </SatNode>
        </ColorCorrection>
        <ColorCorrection id="sh020">
          <Description>v3</Description>
          <SOPNode>
            <Slope>2.25 2.25 2.25</Slope>
            <Offset>0 0 0</Offset>
            <Power>1 1 1</Power>
          </SOPNode>
          <SatNode>
            <Saturation>1</Saturation>
          </SatNode>
        </ColorCorrection>
      </ColorCorrectionCollection>

      """
  })
}

test "a late shot that's refused or malformed leaves the log alone" with scenarios {
  option = each("--after", "--before")
  with_show(() => {
    log = read_file_bytes("film/grades.0")
    expect_refusal("add d {option} z", "there's no shot named z")
    expect_refusal("add c {option} a", "there's already a shot named c")
    expect_refusal("add c {option} c", "there's already a shot named c")
    expect_refusal("add c {option} z", "there's no shot named z")
    for words in ["d {option}", "d {option} a b", "{option} a", "'d e' {option} a"] {
      expect run_command("film add {words}").exit_code == 2
    }

    expect read_file_bytes("film/grades.0") == log
  })
}

test "a late shot doesn't change what an earlier ripple touched" with scenarios {
  with_show(() => {
    _ = output("ripple a b --slope 0.5")
    report = output("touched 1")
    for placement in ["inside --after a", "ahead --before a", "behind --after b"] {
      _ = output("add {placement}")
      expect output("touched 1") == report
    }

    expect output("show inside") == neutral_lines("inside")
  })
}

// Each new shot goes beside one of those that are there, counted round from the start of the cut.
data Arrival { beside: u8, is_after: Bool }

test "a show has the same digest and export, whichever way its shots were added" (
  arrivals: List<Arrival>,
) with scenarios {
  with_show(() => {
    var cut: List<Text> = ["a", "b", "c"], lines = List<Text>()
    for number, Arrival { beside, is_after } in arrivals {
      at = Int(beside) % cut.size
      lines.push("add s{number} {if is_after { "--after" } else { "--before" }} {cut[at]}")
      cut.insert(if is_after { at + 1 } else { at }, "s{number}")
    }

    // One show takes the first of these before its late shots arrive.
    (early, late): (Text, Text) = ("set b --slope 2\n", "ripple a c --offset 0.1\n")
    expect run_session(early + script_of(lines) + late).exit_code == 0
    power_loss()

    _ = run_command("twin init")
    in_order = script_of(cut.map(name => "add {name}"))
    expect run_command("twin session", input: in_order + early + late).exit_code == 0
    for question in ["digest", "export", "list"] {
      expect output(question) == run_command("twin {question}").stdout
    }
  })
}

test "the digest tells a late shot's places apart" with scenarios {
  with_twins(() => {
    _ = output("add d --after b")
    expect run_command("twin add d --before b").exit_code == 0
    expect output("digest") != run_command("twin digest").stdout
  })
}
