// Exporting grades as ASC CDL.
import server/scenarios { run_command, write_file }
import ./helpers { expect_refusal, output, run_session, start_session, with_show }
import ./main

fn exported_ids(operands: Str) -> List<Text> {
  lines = output("export {operands}").lines().filter(line => line.contains(" id="))
  lines.map(line => "{line.split('"').get(1) else panic("an id has no quotes")}")
}

test "an export has each shot's current grade, with no exponent" with scenarios {
  scenarios.run(main.main, autostart: false, () => {
    _ = output("init")
    expect output("export") == """
      <?xml version="1.0" encoding="UTF-8"?>
      <ColorCorrectionCollection xmlns="urn:ASC:CDL:v1.01">
      </ColorCorrectionCollection>

      """

    _ = run_session("""
      add R&D
      add <"it's">&amp;
      set R&D --slope 1.1,1e21,0.9 --offset 1e-7,-0,-0.02 --power 1,2,1.25 --saturation 0.8

      """)
    expect output("export") == """
      <?xml version="1.0" encoding="UTF-8"?>
      <ColorCorrectionCollection xmlns="urn:ASC:CDL:v1.01">
        <ColorCorrection id="R&amp;D">
          <Description>v2</Description>
          <SOPNode>
            <Slope>1.1 1000000000000000000000 0.9</Slope>
            <Offset>0.0000001 -0 -0.02</Offset>
            <Power>1 2 1.25</Power>
          </SOPNode>
          <SatNode>
            <Saturation>0.8</Saturation>
          </SatNode>
        </ColorCorrection>
        <ColorCorrection id="&lt;&quot;it's&quot;&gt;&amp;amp;">
          <Description>v1</Description>
          <SOPNode>
            <Slope>1 1 1</Slope>
            <Offset>0 0 0</Offset>
            <Power>1 1 1</Power>
          </SOPNode>
          <SatNode>
            <Saturation>1</Saturation>
          </SatNode>
        </ColorCorrection>
      </ColorCorrectionCollection>

      """
  })
}

test "a run of shots is exported by a ripple's rules" with scenarios {
  with_show(() => {
    expect exported_ids("") == ["a", "b", "c"]
    expect exported_ids("a b") == ["a", "b"] and exported_ids("b c") == ["b", "c"]
    expect exported_ids("b b") == ["b"]
    expect_refusal("export c b", "c comes after b")
    expect_refusal("export a z", "there's no shot named z")
    expect_refusal("export z a", "there's no shot named z")
    for operands in ["a", "a b c"] { expect run_command("film export {operands}").exit_code == 2 }
  })
}

test "an export names the first shot that ASC CDL can't hold, and prints nothing" with scenarios {
  (values, problem) = each(
    ("--slope -5e-324,1,1", "a slope below 0"),
    ("--slope 1,-0.5,1", "a slope below 0"),
    ("--slope 1,1,-1", "a slope below 0"),
    ("--power 0,1,1", "a power of 0 or less"),
    ("--power 1,-0,1", "a power of 0 or less"),
    ("--power 1,1,-1", "a power of 0 or less"),
    ("--saturation -5e-324", "a saturation below 0"),
  )

  scenarios.run(main.main, autostart: false, () => {
    _ = output("init --power -1,2 --saturation -1,2")
    for command in ["add a", "add b", "add c", "set b {values}", "set c {values}"] {
      _ = output(command)
    }

    expect_refusal("export", "b has {problem}, which ASC CDL can't hold")
    expect_refusal("export c c", "c has {problem}, which ASC CDL can't hold")
    expect exported_ids("a a") == ["a"]

    // Only the current grade matters, and these are all just allowed.
    _ = output("set b --slope 0,-0,0 --power 5e-324 --saturation -0")
    expect exported_ids("a b") == ["a", "b"]
  })
}

test "an export is a question, in a session or beside one" with scenarios {
  with_show(() => {
    expected = output("export")
    session = start_session("export")
    expect session.stdout() == expected
    expect output("export") == expected

    session.type_text("export c a\ncrash export\n")
    session.close_input()
    expect session.wait_for_exit(1s) == 1 and session.stdout() == expected
    expect session.stderr().lines()
      == ["grades: line 2: c comes after a", "grades: line 3: only a change can follow crash"]
  })
}

table Awkward | name: Str {
  markup      | "<a>&amp;\"'"
  comment     | "<!--]]>"
  reference   | "&#10;"
  composed    | "café"
  decomposed  | "cafe\u{301}"
  emoji       | "🎬"
}

// Any finite float but the negative ones, since one of those would get most exports refused.
fn magnitude(bits: u64) -> F64 { F64.from_bits(bits % F64.infinity().bits()) }

fn color(bits: [u64], sign: Str = "") -> Text {
  bits.map(one => "{sign}{magnitude(one)}").join(",")
}

// Leaves out the version numbers, which differ between shows.
fn current_bits(show: Str) -> List<Text> {
  lines = run_command("{show} list --bits").stdout.lines().map(line => "{line}")
  lines.map(line => "{line.cut(' ').0} {line.cut_text(" slope ").1 else panic("no grade")}")
}

test "an export gives another show the same bits, and its own show nothing" (
  shots: List<(Awkward, [u64; 10], Bool)>,
) with scenarios {
  scenarios.run(main.main, autostart: false, () => {
    for show in ["film", "twin"] {
      _ = run_command(
        "{show} init --power 5e-324,{F64.max_value()} --saturation 0,{F64.max_value()}"
      )
    }

    var script = ""
    for index, (awkward, bits, is_negative) in shots {
      (name, offset) =
        ("{awkward.name}{index}", color(bits[3..6], if is_negative { "-" } else { "" }))
      power = color(bits[6..9].map(one => max(magnitude(one).bits(), 1)))
      script.add("add {name}\nset {name} --slope {color(bits[0..3])} --offset {offset}")
      script.add(" --power {power} --saturation {color(bits[9..])}\n")
    }

    expect run_session(script).exit_code == 0
    write_file("out.ccc", output("export"))
    expect output("import out.ccc") == "import changed 0 of {shots.size}\n"
    expect run_command("twin import out.ccc --add").exit_code == 0
    expect current_bits("twin") == current_bits("film")
  })
}
