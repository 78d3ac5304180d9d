// Importing grades from ASC CDL files. src/session/imports.tests has the details of the format.
import server/scenarios {
  CommandResult, check_all_or_nothing, check_concurrent, main_host, power_loss, remove_file,
  run_command, write_file,
}
import ./helpers {
  expect_refusal, files_in, output, recovered_files, reel_of, run_session, tear_log, whole_show,
  with_show,
}
import ./main

const reel1 = """
  <?xml version="1.0" encoding="UTF-8"?>
  <!-- dailies, day 3 -->
  <ColorCorrectionCollection xmlns="urn:ASC:CDL:v1.2">
    <InputDescription>LogC</InputDescription>
    <ColorCorrection id="R&amp;D">
      <SOPNode>
        <Description>warmer</Description>
        <Slope>1.100000 1.0
          0.9</Slope>
        <Offset> 1e-7\t-0.0 -0.02 </Offset>
        <Power>1 1 1.25</Power>
      </SOPNode>
    </ColorCorrection>
    <ColorCorrection id="sh010"/>
    <ColorCorrection id='sh020'><SATNode><Saturation>0.8</Saturation></SATNode></ColorCorrection>
    <ColorCorrection id="sh030"/>
  </ColorCorrectionCollection>

  """

const clip = """
  \u{feff}<ColorDecisionList xmlns="urn:ASC:CDL:v1.01">\r
  <ColorDecision>\r
  <MediaRef ref="A001C003.mov"/>\r
  <ColorCorrection>\r
  <SOPNode><Slope>0.5 0.5 0.5</Slope><Offset>0 0 0</Offset><Power>2 2 2</Power></SOPNode>\r
  <SatNode><Saturation>0</Saturation></SatNode>\r
  </ColorCorrection>\r
  </ColorDecision>\r
  </ColorDecisionList>\r

  """

test "a reel is rehearsed, imported, exported and imported again" with scenarios {
  scenarios.run(main.main, autostart: false, () => {
    write_file("reel1.ccc", reel1)
    _ = output("init")
    _ = run_session("add sh010\nadd sh020\nset sh020 --slope 2\n")
    before = "23de157b032704c2c746fb685bfaf2a12a5d4f1a9a586129d9526169af9ca720"
    after = "a22a847b3ae2f0c02099f5a699ce44e0fdc96afa1dc71a1a762076881289b9eb"
    expect run_session("import reel1.ccc\ncrash import reel1.ccc --add\ndigest\n")
      == CommandResult {
        exit_code: 1,
        stdout: """
          crash halfway through the write: replayed to the current grades, bit for bit ({before})
          crash after the write: replayed to the changed grades, bit for bit ({after})
          {before}

          """,
        stderr: "grades: line 1: there's no shot named R&D\n",
      }

    expect output("import reel1.ccc --add") == """
      R&D v2 slope 1.1,1,0.9 offset 1e-7,-0,-0.02 power 1,1,1.25 saturation 1
      sh020 v3 slope 1,1,1 offset 0,0,0 power 1,1,1 saturation 0.8
      sh030 v1 slope 1,1,1 offset 0,0,0 power 1,1,1 saturation 1
      import changed 3 of 4

      """
    remove_file("reel1.ccc")
    expect output("digest") == "{after}\n"

    write_file("back.ccc", output("export"))
    write_file("clips/A001C003.cdl", clip)
    import_clip = "import clips/A001C003.cdl --as sh030\n"
    expect run_session("import back.ccc\n{import_clip}{import_clip}history sh030\n")
      == CommandResult {
        exit_code: 0,
        stdout: """
          import changed 0 of 4
          sh030 v2 slope 0.5,0.5,0.5 offset 0,0,0 power 2,2,2 saturation 0
          import changed 1 of 1
          import changed 0 of 1
          v1 slope 1,1,1 offset 0,0,0 power 1,1,1 saturation 1 (added)
          v2 slope 0.5,0.5,0.5 offset 0,0,0 power 2,2,2 saturation 0 (imported)

          """,
      }
  })
}

test "a refused import says why, and leaves the show's files alone" with scenarios {
  no_name = "can't be added: a name is one printable word, with no dash at its start"
  too_high = "would have a saturation outside 0 to 4, so nothing was changed"
  good = reel_of([("a", "2")])
  (file, options, message): (Text, Text, Text) = each(
    (reel_of([("a", "2"), ("d", "2"), ("b", "4.5")]), "--add", "b {too_high}"),
    (reel_of([("a", "2"), ("d", "4.5")]), "--add", "d {too_high}"),
    (reel_of([("a", "2"), ("d", "1")]), "", "there's no shot named d"),
    (reel_of([("a", "2"), ("a", "2")]), "", "two corrections have the id a"),
    (reel_of([("a", "1"), ("b", "2"), ("a", "1")]), "", "two corrections have the id a"),
    (reel_of([("d", "1"), ("&#100;", "2")]), "--add", "two corrections have the id d"),
    (reel_of([("d", "2"), ("d e", "2")]), "--add", "d e {no_name}"),
    (reel_of([("-d", "2")]), "--add", "-d {no_name}"),
    (good, "--as=-d --add", "-d {no_name}"),
    (good, "--as d", "there's no shot named d"),
    (reel1, "--as a", "in.ccc: --as a needs one correction, and it has 4"),
    (clip, "", "in.ccc:4: a correction has no id"),
    (good.replace("</ColorCorrectionCollection>", ""), "", "in.ccc:3: the document ends too soon"),
    (reel_of([("a", "2"), ("b", "x")]), "", "in.ccc:3: in b, Saturation has to be 1 number"),
  )

  with_show(() => {
    write_file("in.ccc", file)
    before = files_in("film")
    expect_refusal("import in.ccc {options}", message)
    for start in ["", "crash "] {
      expect run_command("film session --strict", input: "{start}import in.ccc {options}\nadd e\n")
        == CommandResult { exit_code: 1, stderr: "grades: line 1: {message}\n" }
    }

    expect files_in("film") == before
  })
}

test "a grade inside a description is refused, and text that looks like one isn't" with scenarios {
  sop = "<SOPNode><Slope>3 3 3</Slope><Offset>0 0 0</Offset><Power>1 1 1</Power></SOPNode>"
  with_show(() => {
    graded = output("set a --slope 2")
    write_file(
      "warm.cc",
      "<ColorCorrection id='a'><Description>warm{sop}</Description></ColorCorrection>\n",
    )
    expect_refusal("import warm.cc", "warm.cc:1: in a, SOPNode can't be in Description")

    write_file(
      "hidden.ccc",
      """
        <ColorCorrectionCollection>
        <ColorCorrection id="a">{sop}</ColorCorrection>
        <InputDescription><p><ColorCorrection id="b"/></p></InputDescription>
        </ColorCorrectionCollection>
        """,
    )
    write_file(
      "notes.cc",
      """
        <ColorCorrection id="b"><Description><b>less</b> &lt;Saturation&gt;
        <![CDATA[<Slope>9 9 9</Slope>]]><!-- <SatNode/> --></Description>
        <SatNode><Saturation>0.5</Saturation></SatNode></ColorCorrection>
        """,
    )
    expect run_session("import hidden.ccc\nimport notes.cc\nshow a\n") == CommandResult {
      exit_code: 1,
      stdout: """
        b v2 slope 1,1,1 offset 0,0,0 power 1,1,1 saturation 0.5
        import changed 1 of 1
        {graded}
        """,
      stderr: "grades: line 1: hidden.ccc:3: ColorCorrection for b can't be in InputDescription\n",
    }
  })
}

test "a file that can't be read is refused, and a session carries on" with scenarios {
  with_show(() => {
    expect_refusal("import absent.cc", "absent.cc: no such file or folder")
    result = run_session("import film\nimport absent.cc\nadd d\n")
    expect result.exit_code == 1 and result.stdout.starts_with("d v1 ")
    expect result.stderr.lines().size == 2
    expect run_command("film import").exit_code == 2
  })
}

test "an id can't add an invisible name, or break a message into lines" with scenarios {
  id = each("d&#x200b;", "d&#10;e", "d&#x9b;")
  with_show(() => {
    write_file("in.ccc", reel_of([(id, "1")]))
    result = run_command("film import in.ccc --add")
    expect result.exit_code == 1 and result.stderr.lines().size == 1
    expect output("list").lines().size == 3
  })
}

test "--as can name a shot that --add adds" with scenarios {
  with_show(() => {
    write_file("in.ccc", reel_of([("a", "2")]))
    expect output("import in.ccc --as d --add")
      == "d v2 slope 1,1,1 offset 0,0,0 power 1,1,1 saturation 2\nimport changed 1 of 1\n"
    expect output("show a").starts_with("a v1 ")
  })
}

test "an import that changes nothing writes nothing" with scenarios {
  with_show(() => {
    write_file("none.ccc", reel_of([]))
    write_file("same.ccc", output("export"))
    (before, digest) = (files_in("film"), output("digest").trim())
    expect output("import none.ccc") == "import changed 0 of 0\n"
    expect output("import same.ccc --add") == "import changed 0 of 3\n"
    expect run_session("crash import same.ccc\n").stdout.lines() == [
      "crash halfway through the write: replayed to the current grades, bit for bit ({digest})",
      "crash after the write: replayed to the current grades, bit for bit ({digest})",
    ]
    expect files_in("film") == before
  })
}

// Runs a test with a file whose record takes up several of the disk's blocks.
fn with_long_reel(scene: fn()) {
  with_show(() => {
    names: List<Text> = ["b"] + List.filled_by(80, number => "new{number}")
    write_file("in.ccc", reel_of(names.map(name => (name[..], "2"))))
    scene()
  })
}

test "whatever fails, an import is there whole or not at all" with scenarios {
  with_long_reel(
    () => check_all_or_nothing(
      "film import in.ccc --add",
      reads: whole_show,
      ignored_files: recovered_files,
    )
  )
}

test "whatever failed, a second try's grades survive a power cut, even if it changed nothing"
    with scenarios {
  with_long_reel(() => {
    _ = simulate(() => run_command("film import in.ccc --add"))
    _ = output("import in.ccc --add")
    power_loss()
    expect output("list").lines().count(line => line.contains(" v2 ")) == 81
  })
}

test "an import confirms nothing from a log that the disk has no room to repair" with scenarios {
  with_long_reel(() => {
    _ = output("import in.ccc --add")
    tear_log()
    main_host().edit_disk(disk => { disk.free_bytes = 0 })
    result = run_command("film import in.ccc --add")
    expect result.exit_code == 3 and result.stdout == ""

    main_host().edit_disk(disk => { disk.free_bytes = 1_000_000 })
    expect output("import in.ccc --add") == "import changed 0 of 81\n"
  })
}

test "an import and another command at once act as if one ran after the other" with scenarios {
  other = each("import in.ccc --add", "set b --saturation 2", "add new7", "export")
  with_long_reel(
    () => check_concurrent("film import in.ccc --add", "film {other}", reads: whole_show, busy: [
      "in use",
    ])
  )
}
