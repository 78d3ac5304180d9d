// These tests run the real main on a simulated machine.
import server/scenarios {
  CommandResult, check_all_or_nothing, check_concurrent, main_host, power_loss, read_file_bytes,
  run_command, set_disk_fault, start_command,
}
import ./helpers {
  contents, expect_refusal, output, recovered_files, run_session, script_of, start_session,
  tear_log, whole_show, with_show,
}

test "a shot is set, adjusted, rippled and reverted" with scenarios {
  with_show(() => {
    expect output("set a --slope 1.5,1,0.5 --offset -0")
      == "a v2 slope 1.5,1,0.5 offset -0,-0,-0 power 1,1,1 saturation 1\n"
    expect output("adjust a --power 0.25,0,-0.5 --saturation -0.1")
      == "a v3 slope 1.5,1,0.5 offset -0,-0,-0 power 1.25,1,0.5 saturation 0.9\n"
    expect output("set a --offset 0.1")
      == "a v4 slope 1.5,1,0.5 offset 0.1,0.1,0.1 power 1.25,1,0.5 saturation 0.9\n"
    expect output("ripple a b --offset 0.2,0,0") == "ripple 1 touched 2 shots\n"
    expect output("revert a 2") == "a v6 slope 1.5,1,0.5 offset -0,-0,-0 power 1,1,1 saturation 1\n"
    expect output("show a 5")
      == "a v5 slope 1.5,1,0.5 offset 0.30000000000000004,0.1,0.1 power 1.25,1,0.5 saturation 0.9\n"
    expect output("show b") == "b v2 slope 1,1,1 offset 0.2,0,0 power 1,1,1 saturation 1\n"
    expect output("show c") == "c v1 slope 1,1,1 offset 0,0,0 power 1,1,1 saturation 1\n"
    expect output("show b --bits").contains("offset 3fc999999999999a,0000000000000000,")
  })
}

test "the history can be listed, compared and traced to its ripples" with scenarios {
  with_show(() => {
    for command in [
      "set b --slope 2",
      "ripple b c --saturation 0.5",
      "revert b 1",
      "adjust b --offset 0,0.125,0",
      "add d",
    ] {
      _ = output(command)
    }

    expect output("list") == """
      a v1 slope 1,1,1 offset 0,0,0 power 1,1,1 saturation 1
      b v5 slope 1,1,1 offset 0,0.125,0 power 1,1,1 saturation 1
      c v2 slope 1,1,1 offset 0,0,0 power 1,1,1 saturation 1.5
      d v1 slope 1,1,1 offset 0,0,0 power 1,1,1 saturation 1

      """
    expect output("history b") == """
      v1 slope 1,1,1 offset 0,0,0 power 1,1,1 saturation 1 (added)
      v2 slope 2,2,2 offset 0,0,0 power 1,1,1 saturation 1 (set)
      v3 slope 2,2,2 offset 0,0,0 power 1,1,1 saturation 1.5 (ripple 1)
      v4 slope 1,1,1 offset 0,0,0 power 1,1,1 saturation 1 (reverted to v1)
      v5 slope 1,1,1 offset 0,0.125,0 power 1,1,1 saturation 1 (adjusted)

      """
    expect output("touched 1") == """
      ripple 1 added slope 0,0,0 offset 0,0,0 power 0,0,0 saturation 0.5
      b v2 -> v3
      c v1 -> v2

      """
    expect output("compare b 3 5") == """
      b             v3   v5
      slope red     2    1      *
      slope green   2    1      *
      slope blue    2    1      *
      offset red    0    0
      offset green  0    0.125  *
      offset blue   0    0
      power red     1    1
      power green   1    1
      power blue    1    1
      saturation    1.5  1      *

      """
  })
}

test "each ripple is reported with its own change" with scenarios {
  with_show(() => {
    _ = output("ripple a b --slope 0.5")
    expect output("ripple b b --power 0,0.25,0") == "ripple 2 touched 1 shot\n"
    expect output("touched 2").lines()
      == ["ripple 2 added slope 0,0,0 offset 0,0,0 power 0,0.25,0 saturation 0", "b v2 -> v3"]
  })
}

test "a comparison stars a difference in the last bit, or in the sign of a zero" with scenarios {
  with_show(() => {
    _ = output("set a --offset 0,-0,0 --saturation 1.0000000000000002")
    starred = output("compare a 1 2").lines().filter(line => line.ends_with("*")).join("\n")
    expect starred == """
      offset green  0   -0                  *
      saturation    1   1.0000000000000002  *
      """
  })
}

test "the digest notices the last bit of an old version" with scenarios {
  scenarios.run(main, autostart: false, () => {
    digests = [("one", "1.1"), ("two", "1.1"), ("three", "1.1000000000000003")].map(
      ((show, slope)) => {
        for command in ["init", "add a", "set a --slope 1,1,{slope}", "revert a 1"] {
          expect run_command("{show} {command}").exit_code == 0
        }

        run_command("{show} digest").stdout
      }
    )

    expect digests[0] == digests[1] and digests[0] != digests[2]
  })
}

test "a refusal says why" with scenarios {
  with_show(() => {
    expect_refusal("init", "the show already exists")
    expect_refusal("add a", "there's already a shot named a")
    expect_refusal("show z", "there's no shot named z")
    expect_refusal("show a 0", "a has no version 0, and its latest is 1")
    expect_refusal("revert a 2", "a has no version 2, and its latest is 1")
    expect_refusal("compare a 1 2", "a has no version 2, and its latest is 1")
    expect_refusal("compare a 0 1", "a has no version 0, and its latest is 1")
    expect_refusal("touched 1", "there's no ripple 1")
    expect_refusal("ripple c a --slope 1", "c comes after a")
    expect_refusal(
      "set b --power 1,1,0",
      "b would have a power outside 0.1 to 4, so nothing was changed",
    )
    _ = output("set c --offset 1e308")
    expect_refusal(
      "ripple a c --offset 1e308",
      "c would have a value that's too large to store, so nothing was changed",
    )
    expect run_command("other add a") == CommandResult {
      exit_code: 1,
      stderr: "grades: there's no show there. Start one with init\n",
    }
  })
}

test "a show keeps the bounds that it declared" with scenarios {
  scenarios.run(main, autostart: false, () => {
    _ = output("init --power 0.5,8 --saturation 1,2")
    _ = output("add a")
    _ = output("set a --power 0.5,8,8 --saturation 2")
    expect_refusal(
      "set a --power 0.4",
      "a would have a power outside 0.5 to 8, so nothing was changed",
    )
    expect_refusal(
      "set a --saturation 0",
      "a would have a saturation outside 1 to 2, so nothing was changed",
    )
  })
}

test "bounds can hold a value at 1" with scenarios {
  scenarios.run(main, autostart: false, () => {
    _ = output("init --power 1,1")
    expect output("add a") == "a v1 slope 1,1,1 offset 0,0,0 power 1,1,1 saturation 1\n"
    expect output("add b") == "b v1 slope 1,1,1 offset 0,0,0 power 1,1,1 saturation 1\n"
    expect_refusal(
      "adjust b --power 0,0,1e-15",
      "b would have a power outside 1 to 1, so nothing was changed",
    )
  })
}

test "a bound that isn't declared is the usual one" with scenarios {
  (options, power, saturation) = each(
    ("", "0.1 to 4", "0 to 4"),
    ("--power 0.5,2", "0.5 to 2", "0 to 4"),
    ("--saturation 0.5,2", "0.1 to 4", "0.5 to 2"),
  )

  scenarios.run(main, autostart: false, () => {
    _ = output("init {options}")
    _ = output("add a")
    for (name, limits) in [("power", power), ("saturation", saturation)] {
      expect_refusal(
        "set a --{name} 9",
        "a would have a {name} outside {limits}, so nothing was changed",
      )
    }
  })
}

test "a malformed command exits with 2" with scenarios {
  with_show(() => {
    for command in [
      "adjust a",
      "set a --slope 1,2",
      "set a --slope nan",
      "set a --offset 1e999",
      "set a --saturation nan",
      "set a --slope 1 --slope 2",
      "init --power 2,3",
      "init --power 0,0.5",
      "init --power 1",
      "init --saturation 0,2,3",
      "add ''",
      "add 'a b'",
      "add -- -a",
      "add a\u{7}b",
      "polish a",
    ] {
      expect run_command("film {command}").exit_code == 2
    }
  })
}

// A shot can't be renamed or removed, and each of these would be listed as d, or as nothing.
test "a name with an invisible character is refused" with scenarios {
  name = each(
    "d\u{200b}",  // a zero-width space
    "\u{feff}d",  // a byte-order mark, as where two scripts have been joined
    "d\u{200d}",  // a joiner, with nothing to join
    "d\u{ad}",    // a soft hyphen
    "d\u{fe0f}",  // a variation selector
    "d\u{fff9}",  // an annotation's anchor
    "\u{3164}",   // a Hangul filler, which Unicode counts as a letter
  )

  with_show(() => {
    expect run_command("film add {name}").exit_code == 2
    expect run_session("add {name}\n").exit_code == 1
    expect output("list").lines().size == 3
  })
}

test "a name can be in any script, with its accents and punctuation" with scenarios {
  name = each(
    "sc12/A-010_v2.1",
    "café",
    "cafe\u{301}",
    "第3話",
    "दृश्य",
    "🎬",
    "\u{646}\u{645}\u{627}\u{200c}\u{647}\u{627}",  // Persian spells this with a non-joiner
  )

  with_show(() => { expect output("add {name}").starts_with("{name} v1 ") })
}

table Sample | command: Str {
  add        | "film add d"
  insert     | "film add e --before b"
  set        | "film set a --slope 2"
  adjust     | "film adjust a --slope 0.1"
  ripple     | "film ripple a c --slope 0.1"
  revert     | "film revert a 1"
  show       | "film show a"
}

test "two commands at once act as if one ran after the other" with scenarios {
  (first, second) = (each(Sample.all), each(Sample.adjust, Sample.insert, Sample.show))
  with_show(() => check_concurrent(first.command, second.command, reads: whole_show, busy: [
    "in use",
  ]))
}

test "a question isn't turned away by a change, even one that repairs the log" with scenarios {
  is_torn = each(false, true)
  with_show(() => {
    if is_torn { tear_log() }
    check_concurrent("film list", "film ripple a c --slope 0.1", reads: whole_show)
    check_concurrent("film ripple a b --slope 0.1", "film list", reads: whole_show)
  })
}

test "whatever fails, a change is made completely or not at all" with scenarios {
  sample = each(Sample.add, Sample.insert, Sample.set, Sample.adjust, Sample.ripple, Sample.revert)
  with_show(
    () => check_all_or_nothing(sample.command, reads: whole_show, ignored_files: recovered_files)
  )
}

test "whatever fails, a show is started or can be started again" with scenarios {
  scenarios.run(
    main,
    autostart: false,
    () => check_all_or_nothing("film init", reads: whole_show, ignored_files: recovered_files),
  )
}

test "a session reports a bad line, and carries on" with scenarios {
  with_show(() => {
    lines =
      "# reel 1\n\nadjust z --slope 1\n  adjust a --slope 1\r\nadjust a\nsession\ninit\nshow a 1\n"
    result = run_session(concat([lines, [0xff], "\n"]))
    expect result.exit_code == 1
    expect result.stdout.lines() == [
      "a v2 slope 2,2,2 offset 0,0,0 power 1,1,1 saturation 1",
      "a v1 slope 1,1,1 offset 0,0,0 power 1,1,1 saturation 1",
    ]
    expect result.stderr.lines() == [
      "grades: line 3: there's no shot named z",
      "grades: line 5: give --slope, --offset, --power or --saturation",
      "grades: line 6: this is already a session",
      "grades: line 7: the show already exists",
      "grades: line 9: the line isn't UTF-8",
    ]
    expect run_session("help\n").stdout.contains("ripple")
  })
}

test "an open session keeps out other writers, but not readers, and survives a power cut"
    with scenarios {
  with_show(() => {
    session = start_session("ripple a b --slope 0.1")
    expect session.stdout() == "ripple 1 touched 2 shots\n"
    expect run_command("film add d")
      == CommandResult { exit_code: 3, stderr: "grades: the show is in use by another run\n" }
    expect output("show b").starts_with("b v2 slope 1.1,1.1,1.1 ")

    before = output("digest")
    power_loss()
    expect output("digest") == before
    _ = output("add d")
  })
}

test "a session stops when the disk fails, and confirms nothing more" with scenarios {
  with_show(() => {
    session = start_session("add d")
    expect session.stdout().lines().size == 1
    set_disk_fault(:error)
    session.type_text("add e\nadd f\n")
    expect session.wait_for_exit(1m) == 3 and session.stdout().lines().size == 1
    set_disk_fault(:ok)
    expect output("list").lines().size == 4
  })
}

test "a failure says that the change may have been saved only if that's in doubt" with scenarios {
  is_in_doubt = each(false, true)
  with_show(() => {
    session = start_session("add d")
    expect session.stdout().lines().size == 1

    // One failed sync can be undone, but not if the syncs that undo it fail too.
    main_host().edit_disk(disk => {
      disk.failing_syncs = if is_in_doubt { 100 } else { 1 }
    })

    session.type_text("add e\n")
    expect session.wait_for_exit(1m) == 3
    expect session.stderr().contains("The change may have been saved") == is_in_doubt
  })
}

const edits: List<Text> = [
  "ripple a c --slope 0.1",
  "adjust b --power 0.7",
  "add d --after a",
  "revert a 1",
  "ripple a b --offset 1e-3",
]

test "whatever fails, a session keeps each change that it confirmed, and at most one more"
    with scenarios {
  has_moved = each(false, true)
  with_show(() => {
    if has_moved {
      tear_log()
      _ = output("session")
      expect read_file_bytes("film/grades.1") is some(log) and log.size > 100
    }

    // Another show takes the same edits with no faults.
    for command in ["init", "add a", "add b", "add c"] { _ = run_command("twin {command}") }
    var digests: List<Text> = [run_command("twin digest").stdout]
    for command in edits {
      _ = run_command("twin {command}")
      digests.push(run_command("twin digest").stdout)
    }

    confirmed = simulate(() => run_session(script_of(edits))).stdout.lines().size
    seen = output("digest")
    expect digests.find(seen) is some(kept) and confirmed <= kept <= confirmed + 1

    // What a reader has been told can't be taken back by a later power cut.
    power_loss()
    expect output("digest") == seen
    expect run_session("digest\n").stdout == seen
  })
}

test "a simulated crash replays to the same digest, and leaves the show alone" with scenarios {
  with_show(() => {
    ripple = "ripple a c --power 0.1"
    lines: List<Text> = [
      "adjust b --power 0.2",
      "digest",
      "crash",
      "crash {ripple}",
      "digest",
      ripple,
      "digest",
    ]
    result = run_session(script_of(lines))
    expect result.exit_code == 0 and result.stderr == ""
    printed = result.stdout.lines()
    (before, after) = (printed[1], printed[7])
    expect before != after
    expect printed[2..7] == [
      "crash: replayed to the current grades, bit for bit ({before})",
      "crash halfway through the write: replayed to the current grades, bit for bit ({before})",
      "crash after the write: replayed to the changed grades, bit for bit ({after})",
      before,
      "ripple 1 touched 3 shots",
    ]
    expect run_session("crash list\n")
      == CommandResult { exit_code: 1, stderr: "grades: line 1: only a change can follow crash\n" }
  })
}

// The session has a shot d, but the disk silently goes back to a log that doesn't.
test "a simulated crash that gives other grades stops the session" with scenarios {
  (line, title) = each(
    ("crash", "crash"),
    ("crash adjust a --slope 1", "crash halfway through the write"),
    ("crash adjust d --slope 1", ""),  // The copy can't take this change at all.
  )

  with_show(() => {
    (older, digest) = (contents("grades.0"), output("digest"))
    session = start_session("add d")
    expect session.stdout().lines().size == 1
    main_host().edit_disk(disk => { disk.files["film/grades.0"] = older })
    session.type_text("{line}\nlist\n")

    expect session.wait_for_exit(1m) == 3
    expect session.stderr() == "grades: the log doesn't replay to this session's grades\n"
    verdict = "{title}: REPLAYED TO OTHER GRADES ({digest.trim()})"
    expect session.stdout().lines()[1..].join("\n") == if title == "" { "" } else { verdict }
  })
}

test "a session stops when its output is lost, and says that the change was made" with scenarios {
  with_show(() => {
    session = start_command("film session")
    session.close_output()
    session.type_text("add d\nadd e\n")
    expect session.wait_for_exit(1m) == 3
    expect session.stderr().starts_with("grades: the command was done, but its output was lost")
    expect output("list").lines().size == 4
  })
}
