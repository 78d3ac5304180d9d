// Where a session stops: at the end of its input, wherever that comes.
import server/scenarios { CommandResult, run_command, start_command }
import ./helpers { output, with_show, with_twins }

test "half a line isn't saved as a grade" with scenarios {
  with_show(() => {
    expect run_command("film session", input: "add d\nset d --slope 0.2") == CommandResult {
      exit_code: 1,
      stdout: "d v1 slope 1,1,1 offset 0,0,0 power 1,1,1 saturation 1\n",
      stderr: "grades: line 2: the line has no newline, so it may have been cut short\n",
    }

    expect run_command("film session", input: "history d\n# done") == CommandResult {
      exit_code: 0,
      stdout: "v1 slope 1,1,1 offset 0,0,0 power 1,1,1 saturation 1 (added)\n",
    }

    expect output("show d").starts_with("d v1 ")
  })
}

table Line  | text: Str                        | is_skipped: Bool {
  add       | "add café"                       | false
  set       | "set a --slope 0.25 --power 1.5" | false
  adjust    | "  adjust b --offset -0.125"     | false
  ripple    | "ripple a c --saturation 0.75"   | false
  revert    | "revert a 1"                     | false
  question  | "show a 1 --bits"                | false
  drill     | "crash adjust a --slope 0.25"    | false
  help      | "help set"                       | false
  refused   | "set a --power 15"               | false
  malformed | "adjust a --slope x"             | false
  comment   | " # set a --slope 3"             | true
  blank     | " \t"                            | true
}

type Lines = List<Line> where it.size <= 4

// The twin is only given the whole lines.
test "input that's cut at any byte does just what its whole lines do" (
  whole: Lines,
  last: Line,
  has_returns: Bool,
) with scenarios {
  set_time_limit(120s)
  ending = if has_returns { "\r\n" } else { "\n" }
  (start, rest) = (whole.map(line => "{line.text}{ending}").join(""), "{last.text}{ending}")
  with_twins(() => {
    for size in 0..rest.size {
      part = rest.bytes[..size]
      var expected = run_command("twin session", input: start)
      if not last.is_skipped and not part.trim().is_empty() {
        expected.exit_code = 1
        expected.stderr.add(
          "grades: line {whole.size + 1}: the line has no newline, so it may have been cut short\n"
        )
      }

      expect run_command("film session", input: concat([start, part])) == expected
    }

    expect output("digest") == run_command("twin digest").stdout
  })
}

test "a line is run once its newline arrives, however it was split" with scenarios {
  with_show(() => {
    session = start_command("film session")
    session.type_text("set a --slope 0.2")
    expect session.wait_for_exit(1s) is none and session.stdout() == ""
    session.type_text("5\n")
    session.close_input()
    expect session.wait_for_exit(1s) == 0 and session.stdout().starts_with("a v2 slope 0.25,")
  })
}

test "a byte-order mark is skipped only at the start of the input" with scenarios {
  with_show(() => {
    result = run_command("film session", input: "\u{feff}add d\n\u{feff}add e\n")
    expect result.stdout.lines().size == 1 and result.stdout.starts_with("d v1 ")
    expect result.stderr.starts_with("grades: line 2: unknown command")
  })
}
