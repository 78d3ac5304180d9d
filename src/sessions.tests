// Where a session stops: at the end of its input, wherever that comes, at a refused line, or when
// its output is lost.
import server/scenarios { CommandResult, run_command, start_command }
import ./helpers { output, run_session, script_of, with_show, with_twins }

test "half a line isn't saved as a grade" with scenarios {
  with_show(() => {
    expect run_session("add d\nset d --slope 0.2") == CommandResult {
      exit_code: 1,
      stdout: "d v1 slope 1,1,1 offset 0,0,0 power 1,1,1 saturation 1\n",
      stderr: "grades: line 2: the line has no newline, so it may have been cut short\n",
    }

    expect run_session("history d\n# done") == CommandResult {
      exit_code: 0,
      stdout: "v1 slope 1,1,1 offset 0,0,0 power 1,1,1 saturation 1 (added)\n",
    }

    expect output("show d").starts_with("d v1 ")
  })
}

table Line  | text: Str                        | is_skipped: Bool {
  add       | "add café"                       | false
  set       | "set a --slope 0.25 --power 1.5" | false
  adjust    | "  adjust b --offset -0.125"     | false
  ripple    | "ripple a c --saturation 0.75"   | false
  revert    | "revert a 1"                     | false
  question  | "show a 1 --bits"                | false
  drill     | "crash adjust a --slope 0.25"    | false
  help      | "help set"                       | false
  refused   | "set a --power 15"               | false
  malformed | "adjust a --slope x"             | false
  comment   | " # set a --slope 3"             | true
  blank     | " \t"                            | true
}

type Lines = List<Line> where it.size <= 4

// The twin is only given the whole lines.
test "input that's cut at any byte does just what its whole lines do" (
  whole: Lines,
  last: Line,
  has_returns: Bool,
) with scenarios {
  set_time_limit(120s)
  ending = if has_returns { "\r\n" } else { "\n" }
  (start, rest) = (whole.map(line => "{line.text}{ending}").join(""), "{last.text}{ending}")
  with_twins(() => {
    for size in 0..rest.size {
      part = rest.bytes[..size]
      var expected = run_command("twin session", input: start)
      if not last.is_skipped and not part.trim().is_empty() {
        expected.exit_code = 1
        expected.stderr.add(
          "grades: line {whole.size + 1}: the line has no newline, so it may have been cut short\n"
        )
      }

      expect run_session(concat([start, part])) == expected
    }

    expect output("digest") == run_command("twin digest").stdout
  })
}

test "a line is run once its newline arrives, however it was split" with scenarios {
  with_show(() => {
    session = start_command("film session")
    session.type_text("set a --slope 0.2")
    expect session.wait_for_exit(1s) is none and session.stdout() == ""
    session.type_text("5\n")
    session.close_input()
    expect session.wait_for_exit(1s) == 0 and session.stdout().starts_with("a v2 slope 0.25,")
  })
}

test "a line with a carriage return between its words is refused, even a comment" with scenarios {
  problem = "the line has a carriage return in it, but only a newline can end a line\n"
  with_show(() => {
    second = "a v2 slope 2,2,2 offset 0,0,0 power 1,1,1 saturation 1\n"
    expect run_strict("# reel 1\r\n\r\nset a --slope 2\r\n# done\r")
      == CommandResult { exit_code: 0, stdout: second }
    expect run_strict("# reel 2\rset a --slope 3\r")
      == CommandResult { exit_code: 1, stderr: "grades: line 1: {problem}" }

    input = "show a\n# warmer\rset a --slope 3\nset a --slope 3\r--offset 1\nadjust a --slope 0.5\n"
    expect run_session(input) == CommandResult {
      exit_code: 1,
      stdout: "{second}a v3 slope 2.5,2.5,2.5 offset 0,0,0 power 1,1,1 saturation 1\n",
      stderr: "grades: line 2: {problem}grades: line 3: {problem}",
    }
  })
}

// The twin is given the same lines, each with a plain newline.
test "however its lines end, a strict session runs them all or says that it didn't" with scenarios {
  endings = ["\n", "\r\n", "\n\r", " \r\r\n", "\r", " \r\t"]
  (first, second) = (each(Line.all), each(Line.add, Line.comment, Line.blank))
  (middle, end) = (each(endings), each(endings))
  with_twins(() => {
    result = run_strict("{first.text}{middle}{second.text}{end}")
    expected = run_command("twin session --strict", input: "{first.text}\n{second.text}\n")
    if result.exit_code == 0 or (middle.contains("\n") and end.contains("\n")) {
      expect result == expected
    } else {
      expect result.exit_code == 1 and expected.stdout.starts_with(result.stdout)
    }
  })
}

test "a byte-order mark is skipped only at the start of the input" with scenarios {
  with_show(() => {
    result = run_session("\u{feff}add d\n\u{feff}add e\n")
    expect result.stdout.lines().size == 1 and result.stdout.starts_with("d v1 ")
    expect result.stderr.starts_with("grades: line 2: unknown command")
  })
}

test "a strict session stops at a refused line, and a plain one carries on" with scenarios {
  with_show(() => {
    second = "a v2 slope 2,2,2 offset 0,0,0 power 1,1,1 saturation 1\n"
    too_high = "a would have a power outside 0.1 to 4, so nothing was changed\n"
    expect run_strict("set a --slope 2\nset a --power 5\nset a --slope 3\nrevert a 1\n")
      == CommandResult { exit_code: 1, stdout: second, stderr: "grades: line 2: {too_high}" }

    malformed = run_strict("# reel 1\n\nshow a\nadjust a --slope x\nadd d\n")
    expect malformed.exit_code == 1 and malformed.stdout == second
    expect malformed.stderr.starts_with("grades: line 4: --slope ")

    expect run_session("set a --power 5\nadd d\n") == CommandResult {
      exit_code: 1,
      stdout: "d v1 slope 1,1,1 offset 0,0,0 power 1,1,1 saturation 1\n",
      stderr: "grades: line 1: {too_high}",
    }

    expect run_strict("ripple a b --offset 0.25\nlist\n") == CommandResult {
      exit_code: 0,
      stdout: """
        ripple 1 touched 2 shots
        a v3 slope 2,2,2 offset 0.25,0.25,0.25 power 1,1,1 saturation 1
        b v2 slope 1,1,1 offset 0.25,0.25,0.25 power 1,1,1 saturation 1
        c v1 slope 1,1,1 offset 0,0,0 power 1,1,1 saturation 1
        d v1 slope 1,1,1 offset 0,0,0 power 1,1,1 saturation 1

        """,
    }

    expect run_strict("show a 1") == CommandResult {
      exit_code: 1,
      stderr: "grades: line 1: the line has no newline, so it may have been cut short\n",
    }
  })
}

fn run_strict(input: Str) -> CommandResult { run_command("film session --strict", input) }

test "a strict session stops without waiting for the rest of its input" with scenarios {
  refused: List<u8> = each(concat(["crash set a --power 5"]), concat(["session"]), [0xff])
  with_show(() => {
    session = start_command("film session --strict")
    session.type_bytes(concat(["add d\n", refused, "\nadd e\n"]))
    expect session.wait_for_exit(1s) == 1 and session.stderr().starts_with("grades: line 2: ")
    expect output("list").lines().size == 4
  })
}

// The twin takes a line at a time, until one is refused.
test "a strict session does just what its lines do, up to the first that's refused" (
  lines: List<Line>,
) with scenarios {
  with_twins(() => {
    var expected = CommandResult { exit_code: 0 }
    for index, line in lines {
      result = run_command("twin session", input: "{line.text}\n")
      expected.exit_code = result.exit_code
      expected.stdout.add(result.stdout)
      expected.stderr.add(result.stderr.replace("line 1:", "line {index + 1}:"))
      if result.exit_code != 0 { break }
    }

    expect run_strict(script_of(lines.map(line => "{line.text}"))) == expected
    expect output("digest") == run_command("twin digest").stdout
  })
}

test "a session reports a bad line, and carries on" with scenarios {
  with_show(() => {
    lines =
      "# reel 1\n\nadjust z --slope 1\n  adjust a --slope 1\r\nadjust a\nsession\ninit\nshow a 1\n"
    result = run_session(concat([lines, [0xff], "\n"]))
    expect result.exit_code == 1
    expect result.stdout.lines() == [
      "a v2 slope 2,2,2 offset 0,0,0 power 1,1,1 saturation 1",
      "a v1 slope 1,1,1 offset 0,0,0 power 1,1,1 saturation 1",
    ]
    expect result.stderr.lines() == [
      "grades: line 3: there's no shot named z",
      "grades: line 5: give --slope, --offset, --power or --saturation",
      "grades: line 6: this is already a session",
      "grades: line 7: the show already exists",
      "grades: line 9: the line isn't UTF-8",
    ]
    expect run_session("help\n").stdout.contains("ripple")
  })
}

test "a session stops when its output is lost, and says that the change was made" with scenarios {
  with_show(() => {
    session = start_command("film session")
    session.close_output()
    session.type_text("add d\nadd e\n")
    expect session.wait_for_exit(1m) == 3
    expect session.stderr().starts_with("grades: the command was done, but its output was lost")
    expect output("list").lines().size == 4
  })
}
