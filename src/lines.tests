// A session reads a line as the command line reads the same words.
import server/scenarios { CommandResult, run_command }
import ./helpers { output, run_session, with_show, with_twins }

// Gives the words to one show as a command line, and to its twin as a session's line. Checks that
// they did the same, and returns what each printed to standard error.
fn expect_alike(words: Str) -> (Text, Text) {
  direct = run_command("film {words}")
  session = run_command("twin session", input: "{words}\n")

  // A session exits with 1 for a malformed line too, and its help doesn't mention SHOW.
  expect session.exit_code == if direct.exit_code == 2 { 1 } else { direct.exit_code }
  if direct.stdout.starts_with("usage: ") {
    expect session.stdout.starts_with("usage: ")
  } else {
    expect session.stdout == direct.stdout
  }

  expect run_command("twin digest").stdout == output("digest")
  (direct.stderr, session.stderr)
}

test "a mistake gets the same words in a session as on the command line" with scenarios {
  (words, message) = each(
    ("adjust a --slope 0.1 --slope 0.2", "--slope was given twice"),
    ("adjust a --slope x --slope=0.2", "--slope was given twice"),
    ("set a --power=1 --slope 1 --power 1 --help", "--power was given twice"),
    ("set a --gain 1 --gain 1", "unknown option --gain"),
    ("polish a --slope 1 --slope 1", "unknown command polish"),
    ("show -- --a --a", "VERSION has to be an integer"),
    ("add d --after a --after=b", "--after was given twice"),
    ("add d --before a --before a", "--before was given twice"),
    ("add d --after a --before b", "give --after or --before, but not both"),
    ("adjust a", "give --slope, --offset, --power or --saturation"),
  )

  with_twins(() => {
    expect expect_alike(words)
      == ("grades: {message} (see --help)\n", "grades: line 1: {message}\n")
  })
}

// Returns the first word of each of the help's entries.
fn entries(help: Str) -> List<Text> {
  help.lines().filter(line => line.starts_with("  ")).map(line => "{line.trim().cut(' ').0}")
}

// This goes by the help, so that it also covers an option that's added later.
test "any option can be repeated in a session only if it can on the command line" with scenarios {
  with_show(() => {
    var refused = 0
    for command in entries(output("help")).filter(entry => not entry.starts_with("-")) {
      for option in entries(output("help {command}")).filter(entry => entry.starts_with("--")) {
        is_flag = not run_command("film {command} {option}").stderr.contains("needs a value")
        given = if is_flag { "{option}" } else { "{option} 1" }
        words = "{command} {given} {given}"
        message = "{option} was given twice"
        expect run_command("film {words}").stderr.contains(message) == not is_flag
        expect run_session("{words}\n").stderr.contains(message) == not is_flag
        if not is_flag { refused += 1 }
      }
    }

    expect refused == 17
  })
}

test "any spacing separates words, and only a line that starts with # is a comment" with scenarios {
  with_show(() => {
    result = run_session(" \t\n\t# add x\nadd\t #d \nset  #d\t--slope 2\n")
    expect result.exit_code == 0 and result.stdout.lines().size == 2
    expect output("show '#d'").starts_with("#d v2 slope 2,2,2 ")
  })
}

test "a change that follows crash is read in the same way" with scenarios {
  with_show(() => {
    expect run_session("crash adjust a --slope 0.1 --slope 0.2\n")
      == CommandResult { exit_code: 1, stderr: "grades: line 1: --slope was given twice\n" }
  })
}

table Start | words: Str {
  add       | "add d"
  set       | "set a"
  adjust    | "adjust b"
  ripple    | "ripple a b"
  revert    | "revert a"
  show      | "show"
  list      | "list"
  export    | "export"
  import    | "import x.cc"
  init      | "init"
  help      | "help set"
}

table Piece  | words: Str {
  slope      | "--slope 0.1"
  joined     | "--slope=-0.2,0,1"
  no_value   | "--slope"
  power      | "--power 0.5,2"
  saturation | "--saturation -0"
  bits       | "--bits"
  after      | "--after a"
  before     | "--before"
  unknown    | "--gain"
  end        | "--"
  help       | "-h"
  shot       | "a"
  number     | "1"
}

test "every short line does in a session what it does on the command line" with scenarios {
  start = each(Start.all)
  with_twins(() => {
    for first in Piece.all {
      _ = expect_alike("{start.words} {first.words}")
      for second in Piece.all {
        _ = expect_alike("{start.words} {first.words} {second.words}")
      }
    }
  })
}

type Pieces = List<Piece> where it.size <= 6

test "a long line does in a session what it does on the command line" (start: Start, pieces: Pieces)
    with scenarios {
  words = "{start.words} {pieces.map(piece => piece.words).join(" ")}"
  with_twins(() => { _ = expect_alike(words) })
}
