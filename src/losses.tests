// A show that has lost a change from a finished run is refused, and one that only crashed opens.
import server/scenarios {
  CommandResult, becomes_true, check_concurrent, main_host, power_loss, read_file_bytes,
  remove_file, run_command, write_file,
}
import ./helpers { contents, files_in, output, run_session, start_session, tear_log, with_show }
import ./main

const every_command: List<Text> = [
  "show a",
  "list",
  "history a",
  "compare a 1 1",
  "touched 1",
  "digest",
  "export",
  "import absent.cc",
  "init",
  "add z",
  "set a --slope 2",
  "adjust a --slope 1",
  "ripple a b --slope 1",
  "revert a 1",
  "session",
  "session --strict",
  "show a",
]

fn expect_incomplete() {
  for command in every_command {
    result = run_command("film {command}", input: "list\nadd z\n")
    expect result.exit_code == 3 and result.stdout == "" and result.stderr.contains("incomplete")
  }
}

fn zeroed(file: [u8], from: Int) -> List<u8> {
  concat([file[..from], List.filled(file.size - from, u8(0))])
}

test "a half-finished copy doesn't give old grades" with scenarios {
  is_zeroed = each(false, true)
  with_show(() => {
    expect run_session("adjust a --slope 0.01\n".repeat(100)).exit_code == 0
    (log, spare) = (contents("grades.0"), contents("grades.1"))
    write_file("film/grades.0", if is_zeroed { zeroed(log, 8192) } else { copy log[..8192] })
    expect_incomplete()

    write_file("film/grades.0", log)
    write_file("film/grades.1", spare)
    expect output("show a").starts_with("a v101 ")
    expect output("adjust a --slope 0.01").starts_with("a v102 ")
  })
}

// Each of these changes the show.
table Run      | is_finished: Bool {
  command      | true
  session      | true
  refused_line | true
  strict_stop  | true
  unended_line | true
  killed       | false
  power_cut    | false
}

fn Run.perform(self) {
  change = "ripple a c --slope 0.1"
  match self {
    :command => { _ = output(change) }
    :session => expect run_session("{change}\n{change}\nlist\n").exit_code == 0
    :refused_line => expect run_session("add a\n{change}\nadd a\n").exit_code == 1
    :strict_stop => expect run_command("film session --strict", "{change}\nadd a\n").exit_code == 1
    :unended_line => expect run_session("{change}\n{change}").exit_code == 1
    :killed | :power_cut => {
      session = start_session(change)
      if self is :killed { session.signal(:kill) } else { power_loss() }
      expect becomes_true(1s, () => session.exit_code() is not none)
    }
  }
}

type Runs = List<Run> where it.size <= 6
type Distance = Int where 0 <= it <= 1500  // in bytes, back from the end of what a file holds
type Loss = cut(Distance) | zeroed(Distance) | removed | stale(run: u8)

data LogFiles { first: List<u8>, second: List<u8> }

fn LogFiles.restore(self) {
  write_file("film/grades.0", @first)
  write_file("film/grades.1", @second)
}

fn log_files() -> LogFiles {
  LogFiles { first: contents("grades.0"), second: contents("grades.1") }
}

// Harms both of the log's files, or just the larger one, which holds the log.
fn Loss.inflict(self, earlier: [LogFiles], harms_both: Bool) {
  now = log_files()
  for (name, is_first) in [("grades.0", true), ("grades.1", false)] {
    if not harms_both and is_first != (now.first.size > now.second.size) { continue }
    file = contents(name)
    end = (file.find_last('\n') else panic("the file has no line")) + 1
    match self {
      :cut(distance) => write_file("film/{name}", file[..max(end - distance, 0)])
      :zeroed(distance) => write_file("film/{name}", zeroed(file, max(end - distance, 0)))
      :removed => remove_file("film/{name}")
      :stale(run) => {
        then = earlier[Int(run) % earlier.size]
        write_file("film/{name}", if is_first { then.first } else { then.second })
      }
    }
  }
}

test "whatever the log loses, no answer lacks a change from a finished run" (
  has_moved: Bool,
  runs: Runs,
  loss: Loss,
  harms_both: Bool,
) with scenarios {
  set_time_limit(120s)
  with_show(() => {
    var earlier: List<LogFiles> = [log_files()]
    if has_moved { tear_log() }

    // The digests from the end of the last finished run onward.
    var allowed: List<Text> = [output("digest")]
    for run in runs {
      earlier.push(log_files())
      run.perform()
      if run.is_finished { allowed.clear() }
      allowed.push(output("digest"))
    }

    whole = log_files()
    loss.inflict(earlier, harms_both)
    for command in ["digest", "session", "init", "digest"] {
      result = run_command("film {command}", input: "digest\n")
      expect (result.exit_code == 3 and result.stdout == "")
        or (result.exit_code == 0 and allowed.has(result.stdout))
        or (command == "init" and result.stderr == "grades: the show already exists\n")
    }

    whole.restore()
    expect output("digest") == allowed[allowed.size - 1]
  })
}

test "whatever fails, the show opens, and a run that finishes protects its changes" with scenarios {
  (command, finished_code) = each(("adjust a --slope 1", 0), ("session", 1))
  with_show(() => {
    before = log_files()
    result = simulate(() => run_command("film {command}", input: "add d\nadd a\nadd e\n"))
    _ = output("digest")
    power_loss()
    _ = output("digest")
    if result.exit_code == finished_code {
      before.restore()
      expect run_command("film digest").stderr.contains("incomplete")
    }
  })
}

test "whatever fails, an init that finishes protects its bounds" with scenarios {
  scenarios.run(main.main, autostart: false, () => {
    result = simulate(() => run_command("film init --power 0.5,2"))
    power_loss()
    expect not run_command("film list").stderr.contains("incomplete")
    if result.exit_code == 0 {
      write_file("film/grades.0", contents("grades.0")[..20])
      expect_incomplete()
    }
  })
}

test "a log with little or nothing left is refused, and isn't started afresh" with scenarios {
  size: Int? = each(none, 20, 100)
  with_show(() => {
    if size is some(kept) {
      write_file("film/grades.0", contents("grades.0")[..kept])
    } else {
      for name in ["grades.0", "grades.1"] { remove_file("film/{name}") }
    }

    expect_incomplete()
  })
}

test "a damaged log is reported, and isn't taken for a shorter show or for none" with scenarios {
  with_show(() => {
    var log = contents("grades.0")
    log[40] ^= 1
    write_file("film/grades.0", log)
    for command in ["list", "add d", "init", "session"] {
      result = run_command("film {command}")
      expect result.exit_code == 3 and result.stdout == ""
    }
  })
}

// Runs a test with the log in each of its files, after each kind of run or none. The test is given
// the name of the file that holds the log, and then the other's.
fn with_log_in_either_file(scene: fn(Str, Str)) {
  has_moved = each(false, true)
  last_run: Run? = each(none, Run.command, Run.killed)
  with_show(() => {
    if has_moved { tear_log() }
    if last_run is some(run) { run.perform() } else if has_moved { _ = output("session") }
    if has_moved { scene("grades.1", "grades.0") } else { scene("grades.0", "grades.1") }
  })
}

test "without the log's own file, every command names it, and leaves the folder alone"
    with scenarios {
  // An empty file by itself is no show.
  (has_extent, is_other_empty) = each((true, false), (true, true), (false, false))
  with_log_in_either_file((log, other) => {
    if not has_extent { remove_file("film/extent.grades") }
    if is_other_empty { write_file("film/{other}", "") }
    remove_file("film/{log}")
    before = files_in("film")
    for command in every_command {
      expect run_command("film {command}", input: "list\nadd z\n") == missing(log)
      expect files_in("film") == before
    }
  })
}

test "a log is read even if its other file is empty" with scenarios {
  has_extent = each(true, false)
  with_log_in_either_file((_, other) => {
    shots = output("list")
    if not has_extent { remove_file("film/extent.grades") }
    write_file("film/{other}", "")
    expect output("list") == shots
  })
}

test "without the log's other file, a question names it, and a change replaces it" with scenarios {
  has_extent = each(true, false)
  with_log_in_either_file((_, other) => {
    if not has_extent { remove_file("film/extent.grades") }
    shots = output("list")

    remove_file("film/{other}")
    for question in ["list", "show a"] { expect run_command("film {question}") == missing(other) }
    added = output("add d")
    expect output("list") == shots + added
  })
}

test "a lost file isn't replaced if the other has only an older show" with scenarios {
  scenarios.run(main.main, autostart: false, () => {
    for command in ["init", "add a"] { _ = output(command) }
    older = contents("grades.0")
    _ = output("add b")
    write_file("film/grades.0", older)
    remove_file("film/grades.1")

    before = files_in("film")
    expect run_command("film add c") == missing("grades.1")
    expect files_in("film") == before
  })
}

// An interrupted move leaves some or all of the log in both files.
test "whatever stopped the log's move, a lost file is replaced or named, and nothing else changes"
    with scenarios {
  name = each("grades.0", "grades.1")
  with_show(() => {
    digest = output("digest")
    tear_log()
    _ = simulate(() => run_command("film session"))

    // This uses a copy, since a later power cut may still undo that session's writes.
    for file, bytes in files_in("film") {
      if file != name { write_file("copy/{file}", bytes) }
    }

    before = files_in("copy")
    result = run_command("copy session", input: "digest\n")
    if result.exit_code == 0 {
      expect result.stdout == digest and run_command("copy digest").stdout == digest
    } else {
      expect result == missing(name) and files_in("copy") == before
    }
  })
}

fn missing(name: Str) -> CommandResult {
  CommandResult { exit_code: 3, stderr: "grades: the show's file {name} is missing\n" }
}

test "other changes don't make up for those that were lost" with scenarios {
  with_show(() => {
    before = log_files()
    _ = output("set a --slope 2")
    extent = contents("extent.grades")

    // A copy takes changes of its own, and then a new copy over it stops after the extent.
    before.restore()
    remove_file("film/extent.grades")
    for _ in 0..each(1, 2) { _ = output("set a --slope 3") }
    write_file("film/extent.grades", extent)
    expect_incomplete()
  })
}

test "an extent that's cut, zeroed or altered at any byte is refused" with scenarios {
  with_show(() => {
    extent = contents("extent.grades")
    for at in 0..extent.size {
      var flipped = copy extent
      flipped[at] ^= 1
      for damaged in [copy extent[..at], zeroed(extent, at), flipped] {
        write_file("film/extent.grades", damaged)
        expect run_command("film list").stderr.contains("incomplete")
      }
    }

    expect_incomplete()
  })
}

test "deleting the extent accepts a loss, until the next change" with scenarios {
  with_show(() => {
    before = log_files()
    _ = output("set a --slope 2")
    before.restore()
    expect_incomplete()

    before.restore()
    remove_file("film/extent.grades")
    expect output("show a").starts_with("a v1 ")
    expect run_session("list\nadd a\ncrash add d\n").exit_code == 1
    expect read_file_bytes("film/extent.grades") is none

    expect output("set a --slope 3").starts_with("a v2 slope 3,")
    before.restore()
    expect_incomplete()
  })
}

test "a run that can't save the extent says so, and its changes stand" with scenarios {
  with_show(() => {
    session = start_session("add d")
    main_host().edit_disk(disk => { disk.failing_syncs = 1 })
    session.close_input()
    expect session.wait_for_exit(1m) == 3
    expect session.stderr().starts_with("grades: the command was done, but extent.grades wasn't")

    power_loss()
    expect output("list").lines().size == 4
    _ = output("add e")
  })
}

test "runs at once never take each other's changes for a loss" with scenarios {
  (first, second) = each(
    ("film list", "film session"),
    ("film session", "film list"),
    ("film session", "film add e"),
    ("film add e", "film session"),
  )

  with_show(() => {
    input = "add d\n"
    check_concurrent(first, second, ["film list"], ["in use"], input, input)
  })
}
