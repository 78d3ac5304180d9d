// A session stops once a copy has been put over its show, and leaves that copy as it is.
import file_details
import io
import sim
import server/scenarios {
  HostProcess, main_host, read_file_bytes, run_command, start_command, write_file,
}
import ./helpers { files_in, output, reel_of, send, start_session, tear_log, with_show, with_twins }

// Ends the session's input with these lines, none of which may be run.
fn expect_stop(session: HostProcess, lines: Str) {
  (printed, files) = (session.stdout(), files_in("film"))
  session.type_text(lines)
  session.close_input()
  expect session.wait_for_exit(1m) == 3 and session.stdout() == printed
  expect session.stderr().contains("replaced") and session.stderr().lines().size == 1
  expect files_in("film") == files
}

test "a session doesn't adjust a grade that a copy has replaced" with scenarios {
  with_twins(() => {
    _ = output("set a --slope 1.1")
    copied = run_command("twin set a --slope 1.3").stdout
    session = start_session("show a")
    for name, contents in files_in("twin") { write_file("film/{name}", contents) }

    expect_stop(session, "adjust a --slope 0.5\n")
    expect output("show a") == copied
  })
}

// Does what another program on the machine would.
fn meanwhile(action: fn() fails io.Error) {
  main_host().run_function(() => {
    action() catch e { panic("{e}") }
  })
}

type Way =
  | overwritten  // as by cp
  | disguised    // the same, with each file's time put back
  | log_only     // the same, and from a show that has no extent
  | renamed      // as by rsync
  | refilled     // after its files were removed
  | recreated    // after the folder was removed
  | swapped      // after the folder was moved away

// Puts the show in "twin" in the place of the one in "film".
fn Way.copy_over(self) {
  names = io.list_names("twin")
  if self is :refilled {
    for name in names { io.remove("film/{name}") }
  }

  if self is :recreated { io.remove_tree("film") }
  if self is :swapped { io.rename("film", "moved") }
  io.make_folders("film")
  for name in names {
    (from, to): (Path, Path) = ("twin/{name}", "film/{name}")
    before = io.stat(to)
    if self is :renamed {
      io.copy_file(from, to)
    } else {
      file = io.open_to_write(to)
      file.resize(0)
      file.add(io.read(from))
    }

    if self is :disguised | :log_only and before is some(was) {
      file_details.set_times(to, was.modified, was.modified)
    }
  }
}

test "after any copy, a session does nothing more, and the folder is that copy" with scenarios {
  way = each(Way.all)
  copied = each("", "set a --slope 1.3\n", "set a --slope 1.1\nset b --slope 2\n")
  (has_changed, next) = each(
    (false, "adjust a --slope 0.5\n"),
    (false, "import same.ccc\n"),
    (false, "show a\n"),
    (false, "crash\n"),
    (false, "show z\n"),
    (true, "adjust a --slope 0.5\n"),
    (true, "export\n"),
    (true, "crash add d\n"),
    (true, "# done\n"),
  )

  with_twins(() => {
    // The copy is older than the show, has a change of its own, or is newer.
    _ = run_command("twin session", input: copied)
    change = "set a --slope 1.1"
    if not has_changed { _ = output(change) }
    if way is :log_only {
      meanwhile(() => for show in ["film", "twin"] { io.remove("./{show}/extent.grades") })
    }

    session = start_session(if has_changed { change } else { "list" })
    write_file("same.ccc", output("export"))

    meanwhile(() => way.copy_over())
    expect_stop(session, next)
    expect files_in("film") == files_in("twin")
    expect output("digest") == run_command("twin digest").stdout
  })
}

test "a session stops at the first file of a copy, whichever that is" with scenarios {
  name = each("extent.grades", "grades.0", "grades.1")
  with_twins(() => {
    session = start_session("add d")
    write_file("film/{name}", read_file_bytes("twin/{name}") else panic("the twin lacks a file"))
    expect_stop(session, each("list\n", ""))
  })
}

// README.md allows for harm from the command that a copy lands in, but no later one may miss it.
test "a copy that lands while a session opens or saves isn't missed afterward" with scenarios {
  operation = each(1..=120)
  with_twins(() => {
    _ = output("set a --slope 1.1")
    copied = run_command("twin set a --slope 1.3").stdout
    files = files_in("twin")
    (session, landed) = sim.pause_at_file_operation(
      operation,
      1m,
      () => {
        started = start_command("film session")
        started.type_text("add d\n")
        _ = started.wait_for_exit(10m)
        started
      },
      _ => for name, contents in files { write_file("film/{name}", contents) },
    )

    if operation == 120 { expect landed is none }  // So no operation was left out.
    if landed is none { return }

    // Either it stops, or the copy came soon enough to be the show that it opened.
    printed = session.stdout()
    session.type_text("show a\n")
    session.close_input()
    code = session.wait_for_exit(1m)
    expect (code, session.stdout()) == (3, printed)
      or (code, session.stdout()) == (0, printed + copied)
  })
}

test "questions, reading, chmod and a writer that's turned away don't stop a session"
    with scenarios {
  (has_moved, mode) = (each(false, true), each(0o644, 0o600, 0o400))
  with_show(() => {
    if has_moved { tear_log() }
    write_file("in.ccc", reel_of([("a", "2")]))
    session = start_session("list")
    for line in ["show a", "add d", "crash", "import in.ccc", "import in.ccc", "crash add e"] {
      _ = output("digest")
      expect run_command("film add z").exit_code == 3
      meanwhile(() => {
        for name in io.list_names("film") { _ = io.read("film/{name}") }
        file_details.chmod("film", 0o750)
        for name in io.list_names("film") { file_details.chmod("film/{name}", mode) }
      })

      send(session, line)
    }

    session.close_input()
    expect session.wait_for_exit(1m) == 0 and output("list").lines().size == 4
  })
}

test "a chmod that shuts a session's own user out of the files doesn't stop it" with scenarios {
  with_show(() => {
    session = start_session("add d")
    meanwhile(() => for name in io.list_names("film") { file_details.chmod("film/{name}", 0) })
    for line in ["list", "add e", "list"] { send(session, line) }
    session.close_input()
    expect session.wait_for_exit(1m) == 0
  })
}

test "a chmod that shuts a session's own user out of the folder stops it" with scenarios {
  with_show(() => {
    session = start_session("add d")
    printed = session.stdout()
    meanwhile(() => file_details.chmod("film", 0))
    session.type_text("list\n")
    expect session.wait_for_exit(1m) == 3 and session.stdout() == printed
  })
}
