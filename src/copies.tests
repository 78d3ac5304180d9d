// A session stops once a copy has been put over its show, and leaves that copy as it is.
import server/scenarios { HostProcess, becomes_true, run_command, start_command, write_file }
import ./helpers { files_in, output, with_twins }

// Starts a session on "film", and waits for it to answer its first line.
fn start_session(line: Str) -> HostProcess {
  session = start_command("film session")
  send(session, line)
  session
}

fn send(session: HostProcess, line: Str) {
  printed = session.stdout().size
  session.type_text("{line}\n")
  expect becomes_true(1s, () => session.stdout().size > printed)
}

// Ends the session's input with these lines, none of which may be run.
fn expect_stop(session: HostProcess, lines: Str) {
  (printed, files) = (session.stdout(), files_in("film"))
  session.type_text(lines)
  session.close_input()
  expect session.wait_for_exit(1m) == 3 and session.stdout() == printed
  expect session.stderr().contains("replaced") and session.stderr().lines().size == 1
  expect files_in("film") == files
}

test "a session doesn't adjust a grade that a copy has replaced" with scenarios {
  with_twins(() => {
    _ = output("set a --slope 1.1")
    copied = run_command("twin set a --slope 1.3").stdout
    session = start_session("show a")
    for name, contents in files_in("twin") { write_file("film/{name}", contents) }

    expect_stop(session, "adjust a --slope 0.5\n")
    expect output("show a") == copied
  })
}
