// A session's simulated crashes. src/ledger/drills.tests has how they tear a write.
import server/scenarios { CommandResult, main_host }
import ./helpers { contents, output, run_session, script_of, start_session, with_show }

test "a simulated crash replays to the same digest, and leaves the show alone" with scenarios {
  with_show(() => {
    ripple = "ripple a c --power 0.1"
    lines: List<Text> = [
      "adjust b --power 0.2",
      "digest",
      "crash",
      "crash {ripple}",
      "digest",
      ripple,
      "digest",
    ]
    result = run_session(script_of(lines))
    expect result.exit_code == 0 and result.stderr == ""
    printed = result.stdout.lines()
    (before, after) = (printed[1], printed[7])
    expect before != after
    expect printed[2..7] == [
      "crash: replayed to the current grades, bit for bit ({before})",
      "crash halfway through the write: replayed to the current grades, bit for bit ({before})",
      "crash after the write: replayed to the changed grades, bit for bit ({after})",
      before,
      "ripple 1 touched 3 shots",
    ]
    expect run_session("crash list\n")
      == CommandResult { exit_code: 1, stderr: "grades: line 1: only a change can follow crash\n" }
  })
}

// The session has a shot d, but the disk silently goes back to a log that doesn't.
test "a simulated crash that gives other grades stops the session" with scenarios {
  (line, title) = each(
    ("crash", "crash"),
    ("crash adjust a --slope 1", "crash halfway through the write"),
    ("crash adjust d --slope 1", ""),  // The copy can't take this change at all.
  )

  with_show(() => {
    (older, digest) = (contents("grades.0"), output("digest"))
    session = start_session("add d")
    expect session.stdout().lines().size == 1
    main_host().edit_disk(disk => { disk.files["film/grades.0"] = older })
    session.type_text("{line}\nlist\n")

    expect session.wait_for_exit(1m) == 3
    expect session.stderr() == "grades: the log doesn't replay to this session's grades\n"
    verdict = "{title}: REPLAYED TO OTHER GRADES ({digest.trim()})"
    expect session.stdout().lines()[1..].join("\n") == if title == "" { "" } else { verdict }
  })
}
