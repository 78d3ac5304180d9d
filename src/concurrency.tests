// Several runs on one show at the same time.
import server/scenarios { CommandResult, check_concurrent, power_loss, run_command }
import ./helpers { Sample, output, start_session, tear_log, whole_show, with_show }

test "two commands at once act as if one ran after the other" with scenarios {
  (first, second) = (each(Sample.all), each(Sample.adjust, Sample.insert, Sample.show))
  with_show(() => check_concurrent(first.command, second.command, reads: whole_show, busy: [
    "in use",
  ]))
}

test "a question isn't turned away by a change, even one that repairs the log" with scenarios {
  is_torn = each(false, true)
  with_show(() => {
    if is_torn { tear_log() }
    check_concurrent("film list", "film ripple a c --slope 0.1", reads: whole_show)
    check_concurrent("film ripple a b --slope 0.1", "film list", reads: whole_show)
  })
}

test "an open session keeps out other writers, but not readers, and survives a power cut"
    with scenarios {
  with_show(() => {
    session = start_session("ripple a b --slope 0.1")
    expect session.stdout() == "ripple 1 touched 2 shots\n"
    expect run_command("film add d")
      == CommandResult { exit_code: 3, stderr: "grades: the show is in use by another run\n" }
    expect output("show b").starts_with("b v2 slope 1.1,1.1,1.1 ")

    before = output("digest")
    power_loss()
    expect output("digest") == before
    _ = output("add d")
  })
}
