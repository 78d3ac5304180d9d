// Kills, power cuts and failing disks: a change is whole or absent, and a confirmed one is kept.
import server/scenarios {
  check_all_or_nothing, main_host, power_loss, read_file_bytes, run_command, set_disk_fault,
}
import ./helpers {
  Sample, output, recovered_files, run_session, script_of, start_session, tear_log, whole_show,
  with_show,
}
import ./main

test "whatever fails, a change is made completely or not at all" with scenarios {
  sample = each(Sample.add, Sample.insert, Sample.set, Sample.adjust, Sample.ripple, Sample.revert)
  with_show(
    () => check_all_or_nothing(sample.command, reads: whole_show, ignored_files: recovered_files)
  )
}

test "whatever fails, a show is started or can be started again" with scenarios {
  scenarios.run(
    main.main,
    autostart: false,
    () => check_all_or_nothing("film init", reads: whole_show, ignored_files: recovered_files),
  )
}

test "a session stops when the disk fails, and confirms nothing more" with scenarios {
  with_show(() => {
    session = start_session("add d")
    expect session.stdout().lines().size == 1
    set_disk_fault(:error)
    session.type_text("add e\nadd f\n")
    expect session.wait_for_exit(1m) == 3 and session.stdout().lines().size == 1
    set_disk_fault(:ok)
    expect output("list").lines().size == 4
  })
}

test "a failure says that the change may have been saved only if that's in doubt" with scenarios {
  is_in_doubt = each(false, true)
  with_show(() => {
    session = start_session("add d")
    expect session.stdout().lines().size == 1

    // One failed sync can be undone, but not if the syncs that undo it fail too.
    main_host().edit_disk(disk => {
      disk.failing_syncs = if is_in_doubt { 100 } else { 1 }
    })

    session.type_text("add e\n")
    expect session.wait_for_exit(1m) == 3
    expect session.stderr().contains("The change may have been saved") == is_in_doubt
  })
}

const edits: List<Text> = [
  "ripple a c --slope 0.1",
  "adjust b --power 0.7",
  "add d --after a",
  "revert a 1",
  "ripple a b --offset 1e-3",
]

test "whatever fails, a session keeps each change that it confirmed, and at most one more"
    with scenarios {
  has_moved = each(false, true)
  with_show(() => {
    if has_moved {
      tear_log()
      _ = output("session")
      expect read_file_bytes("film/grades.1") is some(log) and log.size > 100
    }

    // Another show takes the same edits with no faults.
    for command in ["init", "add a", "add b", "add c"] { _ = run_command("twin {command}") }
    var digests: List<Text> = [run_command("twin digest").stdout]
    for command in edits {
      _ = run_command("twin {command}")
      digests.push(run_command("twin digest").stdout)
    }

    confirmed = simulate(() => run_session(script_of(edits))).stdout.lines().size
    seen = output("digest")
    expect digests.find(seen) is some(kept) and confirmed <= kept <= confirmed + 1

    // What a reader has been told can't be taken back by a later power cut.
    power_loss()
    expect output("digest") == seen
    expect run_session("digest\n").stdout == seen
  })
}
