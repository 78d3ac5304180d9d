// Where a session stops: at the end of its input, wherever that comes.
import server/scenarios { CommandResult, run_command }
import ./helpers { output, with_show }

test "half a line isn't saved as a grade" with scenarios {
  with_show(() => {
    expect run_command("film session", input: "add d\nset d --slope 0.2") == CommandResult {
      exit_code: 1,
      stdout: "d v1 slope 1,1,1 offset 0,0,0 power 1,1,1 saturation 1\n",
      stderr: "grades: line 2: the line has no newline, so it may have been cut short\n",
    }

    expect run_command("film session", input: "history d\n# done") == CommandResult {
      exit_code: 0,
      stdout: "v1 slope 1,1,1 offset 0,0,0 power 1,1,1 saturation 1 (added)\n",
    }

    expect output("show d").starts_with("d v1 ")
  })
}
