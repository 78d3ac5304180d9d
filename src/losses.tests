// A show that has lost a change from a finished run is refused, and one that only crashed opens.
import server/scenarios { read_file_bytes, run_command, write_file }
import ./helpers { output, with_show }

const every_command: List<Text> = [
  "show a",
  "list",
  "history a",
  "compare a 1 1",
  "touched 1",
  "digest",
  "init",
  "add z",
  "set a --slope 2",
  "adjust a --slope 1",
  "ripple a b --slope 1",
  "revert a 1",
  "session",
  "session --strict",
  "show a",
]

fn expect_incomplete() {
  for command in every_command {
    result = run_command("film {command}", input: "list\nadd z\n")
    expect result.exit_code == 3 and result.stdout == "" and result.stderr.contains("incomplete")
  }
}

fn contents(name: Str) -> List<u8> {
  read_file_bytes("film/{name}") else panic("the show has no such file")
}

fn zeroed(file: [u8], from: Int) -> List<u8> {
  concat([file[..from], List.filled(file.size - from, u8(0))])
}

test "a half-finished copy doesn't give old grades" with scenarios {
  is_zeroed = each(false, true)
  with_show(() => {
    expect run_command("film session", "adjust a --slope 0.01\n".repeat(100)).exit_code == 0
    (log, spare) = (contents("grades.0"), contents("grades.1"))
    write_file("film/grades.0", if is_zeroed { zeroed(log, 8192) } else { copy log[..8192] })
    expect_incomplete()

    write_file("film/grades.0", log)
    write_file("film/grades.1", spare)
    expect output("show a").starts_with("a v101 ")
    expect output("adjust a --slope 0.01").starts_with("a v102 ")
  })
}
