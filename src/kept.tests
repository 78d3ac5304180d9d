// Opens logs that earlier releases wrote. If one of these tests fails, then shows that people
// already have would change (test/kept/README.md).
import server/scenarios { power_loss, run_command, write_file }
import ./helpers { contents, expect_refusal, output, run_session }
import ./main

const closed_files = embed "../test/kept/closed/"
const crashed_files = embed "../test/kept/crashed/"
const imported_files = embed "../test/kept/imported/"
const inserted_files = embed "../test/kept/inserted/"
const late_shots: [u8] = embed "../test/kept/late_shots.txt"
const reel: [u8] = embed "../test/kept/reel.ccc"
const changes: [u8] = embed "../test/kept/changes.txt"
const bits: [u8] = embed "../test/kept/bits.txt"

table Kept | digest: Str {
  closed   | "4dc04f76b0350de3972ea1f86a98182010b70b8a52b0f60c8c4f3542c2301fcc\n"
  crashed  | "cc130735710f5aabc5dfc009b3bde0f908fc1b5f4b614f30ef103087af54bf3a\n"
  imported | "3c974c81c948551d8cc817e87caf4a2b94213ddac7cb73215f04f80e343922fc\n"
  inserted | "f9eec801e38eb1d2a776536ca7ddd3351f1d7a0a0a8e078783a516dfbcfa448b\n"
}

// Runs a test with a kept show in the folder "film".
fn with_kept(kept: Kept, scene: fn()) {
  scenarios.run(main.main, autostart: false, () => {
    files: [(Str, [u8])] = match kept {
      :closed => closed_files
      :crashed => crashed_files
      :imported => imported_files
      :inserted => inserted_files
    }

    for (name, bytes) in files { write_file("film/{name}", bytes) }
    scene()
  })
}

test "a kept show has the bits, the history and the ripples that it always had" with scenarios {
  with_kept(:closed, () => {
    histories = ["a", "b", "café", "d"].map(shot => output("history {shot} --bits"))
    expect histories.join("") == bits.utf8_lossy()
    expect [1, 2, 3].map(number => output("touched {number}")).join("") == """
      ripple 1 added slope 0.1,0.2,0.3 offset 0,1e-310,-0.7 power 0.01,0.02,0.03 saturation 0.1
      a v4 -> v5
      b v2 -> v3
      café v1 -> v2
      ripple 2 added slope 0,0,0 offset 0.1,0.2,0.3 power 0,0,0 saturation -0.5
      b v3 -> v4
      café v2 -> v3
      d v1 -> v2
      ripple 3 added slope 0,0,0 offset 0,0,0 power 0,0,0 saturation 0
      a v6 -> v7

      """
  })
}

test "a kept show has the same digest for a reader and for a session" with scenarios {
  kept = each(Kept.all)
  with_kept(kept, () => {
    expect output("digest") == kept.digest
    expect run_session("digest\n").stdout == kept.digest
    power_loss()
    expect output("digest") == kept.digest
  })
}

test "a kept show takes new changes, within the bounds that it declared" with scenarios {
  with_kept(each(Kept.all), () => {
    before = output("history a --bits")
    added = output("revert a 2")
    expect added
      == "a v9 slope 1.1,-2.5,1e+300 offset -0,5e-324,0.1 power 0.25,3,1.3 saturation 2\n"
    power_loss()
    expect output("show a") == added and output("history a --bits").starts_with(before)

    expect_refusal(
      "set a --power 3.5",
      "a would have a power outside 0.25 to 3, so nothing was changed",
    )
    expect_refusal(
      "set a --saturation 0.4",
      "a would have a saturation outside 0.5 to 2, so nothing was changed",
    )
  })
}

// Later releases have to work out this same extent, or they'd refuse every show that has one.
test "a kept show opens with its extent, and not once its last change is lost" with scenarios {
  with_kept(:closed, () => {
    write_file("film/extent.grades", `{"records":14,"checksum":2815569353}`)
    expect output("digest") == Kept.closed.digest
    write_file("film/grades.0", contents("grades.0")[..record_ends[12]])
    expect run_command("film digest").stderr.contains("incomplete")
  })
}

test "the commands that made a kept show still give its bits" with scenarios {
  scenarios.run(main.main, autostart: false, () => {
    _ = output("init --power 0.25,3 --saturation 0.5,2")
    expect run_session(changes).exit_code == 0
    expect output("digest") == Kept.closed.digest
  })
}

test "a show from before imports takes one, and gets the kept bits" with scenarios {
  with_kept(:closed, () => {
    write_file("reel.ccc", reel)
    _ = output("import reel.ccc --add")
    expect output("digest") == Kept.imported.digest
  })
}

test "a show from before late shots takes some, and gets the kept bits" with scenarios {
  with_kept(:closed, () => {
    expect run_session(late_shots).exit_code == 0
    expect output("digest") == Kept.inserted.digest
  })
}

// In the closed show's grades.0, where its bounds end, and then where each change does.
const record_ends: List<Int> = [
  85, 109, 134, 163, 186, 330, 474, 618, 762, 913, 1065, 1091, 1242, 1268,
]

// Returns the closed show's digest before its first change, and after each.
fn digests_so_far() -> List<Text> {
  _ = run_command("twin init --power 0.25,3 --saturation 0.5,2")
  script = changes.utf8_lossy().lines().filter(line => not line.starts_with("#"))
  input = "digest\n{script.join("\ndigest\n")}\ndigest\n"
  printed = run_command("twin session", input).stdout
  printed.lines().filter(line => not line.contains(" ")).map(line => "{line}\n")
}

test "with no extent, a log that's cut anywhere has exactly the changes that are whole"
    with scenarios {
  with_kept(:closed, () => {
    (log, digests) = (contents("grades.0"), digests_so_far())
    for size in record_ends[0]..1300 {
      write_file("film/grades.0", log[..size])
      expect output("digest") == digests[record_ends.count(end => end <= size) - 1]
    }
  })
}

test "a flipped bit in any byte of a record is reported, and never gives other grades"
    with scenarios {
  with_kept(:closed, () => {
    log = contents("grades.0")
    for at in 0..record_ends[record_ends.size - 1] {
      var damaged = copy log
      damaged[at] ^= 1 << u8(at % 8)
      write_file("film/grades.0", damaged)
      result = run_command("film digest")
      expect result.exit_code == 3 and result.stdout == ""
    }
  })
}
