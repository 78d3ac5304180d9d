import system { FakeDisk }
import unix
import grade/bounds
import grade/cdl { Cdl }
import ./show { Correction, Ripple }

with Fs, Disk, FileInfo, FileControl = FakeDisk.new(), Process = unix.FakeProcess.new()

test "a torn write has the first half of what changed" {
  expect tear([1, 0, 0, 0, 0, 0], [1, 2, 3, 4, 5, 0]) == [1, 2, 3, 0, 0, 0]
  expect tear([1], [1, 2, 3, 4, 5, 0, 0, 0, 0]) == [1, 2, 3]
  expect tear([1, 2], [1, 2]) == [1, 2]
}

test "a drill notices a log that doesn't match the show in memory" {
  for folder in ["one", "two"] { store.create("./{folder}", bounds.usual) }
  var ledger = store.open("one")
  ledger.record(:add("a"))
  expect crash(ledger).outcome == :without_change

  for name, contents in copy Disk.files {
    if name.strip_prefix("two/") is some(file) { Disk.files["one/{file}"] = contents }
  }

  expect crash(ledger).outcome == :different
  expect crash_during(ledger, :add("b")).halfway.outcome == :different
}

// A drill that tore nothing would give the same digest, so this watches the disk.
test "a drill really recovers from half of a record" {
  store.create("show", bounds.usual)
  ledger = store.open("show")
  name = "start{"-".repeat(200)}end"
  _ = crash_during(ledger, :add(name))

  // The drill saves the half after the rest of the log. Then recovery sets it aside by itself.
  halves = Disk.write_at.calls
    .map(call => call.args.data)
    .filter(data => { data.contains("start") and not data.contains("end") })
  expect halves.size == 2
  expect halves[0].size > halves[1].size and halves[0].contains(halves[1])
}

// There are enough of these for the log's file to grow in the middle of one.
test "each kind of change is lost if it's torn, and kept if it's written" {
  store.create("show", bounds.usual)
  var ledger = store.open("show")
  delta = Cdl { ..cdl.no_change, slope: cdl.gray(0.1) }
  for last in 0..10 {
    changes: List<Change> = [
      :add("{last}"),
      :insert("late{last}", last),
      :set(last, cdl.neutral),
      :adjust(0, delta),
      :ripple(Ripple { first: 0, last, delta }),
      :revert(last, 1),
      :import(["0", "new{last}"].map(name => Correction { name, grade: cdl.neutral })),
    ]

    for change in changes {
      before = digest.of(ledger.show)
      cuts = crash_during(ledger, change)
      ledger.record(change)
      expect cuts.halfway == Recovery { digest: before, outcome: :without_change }
      expect cuts.written == Recovery { digest: digest.of(ledger.show), outcome: :with_change }
    }
  }
}
