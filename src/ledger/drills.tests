import system { FakeDisk }
import unix
import grade/bounds

with Fs, Disk, FileInfo, FileControl = FakeDisk.new(), Process = unix.FakeProcess.new()

test "a torn write has the first half of what changed" {
  expect tear([1, 0, 0, 0, 0, 0], [1, 2, 3, 4, 5, 0]) == [1, 2, 3, 0, 0, 0]
  expect tear([1], [1, 2, 3, 4, 5, 0, 0, 0, 0]) == [1, 2, 3]
  expect tear([1, 2], [1, 2]) == [1, 2]
}

test "a drill notices a log that doesn't match the show in memory" {
  for folder in ["one", "two"] { store.create("./{folder}", bounds.usual) }
  var ledger = store.open("one")
  ledger.record(:add("a"))
  expect crash(ledger, "one").outcome == :without_change
  expect crash(ledger, "two").outcome == :different
  expect crash_during(ledger, "two", :add("b")).halfway.outcome == :different
}
