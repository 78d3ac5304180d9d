import system { FakeDisk }
import grade/cdl { Cdl, gray, no_change }
import ./show { Correction, Ripple }

with Fs, Disk, FileInfo, FileControl = FakeDisk.new()

fn all_bits(show: Show) -> List<List<List<u64>>> {
  show.shots.map(shot => shot.versions.map(version => version.grade.bits()))
}

// Records each kind of change, with amounts that have to be rounded, and returns the show.
fn grade_a_show() -> Show {
  create("show", bounds.usual)
  var ledger = open("show")
  delta = Cdl { slope: gray(0.1), offset: gray(-1e-310), power: gray(1.0 / 3), saturation: 0.7 }
  for name in ["a", "b", "c"] { ledger.record(:add(name)) }
  ledger.record(:set(2, Cdl { ..cdl.neutral, offset: gray(-0.0) }))
  ledger.record(:adjust(0, delta))
  ledger.record(:ripple(Ripple { first: 0, last: 1, delta }))
  ledger.record(:revert(0, 2))
  ledger.record(:insert("late", 2))
  ledger.record(:adjust(2, delta))
  ledger.record(:import(["e", "c", "d"].map(name => Correction { name, grade: delta })))
  expect ledger.record(:adjust(1, Cdl { ..no_change, saturation: 9 })) fails
  ledger.show
}

test "a show has the same bits after a power cut" (seed: u8) {
  before = grade_a_show()
  Disk.restart(Int(seed))
  expect all_bits(read("show")) == all_bits(before)
  expect all_bits(open("show").show) == all_bits(before)
}

test "a show is created once, and only by create" {
  expect open("show") fails OpenError.no_show
  expect read("show") fails OpenError.no_show
  expect not io.exists("show")
  create("show", bounds.usual)
  expect create("show", bounds.usual) fails OpenError.show_exists
}

test "a change that the disk refuses isn't made" {
  create("show", bounds.usual)
  var ledger = open("show")
  Disk.failing_syncs = 1
  expect ledger.record(:add("a")) fails
  expect ledger.show.shots.is_empty() and read("show").shots.is_empty()
}

// A writer trims the log as it opens it, so a reader can find that the file ends early.
test "a reader starts again if a writer gets in its way" {
  before = grade_a_show()
  for _ in 0..each(1, 3) { Disk.read_at.answer_next(:ok(0)) }
  expect all_bits(read("show")) == all_bits(before)
}

test "a reader gives no grades that it couldn't sync, unless the disk is read-only" {
  before = grade_a_show()
  Disk.sync_yielding.answer_next(:failed(each(:read_only, :unsupported)))
  expect all_bits(read("show")) == all_bits(before)
  Disk.failing_syncs = 1
  expect read("show") fails io.Error { .. }
}

test "a run saves the extent once, however many changes it makes" {
  create("show", bounds.usual)
  var ledger = open("show")
  for name in 0..20 { ledger.record(:add("{name}")) }
  ledger.finish()
  expect Disk.write_at.calls.count(call => call.args.data.contains("checksum")) == 2
}

test "a change stands if its file can't be looked at afterward, but the run goes no further" {
  create("show", bounds.usual)
  var ledger = open("show")
  FileInfo.stat.answer_next(:failed(:other))
  ledger.record(:add("a"))
  expect ledger.check_not_replaced() fails io.Error { .. }
  expect ledger.finish() fails ExtentNotSaved { .. }
  expect read("show").shots.size == 1
}
