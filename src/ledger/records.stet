// What the log holds: a show's bounds, and then each change in the order that it was made. Every
// float is written as its 64 bits. Replay redoes the arithmetic, so the meaning of a change that's
// already in a log must never be altered.
import bytes { Bytes }
import grade/bounds { Bounds }
import ./show { Change, Show }

pub type Record = declare(Bounds) | change(Change)

pub Record is Bytes { is_saved = true }

// Applies the log's next record to `replayed`, which is none until the bounds have been read.
// Returns false for a record that this program wouldn't have written there.
pub fn replay(edit replayed: Show?, encoded: [u8]) -> Bool {
  record = bytes.try_decode<Record>(encoded) else return false
  match record {
    :declare(bounds) => {
      if replayed is not none { return false }
      replayed = Show.new(bounds)
    }
    :change(change) => {
      edit show = replayed else return false
      show.apply(change) catch _ { return false }
    }
  }

  true
}

// A record reads back with the bits that it was written with.
pub proof fn reads_back(record: Record) {
  claim bytes.try_decode<Record>(bytes.encode(record)) is some(read) and identical(read, record)
}

// Replaying a change's record gives exactly the show that making the change gave. Nothing calls
// this, and it's a function only because a claim can't edit a show.
pub fn replays_alike(show: Show, change: Change) -> ProofOnly<Bool> {
  claim result

  var live = copy show, replayed: Show? = show
  live.apply(change) catch _ { return proof_only(true) }  // A refused change isn't logged.
  was_replayed = replay(edit replayed, bytes.encode(Record.change(change)))
  proof_only(was_replayed and replayed is some(again) and identical(again, live))
}

// So a whole log replays to the show that wrote it, from its bounds on, whichever changes were
// refused along the way. A log that a crash cut short is the whole log of fewer changes.
pub fn log_replays_alike(bounds: Bounds, changes: [Change]) -> ProofOnly<Bool> {
  claim result

  var live = Show.new(bounds), replayed: Show? = none
  if not replay(edit replayed, bytes.encode(Record.declare(bounds))) { return proof_only(false) }

  for change in changes {
    invariant replayed is some(so_far) and identical(so_far, live)
    invariant identical(live.bounds, bounds)

    live.apply(change) catch _ { continue }
    if not replay(edit replayed, bytes.encode(Record.change(change))) { return proof_only(false) }
  }

  proof_only(replayed is some(again) and identical(again, live) and identical(again.bounds, bounds))
}
