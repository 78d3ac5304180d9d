// How far a log goes. A log that has lost its end looks like one that a crash cut short, so each
// run that changes a show saves the extent as it finishes, and every later replay has to reach it.
import crc
import json { Json }
import ./records
import ./show { Show }

// It covers the records and not the log's bytes, which differ after a recovery. The checksum tells
// a log that has those records from one that has as many others.
pub data Extent { records: Size, checksum: u32 }

pub Extent is Json { is_saved = true }

// The extent of a log that has no records.
pub const empty: Extent = Extent { records: 0, checksum: 0 }

pub fn Extent.plus(self, record: [u8]) -> Extent {
  Extent { records: @records + 1, checksum: crc.crc32c(@checksum, record) }
}

// A log as far as it's been replayed.
pub data Replay {
  awaited: Extent?,  // the saved extent, until the replay reaches it
  extent: Extent = empty,
  show: Show? = none,
}

// Replays the next record. Returns false for one that this program wouldn't have written there.
pub fn Replay.add(edit self, record: [u8]) -> Bool {
  claim @extent == (old @extent).plus(record)
  claim @awaited == if old @awaited == @extent { none } else { old @awaited }

  @extent = @extent.plus(record)
  if @awaited == @extent { @awaited = none }
  records.replay(edit @show, record)
}

// A log with fewer records than the saved extent never reaches it. Nothing calls this, and it's a
// function only because a claim can't edit a replay.
pub fn short_log_is_noticed(saved: Extent, log: [List<u8>]) -> ProofOnly<Bool> {
  claim if log.size < saved.records { result }

  var replay = Replay { awaited: saved }
  for at, record in log {
    invariant if at < saved.records { replay.awaited == saved }

    _ = replay.add(record)
  }

  proof_only(replay.awaited is not none)
}
