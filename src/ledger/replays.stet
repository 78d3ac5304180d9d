// Rebuilds a show from its log, and checks that the log goes as far as the saved extent.
import server/wal
import ./extents { Extent, Incomplete }
import ./layout { has_log, log_name }
import ./records
import ./show { Show }

// A log as far as it's been replayed.
pub data Replay {
  awaited: Extent?,  // the saved extent, until the replay reaches it
  extent: Extent = extents.empty,
  show: Show? = none,
}

// Loads the saved extent. That has to come before the log is read, as a writer may save a later
// one.
pub fn start(folder: Path) -> Replay {
  awaited = extents.load(folder)
  if awaited is not none and not has_log(folder) { fail Incomplete.lost_changes }
  Replay { awaited }
}

// Replays the next record. Returns false for one that this program wouldn't have written there.
pub fn Replay.add(edit self, record: [u8]) -> Bool {
  claim @extent == (old @extent).plus(record)
  claim @awaited == if old @awaited == @extent { none } else { old @awaited }

  @extent = @extent.plus(record)
  if @awaited == @extent { @awaited = none }
  records.replay(edit @show, record)
}

// Replays the log in `folder`, without locking or changing it.
pub fn read_log(folder: Path, take started: Replay) -> Replay {
  var replay = started
  wal.read(folder, log_name, record => replay.add(record))
  replay
}

pub fn check_complete(replay: Replay) {
  claim succeeds == (replay.awaited is none)

  if replay.awaited is not none { fail Incomplete.lost_changes }
}

// A log with fewer records than the saved extent never reaches it. Nothing calls this, and it's a
// function only because a claim can't edit a replay.
pub fn short_log_is_noticed(saved: Extent, log: [List<u8>]) -> ProofOnly<Bool> {
  claim if log.size < saved.records { result }

  var replay = Replay { awaited: saved }
  for at, record in log {
    invariant if at < saved.records { replay.awaited == saved }

    _ = replay.add(record)
  }

  proof_only(replay.awaited is not none)
}
