// Keeps a show in a folder. The log is the only data, so it's never compacted: opening a show
// replays all of it.
pub module

import backoff
import bytes
import io
import grade/bounds { Bounds }
import server/wal
import ./records { Record }
import ./show { Change, Show, has_effect, is_allowed, keeps_history }

const log_name = "grades"
internal const log_files: List<Text> = ["{log_name}.0", "{log_name}.1"]

pub type OpenError = no_show | show_exists | missing_file(name: Text)

// A show that's open for changes. It keeps other writers out until it's dropped.
pub unique type Ledger { pub readonly show: Show, log: wal.BlockingLog }

// Starts a show with no shots. It also finishes a `create` that a crash interrupted.
pub fn create(folder: Path, bounds: Bounds) {
  claim before wal.BlockingLog.append(_, encoded) {
    encoded == bytes.encode(Record.declare(bounds))
  }

  claim if succeeds { wal.BlockingLog.append returned _ }

  var replayed: Show? = none
  var log = wal.open_blocking(folder, log_name, record => records.replay(edit replayed, record))
  if replayed is not none { fail OpenError.show_exists }
  log.append(bytes.encode(Record.declare(bounds)))
}

pub fn open(folder: Path) -> Ledger {
  // Opening a log would create one, and a mistyped folder shouldn't get that.
  if not has_log(folder) { fail OpenError.no_show }

  var replayed: Show? = none
  log = wal.open_blocking(folder, log_name, record => records.replay(edit replayed, record))
  Ledger { show: replayed else fail OpenError.no_show, log }
}

// Replays a show without locking or changing it, so this works while a session has it open.
pub fn read(folder: Path) -> Show {
  // A writer that opens the log can spoil a read that's under way.
  replayed = backoff.retry(
    () => read_once(folder),
    should_retry: e => e.cause is :busy,
    max_attempts: 10,
    first_delay: 5ms,
  ) catch e {
    if e.cause is not :missing { fail e }
    if not has_log(folder) { fail OpenError.no_show }
    for name in log_files {
      if not io.exists("{folder}/{name}") { fail OpenError.missing_file(name) }
    }

    fail e
  }

  // The last record may be one that its writer hasn't synced, and a power cut mustn't take back a
  // grade that the render farm has been given. Read-only media have nothing to sync.
  for name in log_files {
    io.sync("{folder}/{name}") catch io.Error { reason: :read_only | :unsupported, .. } {}
  }

  replayed else fail OpenError.no_show
}

fn read_once(folder: Path) -> Show? {
  var replayed: Show? = none
  wal.read(folder, log_name, record => records.replay(edit replayed, record))
  replayed
}

// A `create` that was interrupted may leave an empty file, which isn't part of a show.
fn has_log(folder: Path) -> Bool {
  log_files.any(name => io.stat("{folder}/{name}") is some(file) and file.size > 0)
}

// Makes a change, and returns once it's safe on the disk.
pub fn Ledger.record(edit self, change: Change) {
  // Only a change that will replay is logged, and the show only takes one that was logged.
  claim before wal.BlockingLog.append(_, encoded) {
    is_allowed(old @show, change) and encoded == bytes.encode(Record.change(change))
  }

  // The disk is all that can turn away a change that the show allows.
  claim if is_allowed(old @show, change) { wal.BlockingLog.append called }

  claim before Show.apply(_, applied) {
    identical(applied, change) and wal.BlockingLog.append returned _
  }

  claim if succeeds { Show.apply returned _ }
  claim if fails { identical(@show, old @show) }

  // The log and the show each take it once, and neither takes it without the other.
  claim wal.BlockingLog.append.calls.size <= 1
  claim succeeds == (wal.BlockingLog.append returned _)
  claim if succeeds {
    has_effect(old @show, change, @show) and keeps_history(old @show, @show)
  }

  if @show.refusal(change) is some(reason) { fail reason }
  @log.append(bytes.encode(Record.change(change)))
  @show.apply(change)
}
