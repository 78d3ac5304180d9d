// Keeps a show in a folder. The log has all of the data, so it's never compacted: opening a show
// replays all of it. Beside it is the extent that it had when the last run that changed it
// finished.
pub module

import backoff
import bytes
import io
import grade/bounds { Bounds }
import server/wal
import ./extents { Extent, ExtentNotSaved }
import ./layout { extent_file, has_log, log_files, log_name }
import ./lost_files
import ./records { Record }
import ./replays { check_complete }
import ./show { Change, Show, has_effect, is_allowed, keeps_history }
import ./watch { Replaced, Watch }

pub type OpenError = no_show | show_exists

// A show that's open for changes. It keeps other writers out until it's dropped.
pub unique type Ledger {
  pub readonly show: Show,
  log: wal.BlockingLog,
  watch: Watch,
  extent: Extent,
  has_changed: Bool = false,
}

// Starts a show with no shots. It also finishes a `create` that a crash interrupted.
pub fn create(folder: Path, bounds: Bounds) {
  claim before wal.BlockingLog.append(_, encoded) {
    encoded == bytes.encode(Record.declare(bounds))
  }

  claim before wal.BlockingLog.append(_, _) { check_complete returned _ }
  claim before extents.save(_, _) { wal.BlockingLog.append returned _ }
  claim if succeeds {
    wal.BlockingLog.append returned _ and extents.save returned _
  }

  lost_files.check_log_is_there(folder)
  var replay = replays.start(folder)
  var log = wal.open_blocking(folder, log_name, record => replay.add(record))
  check_complete(replay)
  if replay.show is not none { fail OpenError.show_exists }

  opened = io.Folder.open_to_edit(folder)
  declaration = bytes.encode(Record.declare(bounds))
  log.append(declaration)
  extents.save(opened, replay.extent.plus(declaration))
}

pub fn open(folder: Path) -> Ledger {
  claim if succeeds { check_complete returned _ }

  lost_files.check_log_is_there(folder)
  var replay = replays.start(folder)

  // Opening a log would create one, and a mistyped folder shouldn't get that.
  if not has_log(folder) { fail OpenError.no_show }

  saved = replay.awaited
  log = wal.open_blocking(folder, log_name, record => replay.add(record))
  check_complete(replay)

  // The watch can't see a copy that landed during the replay, but that brings its own extent. The
  // only other new one is from a run that finished just before this one got the lock.
  watching = Watch.new(folder, io.Folder.open_to_edit(folder))
  latest = extents.load(folder)
  if latest != saved and latest != replay.extent { fail Replaced.file(extent_file) }

  Ledger {
    show: take replay.show else fail OpenError.no_show,
    log,
    watch: watching,
    extent: replay.extent,
  }
}

// Replays a show without locking or changing it, so this works while a session has it open.
pub fn read(folder: Path) -> Show {
  claim if succeeds { check_complete returned _ }

  lost_files.check_both_are_there(folder)
  start = replays.start(folder)

  // A writer that opens the log can spoil a read that's under way.
  replay = backoff.retry(
    () => replays.read_log(folder, start),
    should_retry: e => e.cause is :busy,
    max_attempts: 10,
    first_delay: 5ms,
  ) catch e {
    if e.cause is :missing and not has_log(folder) { fail OpenError.no_show }
    fail e
  }

  check_complete(replay)

  // The last record may be one that its writer hasn't synced, and a power cut mustn't take back a
  // grade that the render farm has been given. Read-only media have nothing to sync.
  for name in log_files {
    io.sync("{folder}/{name}") catch io.Error { reason: :read_only | :unsupported, .. } {}
  }

  take replay.show else fail OpenError.no_show
}

// Returns the path that the show was opened by.
internal fn Ledger.path(self) -> Path { @watch.path }

// Fails if a copy has been put over the show since it was opened. After any wait, call this before
// the show is used again.
pub fn Ledger.check_not_replaced(edit self) {
  claim if succeeds { Watch.check_name returned _ and Watch.check_files returned _ }

  @watch.check_name()
  @watch.check_files(@extent)
}

// Makes a change, and returns once it's safe on the disk.
pub fn Ledger.record(edit self, change: Change) {
  // Only a change that will replay is logged, and the show only takes one that was logged.
  claim before wal.BlockingLog.append(_, encoded) {
    is_allowed(old @show, change) and encoded == bytes.encode(Record.change(change))
  }

  // The disk is all that can turn away a change that the show allows.
  claim if is_allowed(old @show, change) { wal.BlockingLog.append called }

  claim before Show.apply(_, applied) {
    identical(applied, change) and wal.BlockingLog.append returned _
  }

  claim if succeeds { Show.apply returned _ }
  claim if fails { identical(@show, old @show) }

  // The log and the show each take it once, and neither takes it without the other.
  claim wal.BlockingLog.append.calls.size <= 1
  claim succeeds == (wal.BlockingLog.append returned _)
  claim if succeeds {
    has_effect(old @show, change, @show) and keeps_history(old @show, @show)
  }

  // The extent counts a change only once the log has it, so it's never ahead of the disk.
  claim @extent
    == if succeeds { (old @extent).plus(bytes.encode(Record.change(change))) } else { old @extent }
  claim @has_changed == (succeeds or old @has_changed)

  if @show.refusal(change) is some(reason) { fail reason }
  record = bytes.encode(Record.change(change))
  @log.append(record)
  @watch.note_append()
  @extent = @extent.plus(record)
  @has_changed = true
  @show.apply(change)
}

// Returns false if a crash could still take back some of the show. That's so if the last run died
// in the middle of a change, and the disk had no room to repair the log.
pub fn Ledger.is_durable(self) -> Bool { @log.is_ok() }

// Ends a run. From then on, a log that lacks any of the changes so far is refused.
pub fn Ledger.finish(take self) {
  claim before extents.save(_, saved) { old @has_changed and saved == old @extent }
  claim before extents.save(_, _) { Watch.check_files returned _ }
  claim if succeeds and old @has_changed { extents.save returned _ and Watch.check_name returned _ }

  // Only an append shows that the records which were replayed are safe on the disk too.
  if not @has_changed { return }

  // The name is checked last, so a show that was moved away to make room still gets its extent.
  {
    @watch.check_files(@extent)
    extents.save(@watch.folder, @extent)
    @watch.check_name()
  } catch io.Error(reason) {
    fail ExtentNotSaved { reason }
  }
}
