// Notices a copy that's put over an open show. A lock doesn't keep one out, and from then on the
// show in memory isn't the one on the disk.
pub module

import file_details
import io
import system { FileTime }
import unix
import server/wal
import ./extents { Extent }
import ./layout { log_files, log_name, show_files }

pub type Replaced = file(name: Text) | log | folder

// Any write moves `changed`, even one that puts the time in `stat` back. But so does a chmod.
data Stamp { stat: io.Stat, changed: FileTime }

internal type Watch {
  // It's held open as the log is, so the extent follows a folder that's moved.
  pub readonly folder: io.Folder,
  pub readonly path: Path,
  folder_stat: io.Stat,
  stamps: List<Stamp?>,       // for each of `show_files`, as this run last left it
  failure: io.Error? = none,  // why they couldn't be taken after an append
}

// The log has to be open already, since opening it writes to it.
internal fn Watch.new(path: Path, take folder: io.Folder) -> Watch {
  (folder_stat, stamps) = (stat_of(file_details.metadata_of(folder)), stamps_in(folder))
  Watch { folder, path, folder_stat, stamps }
}

// Fails if another folder has taken this one's name.
internal fn Watch.check_name(self) {
  if io.stat(@path) is some(named) and not named.is_same_file(@folder_stat) { fail Replaced.folder }
}

// Fails unless the files are as this run left them, with a log that goes as far as `extent`.
internal fn Watch.check_files(edit self, extent: Extent) {
  if @failure is some(reason) { fail reason }
  now = stamps_in(@folder)
  if now == @stamps { return }
  if @rewritten(now).first() is some(at) { fail Replaced.file(show_files[at]) }

  // Only the log's records can tell a chmod from a copy that kept each file's size and time.
  var found = extents.empty
  wal.read(@path, log_name, record => {
    found = found.plus(record)
    true
  }) catch e {
    // A chmod may have shut this user out, or the folder may have been moved.
    if e.cause is :denied | :missing { return }
    if e.cause is :damaged { fail Replaced.log }
    fail e
  }

  if found != extent { fail Replaced.log }
  @stamps = now
}

// Takes a write to one of the log's files for this run's own. If anything else differs, then a copy
// has landed during the append, and the old stamps stay for the next check to find.
internal fn Watch.note_append(edit self) {
  now = stamps_in(@folder) catch reason {
    @failure = reason
    return
  }

  [at] = @rewritten(now) else return
  (some(before), some(after)) = (@stamps[at], now[at]) else return
  if log_files.has(show_files[at]) and before.stat.is_same_file(after.stat) { @stamps[at] = after }
}

// Returns the positions of the files that have been written, replaced, made or removed.
fn Watch.rewritten(self, now: [Stamp?]) -> List<Int> {
  List.filled_by(now.size, at => at).filter(at => now[at]?.stat != @stamps[at]?.stat)
}

fn stamps_in(folder: io.Folder) -> List<Stamp?> {
  show_files.map(name => file_details.metadata_in(folder, name)
    .map(file => Stamp { stat: stat_of(file), changed: file.changed }))
}

fn stat_of(file: unix.Metadata) -> io.Stat {
  io.Stat {
    kind: file.kind,
    size: file.size,
    modified: file.modified,
    device: file.device,
    inode: file.inode,
  }
}
