// Notices that one of the log's two files is gone, and decides whether a run may replace it.
pub module

import io
import ./images
import ./layout { extent_file, has_log, log_files }
import ./replays { Replay }

pub data MissingFile { name: Text }

// A log can't be read unless it has both files.
internal fn check_both_are_there(folder: Path) {
  if lost_file(folder) is some(name) { fail MissingFile { name } }
}

// Opening the log puts an empty file in place of a lost one. That would hide the loss, so it's only
// allowed once the other file is known to have the whole show.
internal fn check_log_is_there(folder: Path) {
  name = lost_file(folder) else return
  replay = replay_without(folder, name) catch _ { fail MissingFile { name } }
  if replay.show is none or replay.awaited is not none { fail MissingFile { name } }
}

fn replay_without(folder: Path, lost: Str) -> Replay {
  image = images.read(folder, lost)
  images.with_copy(image, scratch => replays.read_log(scratch, replays.start(folder)))
}

// Returns the name of the log's file that's gone, if the folder has a show and just one of the two.
fn lost_file(folder: Path) -> Text? {
  if not has_log(folder) and not io.exists("{folder}/{extent_file}") { return none }
  [lost] = log_files.filter(name => not io.exists("{folder}/{name}")) else return none
  lost
}
