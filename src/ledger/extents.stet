// How far a log goes. A log that has lost its end looks like one that a crash cut short, so each
// run that changes a show saves the extent as it finishes, and every later replay has to reach it.
pub module

import crc
import io
import json { Json }
import ./layout { extent_file, log_files }

// It covers the records and not the log's bytes, which differ after a recovery. The checksum tells
// a log that has those records from one that has as many others.
pub data Extent { records: Size, checksum: u32 }

pub Extent is Json { is_saved = true }

pub type Incomplete = lost_changes | damaged_extent

// The run's changes are in the log, and the extent may still be the earlier one.
pub data ExtentNotSaved { reason: io.Error }

// The extent of a log that has no records.
internal const empty: Extent = Extent { records: 0, checksum: 0 }

pub fn Extent.plus(self, record: [u8]) -> Extent {
  Extent { records: @records + 1, checksum: crc.crc32c(@checksum, record) }
}

internal fn load(folder: Path) -> Extent? {
  saved = io.read("{folder}/{extent_file}") catch io.Error { reason: :missing | :not_folder, .. } {
    return none  // An earlier release's show has no extent.
  }

  json.decode_saved<Extent>(saved) catch _ { fail Incomplete.damaged_extent }
}

// Replaces the extent atomically, under the log's lock. Whoever may read the log has to read this
// too, so it gets the log's permissions, which `io.save` wouldn't give it.
internal fn save(folder: io.Folder, extent: Extent) {
  draft_name = "{extent_file}.new"
  {
    folder.remove(draft_name, durable: false)  // A crash may have left one.
    draft = folder.create_new(draft_name, replacing: log_files[0])
    draft.add(json.encode(extent))
    draft.close()
    folder.rename(draft_name, extent_file)
  } catch reason {
    fail ExtentNotSaved { reason }
  }
}
