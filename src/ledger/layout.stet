// The files in a show's folder.
pub module

import io

// The log is in one of its two files at a time.
internal const log_name = "grades"
internal const log_files: List<Text> = ["{log_name}.0", "{log_name}.1"]

// This sorts before the log's files, so a copy that goes by name has it before any of the log.
pub const extent_file = "extent.grades"

internal const show_files: List<Text> = log_files + [extent_file]

// An `init` that was interrupted may leave an empty file, which isn't part of a show.
internal fn has_log(folder: Path) -> Bool {
  log_files.any(name => io.stat("{folder}/{name}") is some(file) and file.size > 0)
}
