// Reads the file that an import names. A session's lines come from the user, so that may be any
// file.
import io
import system
import ledger/show { Correction }
import ./failures { Refused }
import ./imports { BadFile }

pub fn corrections_in(file: Str, stand_in: Text?) -> List<Correction> {
  contents = io.read(system.any_path(file)) catch e { fail Refused { message: "{e.unquoted()}" } }
  imports.corrections(contents, stand_in) catch e {
    fail Refused { message: bad_file_text(file, e) }
  }
}

fn bad_file_text(file: Str, bad: BadFile) -> Text {
  line = if bad.line is some(number) { ":{number}" } else { "" }
  shot = if bad.shot is some(name) { "in {name}, " } else { "" }
  "{file}{line}: {shot}{bad.problem}"
}
