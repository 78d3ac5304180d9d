// The ways that a run can fail, with the words and the exit code for each.
import error
import io
import system
import ledger/extents { ExtentNotSaved, Incomplete }
import ledger/layout { extent_file }
import ledger/lost_files { MissingFile }
import ledger/store { OpenError }
import ledger/watch { Replaced }

// A command that can't be done. Nothing has changed.
pub data Refused { message: Text }

pub data OutputLost { reason: io.Error }

// A simulated crash gave other grades than the session has.
pub data DrillFailed {}

// Returns the exit code that `run` gives, or else reports its failure and returns the code for
// that.
pub fn exit_code_of(
  run: fn() -> u8 fails Refused | OpenError | MissingFile | Incomplete | Replaced | ExtentNotSaved | OutputLost | DrillFailed | io.Error | error.Error,
) -> u8 {
  run() catch e {
    match e {
      Refused(refused) => report_refusal(refused.message)
      OpenError(:no_show) => report_refusal("there's no show there. Start one with init")
      OpenError(:show_exists) => report_refusal("the show already exists")
      MissingFile(file) => report_fault("the show's file {file.name} is missing")
      Incomplete(incomplete) => report_fault(incomplete_text(incomplete))
      Replaced(replaced) => report_fault(replaced_text(replaced))
      ExtentNotSaved(unsaved) =>
        report_fault("the command was done, but {extent_file} wasn't saved: {unsaved.reason}")
      OutputLost(lost) =>
        report_fault("the command was done, but its output was lost: {lost.reason}")
      DrillFailed(_) => report_fault("the log doesn't replay to this session's grades")
      io.Error(failure) => report_fault("{failure}")
      error.Error(failure) => report_fault(storage_text(failure))
    }
  }
}

// Each of these prints its message, and returns the exit code.
pub fn report_refusal(message: Str) -> u8 { report(1, message) }
fn report_fault(message: Str) -> u8 { report(3, message) }

fn report(exit_code: u8, message: Str) -> u8 {
  io.report(exit_code, "grades: {system.unquoted_line(message)}")
}

fn incomplete_text(incomplete: Incomplete) -> Text {
  reason: Text = match incomplete {
    :lost_changes => "its log has lost changes that were saved"
    :damaged_extent => "its file {extent_file} is damaged"
  }

  "the show is incomplete: {reason}. Copy the whole folder again"
}

fn replaced_text(replaced: Replaced) -> Text {
  what: Text = match replaced {
    :file(name) => "file {name} was replaced or removed"
    :log => "log was replaced"
    :folder => "folder was replaced"
  }

  "the show's {what} while this run had it open"
}

fn storage_text(failure: error.Error) -> Text {
  if failure.cause is :busy and failure.had_no_effect() {
    return "the show is in use by another run"
  }

  doubt = if failure.had_no_effect() {
    ""
  } else {
    ". The change may have been saved, so look before you repeat it"
  }

  "{failure.operator_message()}{doubt}"
}
