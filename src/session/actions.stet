// Carries out one command on a show that's open for changes, in a session or by itself.
import io
import ledger/show { Change, Refusal, Show, is_allowed }
import ledger/store { Ledger }
import ./commands { Command, Matching }
import ./import_files { corrections_in }
import ./output { print }
import ./reports
import ./steps { asks_for, asks_to_import, needed_corrections, step_for }

pub fn perform(edit ledger: Ledger, command: Command) {
  // What's logged is the change that was asked for, and it isn't confirmed until it's been logged.
  claim before Ledger.record(_, change) { is_asked_for(command, old ledger.show, change) }
  claim before is_done_already(_, change) { is_asked_for(command, old ledger.show, change) }
  claim Ledger.record.calls.size <= 1
  claim before io.write_stdout(_) {
    if command.writes() { is_saved() }
  }

  claim if succeeds and command.writes() { is_saved() }

  // A change that the show allows always gets as far as the log. An import has its own such claim.
  claim if command is :import(file, matching) { perform_import(_, file, matching) called }
  claim every change: Change {
    if asks_for(command, old ledger.show, change) and is_allowed(old ledger.show, change) {
      Ledger.record called
    }
  }

  match step_for(ledger.show, command) {
    :print(text) => print(text)
    :record(change) => {
      record(edit ledger, change)
      print(reports.receipt(ledger.show, change))
    }
    :import(file, matching) => perform_import(edit ledger, file, matching)
  }
}

fn record(edit ledger: Ledger, change: Change) {
  ledger.record(change) catch Refusal(_) { panic("a change was refused after its check") }
}

fn perform_import(edit ledger: Ledger, file: Str, matching: Matching) {
  // One that the show allows always gets as far as the log, unless a copy overtakes it.
  claim after corrections_in(_, _) returned corrections {
    every change: Change {
      if asks_to_import(corrections, matching.add, old ledger.show, change)
          and is_allowed(old ledger.show, change) {
        Ledger.record called or is_done_already returned true or Ledger.check_not_replaced failed _
      }
    }
  }

  corrections = corrections_in(file, matching.stand_in)
  needed = needed_corrections(ledger.show, corrections, may_add: matching.add)
  tally = reports.import_tally(changed: needed.size, offered: corrections.size)
  change = Change.import(needed)

  // The file may have been slow to arrive.
  ledger.check_not_replaced()
  if not is_done_already(ledger, change) { record(edit ledger, change) }
  print(reports.receipt(ledger.show, change) + tally)
}

// An import that changes nothing stays out of the log, where it would lock out earlier releases.
// But it does confirm the grades that it found, so those have to be safe on the disk.
fn is_done_already(ledger: Ledger, change: Change) -> Bool {
  claim if result { change is :import(corrections) and corrections.size == 0 }

  change is :import(corrections) and corrections.is_empty() and ledger.is_durable()
}

// Returns the change that `perform` would make, or none for a question.
pub fn change_for(show: Show, command: Command) -> Change? {
  match take step_for(show, command) {
    :print(_) => none
    :record(change) => change
    :import(file, matching) => {
      corrections = corrections_in(file, matching.stand_in)
      :import(needed_corrections(show, corrections, may_add: matching.add))
    }
  }
}

spec fn is_asked_for(command: Command, show: Show, change: Change) -> Bool {
  if command is :import(_, matching) {
    last corrections_in returned corrections
      and asks_to_import(corrections, matching.add, show, change)
  } else {
    asks_for(command, show, change)
  }
}

spec fn is_saved() -> Bool { Ledger.record returned _ or is_done_already returned true }
