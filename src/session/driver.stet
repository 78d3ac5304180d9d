// Runs commands against a show's folder, and reports how they went.
pub module

import io
import ledger/drills { Recovery }
import ledger/show { Change, Refusal, Show, is_allowed }
import ledger/store { Ledger }
import ./commands { Command, Matching }
import ./failures { DrillFailed, OutputLost, Refused }
import ./import_files { corrections_in }
import ./lines
import ./reports
import ./steps { asks_for, asks_to_import, needed_corrections, step_for }

// Runs one command, and returns the exit code.
pub fn run(folder: Path, command: Command) -> u8 {
  // So the claims about when a change is confirmed cover all of the output.
  claim never uses Console except [print]

  failures.exit_code_of(() => dispatch(folder, command))
}

fn dispatch(folder: Path, command: Command) -> u8 {
  claim before store.create(_, bounds) {
    command is :init(declaration) and identical(bounds, declaration.bounds())
  }

  claim if succeeds and command is :init(_) { store.create returned _ }

  // A change on the command line is performed once, as it was given, before anything is printed.
  claim before perform(_, performed) {
    command is :session(_)
      or (identical(performed, command) and perform never called and print never called)
  }

  claim if succeeds and command.writes() and command is not (:init(_) | :session(_)) {
    perform returned _
  }

  // A change doesn't end well until its loss would be noticed.
  claim if succeeds and command.writes() and command is not :init(_) { Ledger.finish returned _ }

  claim before run_session(_, is_strict) {
    command is :session(strictness) and is_strict == strictness.strict
  }

  if command is :init(declaration) {
    store.create(folder, declaration.bounds())
  } else if command is :session(strictness) {
    return run_session(folder, is_strict: strictness.strict)
  } else if command.writes() {
    var ledger = store.open(folder)
    perform(edit ledger, command)
    ledger.finish()
  } else {
    :print(text) = step_for(store.read(folder), command) else panic("a query asked for a change")
    print(text)
  }

  0
}

// A mistake in one line only ends a strict session, but a failure of the disk ends any.
fn run_session(folder: Path, is_strict: Bool) -> u8 {
  claim before run_line(_, _) {
    not (run_line failed DrillFailed(_)) and not (run_line failed OutputLost(_))
  }

  claim before run_line(_, _) { not (is_strict and run_line failed Refused(_)) }

  // It finishes even after a refused line, and no change comes later.
  claim if succeeds { Ledger.finish returned _ }
  claim before run_line(_, _) { Ledger.finish never called }

  var ledger = store.open(folder), exit_code: u8 = 0
  var input = lines.Input.new()
  while input.advance() {
    run_line(edit ledger, input.line()) catch Refused(refused) {
      exit_code = failures.report_refusal("line {input.line_number()}: {refused.message}")
      if is_strict { break }
    }
  }

  ledger.finish()
  exit_code
}

fn run_line(edit ledger: Ledger, line: [u8]) {
  // A line that has lost its end is never run, or even read as a command.
  claim if line.last() != '\n' {
    parse never called and perform never called and drills.crash never called and print never called
  }

  // Nor is one that may be several, and it isn't skipped as a comment either.
  claim if has_return_between_words(line) {
    fails and parse never called and drills.crash never called and print never called
  }

  // A session never goes on after a simulated crash has given other grades.
  claim if succeeds or fails Refused(_) {
    every drills.crash(_) returned recovery { recovery.outcome is not :different }
      and every drills.crash_during(_, _) returned cuts {
        cuts.halfway.outcome is not :different and cuts.written.outcome is not :different
      }
  }

  // Nothing is answered, saved or confirmed without a fresh look for a copy over the show.
  claim before print(_) { Ledger.check_not_replaced returned _ }
  claim before Ledger.record(_, _) { Ledger.check_not_replaced returned _ }

  // A line's command is performed once, as it was read, or else it's only used in a drill.
  claim before perform(_, performed) {
    last parse returned some(parsed) and identical(performed, parsed)
  }

  claim before perform(_, _) { perform never called and print never called }
  claim if succeeds and parse returned some(_) { (perform called) != (crash_during called) }

  content = lines.content_of(line) else return
  ledger.check_not_replaced()
  match content {
    :words(words) => run_words(edit ledger, words)
    :flawed(flaw) => fail Refused { message: flaw.message }
  }
}

fn run_words(edit ledger: Ledger, words: [Str]) {
  match words {
    ["crash"] => report_drill("crash", drills.crash(ledger))
    ["crash", ..] => if parse(words[1..]) is some(command) { crash_during(ledger, command) }
    else => if parse(words) is some(command) { perform(edit ledger, command) }
  }
}

spec fn has_return_between_words(line: [u8]) -> Bool {
  any at, byte in line {
    byte == '\r'
      and (any i in 0..at { not line[i].is_space() })
      and any i in at..line.size { not line[i].is_space() }
  }
}

fn crash_during(ledger: Ledger, command: Command) {
  change = change_for(ledger.show, command)
    else fail Refused { message: "only a change can follow crash" }

  // The copy wasn't the show that allowed the change.
  cuts = drills.crash_during(ledger, change) catch Refusal(_) { fail DrillFailed {} }
  report_drill("crash halfway through the write", cuts.halfway)
  report_drill("crash after the write", cuts.written)
}

fn report_drill(title: Str, recovery: Recovery) {
  print("{title}: {reports.recovery_text(recovery)}\n")
  if recovery.outcome is :different { fail DrillFailed {} }
}

// Returns none if the words asked for help, after printing it.
fn parse(words: [Str]) -> Command? {
  commands.parse(words) catch e {
    if e.reason is not :help { fail Refused { message: "{e}" } }
    for line in e.help { print("{line}\n") }
    none
  }
}

fn perform(edit ledger: Ledger, command: Command) {
  // What's logged is the change that was asked for, and it isn't confirmed until it's been logged.
  claim before Ledger.record(_, change) { is_asked_for(command, old ledger.show, change) }
  claim before is_done_already(_, change) { is_asked_for(command, old ledger.show, change) }
  claim Ledger.record.calls.size <= 1
  claim before io.write_stdout(_) {
    if command.writes() { is_saved() }
  }

  claim if succeeds and command.writes() { is_saved() }

  // A change that the show allows always gets as far as the log. An import has its own such claim.
  claim if command is :import(_, _) { perform_import called }
  claim every change: Change {
    if asks_for(command, old ledger.show, change) and is_allowed(old ledger.show, change) {
      Ledger.record called
    }
  }

  match step_for(ledger.show, command) {
    :print(text) => print(text)
    :record(change) => {
      record(edit ledger, change)
      print(reports.receipt(ledger.show, change))
    }
    :import(file, matching) => perform_import(edit ledger, file, matching)
  }
}

fn record(edit ledger: Ledger, change: Change) {
  ledger.record(change) catch Refusal(_) { panic("a change was refused after its check") }
}

fn perform_import(edit ledger: Ledger, file: Str, matching: Matching) {
  // One that the show allows always gets as far as the log, unless a copy overtakes it.
  claim after corrections_in(_, _) returned corrections {
    every change: Change {
      if asks_to_import(corrections, matching.add, old ledger.show, change)
          and is_allowed(old ledger.show, change) {
        Ledger.record called or is_done_already returned true or Ledger.check_not_replaced failed _
      }
    }
  }

  corrections = corrections_in(file, matching.stand_in)
  needed = needed_corrections(ledger.show, corrections, may_add: matching.add)
  tally = reports.import_tally(changed: needed.size, offered: corrections.size)
  change = Change.import(needed)

  // The file may have been slow to arrive.
  ledger.check_not_replaced()
  if not is_done_already(ledger, change) { record(edit ledger, change) }
  print(reports.receipt(ledger.show, change) + tally)
}

// An import that changes nothing stays out of the log, where it would lock out earlier releases.
// But it does confirm the grades that it found, so those have to be safe on the disk.
fn is_done_already(ledger: Ledger, change: Change) -> Bool {
  claim if result { change is :import(corrections) and corrections.size == 0 }

  change is :import(corrections) and corrections.is_empty() and ledger.is_durable()
}

// Returns the change that `perform` would make, or none for a question.
fn change_for(show: Show, command: Command) -> Change? {
  match take step_for(show, command) {
    :print(_) => none
    :record(change) => change
    :import(file, matching) => {
      corrections = corrections_in(file, matching.stand_in)
      :import(needed_corrections(show, corrections, may_add: matching.add))
    }
  }
}

spec fn is_asked_for(command: Command, show: Show, change: Change) -> Bool {
  if command is :import(_, matching) {
    last corrections_in returned corrections
      and asks_to_import(corrections, matching.add, show, change)
  } else {
    asks_for(command, show, change)
  }
}

spec fn is_saved() -> Bool { Ledger.record returned _ or is_done_already returned true }

fn print(text: Str) {
  io.write_stdout(text) catch reason { fail OutputLost { reason } }
}
