// Runs each line of standard input as a command or a simulated crash, on a show that stays open.
import ledger/drills { Recovery }
import ledger/show { Refusal }
import ledger/store { Ledger }
import ./actions { change_for, perform }
import ./commands { Command }
import ./failures { DrillFailed, OutputLost, Refused }
import ./lines
import ./output { print }
import ./reports

// A mistake in one line only ends a strict session, but a failure of the disk ends any.
pub fn run_session(folder: Path, is_strict: Bool) -> u8 {
  claim before run_line(_, _) {
    not (run_line failed DrillFailed(_)) and not (run_line failed OutputLost(_))
  }

  claim before run_line(_, _) { not (is_strict and run_line failed Refused(_)) }

  // It finishes even after a refused line, and no change comes later.
  claim if succeeds { Ledger.finish returned _ }
  claim before run_line(_, _) { Ledger.finish never called }

  var ledger = store.open(folder), exit_code: u8 = 0
  var input = lines.Input.new()
  while input.advance() {
    run_line(edit ledger, input.line()) catch Refused(refused) {
      exit_code = failures.report_refusal("line {input.line_number()}: {refused.message}")
      if is_strict { break }
    }
  }

  ledger.finish()
  exit_code
}

fn run_line(edit ledger: Ledger, line: [u8]) {
  // A line that has lost its end is never run, or even read as a command.
  claim if line.last() != '\n' {
    parse never called and perform never called and drills.crash never called and print never called
  }

  // Nor is one that may be several, and it isn't skipped as a comment either.
  claim if has_return_between_words(line) {
    fails and parse never called and drills.crash never called and print never called
  }

  // A session never goes on after a simulated crash has given other grades.
  claim if succeeds or fails Refused(_) {
    every drills.crash(_) returned recovery { recovery.outcome is not :different }
      and every drills.crash_during(_, _) returned cuts {
        cuts.halfway.outcome is not :different and cuts.written.outcome is not :different
      }
  }

  // Nothing is answered, saved or confirmed without a fresh look for a copy over the show.
  claim before print(_) { Ledger.check_not_replaced returned _ }
  claim before Ledger.record(_, _) { Ledger.check_not_replaced returned _ }

  // A line's command is performed once, as it was read, or else it's only used in a drill.
  claim before perform(_, performed) {
    last parse returned some(parsed) and identical(performed, parsed)
  }

  claim before perform(_, _) { perform never called and print never called }
  claim if succeeds and parse returned some(_) { (perform called) != (crash_during called) }

  content = lines.content_of(line) else return
  ledger.check_not_replaced()
  match content {
    :words(words) => run_words(edit ledger, words)
    :flawed(flaw) => fail Refused { message: flaw.message }
  }
}

fn run_words(edit ledger: Ledger, words: [Str]) {
  match words {
    ["crash"] => report_drill("crash", drills.crash(ledger))
    ["crash", ..] => if parse(words[1..]) is some(command) { crash_during(ledger, command) }
    else => if parse(words) is some(command) { perform(edit ledger, command) }
  }
}

fn crash_during(ledger: Ledger, command: Command) {
  change = change_for(ledger.show, command)
    else fail Refused { message: "only a change can follow crash" }

  // The copy wasn't the show that allowed the change.
  cuts = drills.crash_during(ledger, change) catch Refusal(_) { fail DrillFailed {} }
  report_drill("crash halfway through the write", cuts.halfway)
  report_drill("crash after the write", cuts.written)
}

fn report_drill(title: Str, recovery: Recovery) {
  print("{title}: {reports.recovery_text(recovery)}\n")
  if recovery.outcome is :different { fail DrillFailed {} }
}

// Returns none if the words asked for help, after printing it.
fn parse(words: [Str]) -> Command? {
  commands.parse(words) catch e {
    if e.reason is not :help { fail Refused { message: "{e}" } }
    for line in e.help { print("{line}\n") }
    none
  }
}

spec fn has_return_between_words(line: [u8]) -> Bool {
  any at, byte in line {
    byte == '\r'
      and (any i in 0..at { not line[i].is_space() })
      and any i in at..line.size { not line[i].is_space() }
  }
}
