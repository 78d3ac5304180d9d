// Runs the command line's command against a show's folder.
pub module

import ledger/store { Ledger }
import ./actions { perform }
import ./commands { Command }
import ./failures
import ./output { print }
import ./sessions { run_session }
import ./steps { step_for }

// Runs one command, and returns the exit code.
pub fn run(folder: Path, command: Command) -> u8 {
  // So the claims about when a change is confirmed cover all of the output.
  claim never uses Console except [print]

  failures.exit_code_of(() => dispatch(folder, command))
}

fn dispatch(folder: Path, command: Command) -> u8 {
  claim before store.create(_, bounds) {
    command is :init(declaration) and identical(bounds, declaration.bounds())
  }

  claim if succeeds and command is :init(_) { store.create returned _ }

  // A change on the command line is performed once, as it was given, before anything is printed.
  claim before perform(_, performed) {
    command is :session(_)
      or (identical(performed, command) and perform never called and print never called)
  }

  claim if succeeds and command.writes() and command is not (:init(_) | :session(_)) {
    perform returned _
  }

  // A change doesn't end well until its loss would be noticed.
  claim if succeeds and command.writes() and command is not :init(_) { Ledger.finish returned _ }

  claim before run_session(_, is_strict) {
    command is :session(strictness) and is_strict == strictness.strict
  }

  if command is :init(declaration) {
    store.create(folder, declaration.bounds())
  } else if command is :session(strictness) {
    return run_session(folder, is_strict: strictness.strict)
  } else if command.writes() {
    var ledger = store.open(folder)
    perform(edit ledger, command)
    ledger.finish()
  } else {
    :print(text) = step_for(store.read(folder), command) else panic("a query asked for a change")
    print(text)
  }

  0
}
