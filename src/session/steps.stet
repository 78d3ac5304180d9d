// Works out what a command means for a show, without changing the show or touching a file.
import grade/cdl { no_change }
import ledger/digest
import ledger/show { Change, Refusal, Ripple, Show }
import ./commands { Command }
import ./reports

pub type Step = record(Change) | print(Text)

// A command that can't be done. Nothing has changed.
pub data Refused { message: Text }

pub fn step_for(show: Show, command: Command) -> Step {
  match command {
    :init(_) => fail Refused { message: "the show already exists" }
    :session => fail Refused { message: "this is already a session" }
    :add(name) => checked(show, :add(name))
    :set(name, controls) => {
      at = position(show, name)
      checked(show, :set(at, controls.over(show.shots[at].grade())))
    }
    :adjust(name, controls) =>
      checked(show, :adjust(position(show, name), controls.over(no_change)))
    :ripple(from, to, controls) => {
      (first, last) = (position(show, from), position(show, to))
      checked(show, :ripple(Ripple { first, last, delta: controls.over(no_change) }))
    }
    :revert(name, version) => checked(show, :revert(position(show, name), version))
    :show(name, wanted, style) => {
      at = position(show, name)
      version = wanted else show.shots[at].versions.size
      check_version(show, at, version)
      :print(reports.version_line(show.shots[at], version, style))
    }
    :list(style) => :print(reports.listing(show, style))
    :history(name, style) => :print(reports.history(show.shots[position(show, name)], style))
    :compare(name, left, right, style) => {
      at = position(show, name)
      for version in [left, right] { check_version(show, at, version) }
      :print(reports.comparison(show.shots[at], left, right, style))
    }
    :touched(number) => {
      touches = show.touched_by(number) else fail Refused { message: "there's no ripple {number}" }
      :print(reports.ripple_report(show, number, touches))
    }
    :digest => :print("{digest.of(show)}\n")
  }
}

fn checked(show: Show, change: Change) -> Step {
  if show.refusal(change) is some(reason) { fail refused(show, reason) }
  :record(change)
}

fn position(show: Show, name: Str) -> Size {
  show.find(name) else fail Refused { message: "there's no shot named {name}" }
}

fn check_version(show: Show, at: Size, version: Int) {
  if show.shots[at].grade_at(version) is none { fail refused(show, :no_such_version(at, version)) }
}

fn refused(show: Show, reason: Refusal) -> Refused {
  Refused { message: reports.refusal_text(show, reason) }
}
