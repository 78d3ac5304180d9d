// Works out what a command means for a show, without changing the show or touching a file.
import grade/cdl { Cdl, Rgb, no_change }
import ledger/digest
import ledger/show {
  Change, Correction, Refusal, Ripple, Shot, Show, can_import, is_allowed, latest,
}
import ./commands { Channels, Command, Controls, Matching, Placement, Selection }
import ./exports
import ./failures { Refused }
import ./names { NewName }
import ./reports

pub type Step =
  | record(Change)
  | print(Text)
  | import(file: Text, Matching)  // Its change isn't known until the file has been read.

pub fn step_for(show: Show, command: Command) -> Step {
  // It's the change that was asked for, and one that the show allows is never refused.
  claim if succeeds and result is :record(change) {
    asks_for(command, show, change) and is_allowed(show, change)
  }

  claim every change: Change {
    if asks_for(command, show, change) {
      succeeds == is_allowed(show, change)
        and if succeeds { result is :record(made) and identical(made, change) }
    }
  }

  // A question is answered without the lock, so it mustn't lead to a change.
  claim if succeeds { (result is :print(_)) == not command.writes() }

  // An import is passed on as it was given, and nothing else becomes one.
  claim if command is :import(file, matching) { succeeds and result == :import(file, matching) }
  claim if succeeds and result is :import(_, _) { command is :import(_, _) }

  match command {
    :init(_) => fail Refused { message: "the show already exists" }
    :session(_) => fail Refused { message: "this is already a session" }
    :add(name, placement) => checked(show, addition(show, name, placement))
    :set(name, controls) => {
      at = position(show, name)
      checked(show, :set(at, controls.over(show.shots[at].grade())))
    }
    :adjust(name, controls) =>
      checked(show, :adjust(position(show, name), controls.over(no_change)))
    :ripple(from, to, controls) => {
      (first, last) = (position(show, from), position(show, to))
      checked(show, :ripple(Ripple { first, last, delta: controls.over(no_change) }))
    }
    :revert(name, version) => checked(show, :revert(position(show, name), version))
    :import(file, matching) => :import(file, matching)
    :show(name, wanted, style) => {
      at = position(show, name)
      version = wanted else show.shots[at].versions.size
      check_version(show, at, version)
      :print(reports.version_line(show.shots[at], version, style))
    }
    :list(style) => :print(reports.listing(show, style))
    :history(name, style) => :print(reports.history(show.shots[position(show, name)], style))
    :compare(name, left, right, style) => {
      at = position(show, name)
      for version in [left, right] { check_version(show, at, version) }
      :print(reports.comparison(show.shots[at], left, right, style))
    }
    :touched(number) => {
      touches = show.touched_by(number) else fail Refused { message: "there's no ripple {number}" }
      :print(reports.ripple_report(show, number, touches))
    }
    :digest => :print("{digest.of(show)}\n")
    :export(selection) => :print(exported(selected(show, selection)))
  }
}

// A plain `add` is logged as it always was, so earlier releases can still open the show.
fn addition(show: Show, name: Text, placement: Placement) -> Change {
  if placement.after is some(other) { return :insert(name, position(show, other) + 1) }
  if placement.before is some(other) { return :insert(name, position(show, other)) }
  :add(name)
}

// The whole file is checked, but the log only needs the corrections that change something.
pub fn needed_corrections(
  show: Show,
  corrections: [Correction],
  may_add: Bool,
) -> List<Correction> {
  // They make the change that was asked for, and one that the show allows is never refused.
  claim if succeeds {
    asks_to_import(corrections, may_add, show, :import(result))
      and is_allowed(show, :import(result))
  }

  claim every change: Change {
    if asks_to_import(corrections, may_add, show, change) {
      succeeds == is_allowed(show, change)
        and if succeeds { identical(Change.import(result), change) }
    }
  }

  for correction in corrections { check_name(show, correction.name, may_add) }
  if show.refusal(:import(corrections)) is some(reason) { fail refused(show, reason) }
  corrections.filter(correction => not show.already_has(correction))
}

fn check_name(show: Show, name: Str, may_add: Bool) {
  if not may_add {
    _ = position(show, name)
  } else if show.find(name) is none and NewName.of(name) is none {
    fail Refused { message: "{name} can't be added: a name is {names.rule}" }
  }
}

fn selected(show: Show, selection: Selection) -> [Shot] {
  (some(from), some(to)) = (selection.first, selection.last) else return show.shots
  (first, last) = (position(show, from), position(show, to))
  if first > last { fail refused(show, :backward_range(first, last)) }
  show.shots[first..last + 1]
}

fn exported(shots: [Shot]) -> Text {
  exports.collection(shots) catch e {
    fail Refused { message: "{e.shot} has {e.obstacle.description}, which ASC CDL can't hold" }
  }
}

fn checked(show: Show, change: Change) -> Step {
  if show.refusal(change) is some(reason) { fail refused(show, reason) }
  :record(change)
}

fn position(show: Show, name: Str) -> Size {
  show.find(name) else fail Refused { message: "there's no shot named {name}" }
}

fn check_version(show: Show, at: Size, version: Int) {
  if show.shots[at].grade_at(version) is none { fail refused(show, :no_such_version(at, version)) }
}

fn refused(show: Show, reason: Refusal) -> Refused {
  Refused { message: reports.refusal_text(show, reason) }
}

// Whatever the show had, an import that's accepted leaves each shot in the file with the file's
// bits, even one that was left out of the log, and every other shot as it was. Nothing calls this,
// and it's a function only because a claim can't edit a show.
pub fn import_is_exact(show: Show, corrections: [Correction], may_add: Bool) -> ProofOnly<Bool> {
  claim result

  needed = needed_corrections(show, corrections, may_add) catch _ { return proof_only(true) }
  var now = copy show
  now.apply(:import(needed)) catch _ { return proof_only(false) }
  proof_only(
    (every correction in corrections {
      now.find(correction.name) is some(at) and identical(latest(now.shots[at]), correction.grade)
    })
      and every at,
    shot in show.shots {
      (any correction in corrections { correction.name == shot.name })
        or identical(now.shots[at], shot)
    },
  )
}

// An `add` is refused only for a name that's taken or a neighbor that's missing. Otherwise the new
// shot is where it was asked to be. Like the last function, this is only here for its claim.
pub fn addition_is_exact(show: Show, name: NewName, placement: Placement) -> ProofOnly<Bool> {
  claim result

  neighbor = placement.after else placement.before
  step = step_for(show, :add(name, placement)) catch _ {
    return proof_only(
      show.find(name) is not none or (neighbor is some(other) and show.find(other) is none)
    )
  }

  :record(change) = step else return proof_only(false)
  var now = copy show
  now.apply(change) catch _ { return proof_only(false) }
  at = now.find(name) else return proof_only(false)
  proof_only(
    now.shots.size == show.shots.size + 1
      and (if placement.after is some(other) { now.find(other) == at - 1 })
      and (if placement.before is some(other) { now.find(other) == at + 1 })
      and (if neighbor is none { at == show.shots.size })
  )
}

// The rest of this file says what commands mean. Only claims use it.

pub spec fn asks_for(command: Command, show: Show, change: Change) -> Bool {
  match change {
    :add(name) => command is :add(given, Placement { after: none, before: none }) and name == given
    :insert(name, at) => command is :add(given, placement)
      and name == given
      and ((placement.after is some(previous) and at > 0 and is_named(show, at - 1, previous))
        or (placement.before is some(next) and is_named(show, at, next)))
    :set(at, grade) => command is :set(name, controls)
      and is_named(show, at, name)
      and takes_values(grade, controls, otherwise: latest(show.shots[at]))
    :adjust(at, delta) =>
      command is :adjust(name, controls) and is_named(show, at, name) and is_delta(delta, controls)
    :revert(at, version) =>
      command is :revert(name, wanted) and is_named(show, at, name) and version == wanted
    :ripple(Ripple { first, last, delta }) => command is :ripple(from, to, controls)
      and is_named(show, first, from)
      and is_named(show, last, to)
      and is_delta(delta, controls)
    :import(_) => false  // That's asked for by a file's corrections, as below.
  }
}

pub spec fn asks_to_import(
  corrections: [Correction],
  may_add: Bool,
  show: Show,
  change: Change,
) -> Bool {
  change is :import(needed)
    and can_import(corrections, show.bounds)
    and (every correction in corrections { may_name(show, correction.name, may_add) })
    and identical(needed, corrections.filter(correction => not show.already_has(correction)))
}

spec fn may_name(show: Show, name: Str, may_add: Bool) -> Bool {
  (any shot in show.shots { shot.name == name }) or (may_add and NewName.of(name) is not none)
}

spec fn is_named(show: Show, at: Size, name: Str) -> Bool {
  at < show.shots.size and show.shots[at].name == name
}

// A control that isn't given moves by zero.
spec fn is_delta(delta: Cdl, controls: Controls) -> Bool {
  zero = Rgb { red: 0, green: 0, blue: 0 }
  takes_values(delta, controls, otherwise: Cdl {
    slope: zero,
    offset: zero,
    power: zero,
    saturation: 0,
  })
}

spec fn takes_values(grade: Cdl, controls: Controls, otherwise: Cdl) -> Bool {
  takes_color(grade.slope, controls.slope, otherwise.slope)
    and takes_color(grade.offset, controls.offset, otherwise.offset)
    and takes_color(grade.power, controls.power, otherwise.power)
    and identical(grade.saturation, controls.saturation else otherwise.saturation)
}

spec fn takes_color(color: Rgb, given: Channels?, otherwise: Rgb) -> Bool {
  identical(color, if given is some(channels) { channels.color } else { otherwise })
}
