// A show's shots and all of their versions, in memory. `Show.apply` is the only way to change one,
// both for a new change and for one that's replayed from the log.
pub module
must not panic

import grade/bounds { Bounds, Breach, is_within }
import grade/cdl { Cdl }

// A change names a shot by its position in the show at the time, unless it may add that shot.
pub type Change =
  | add(name: Text)
  | set(shot: Size, grade: Cdl)
  | adjust(shot: Size, delta: Cdl)
  | revert(shot: Size, version: Int)
  | ripple(Ripple)
  | import(List<Correction>)
  | insert(name: Text, at: Size)  // The shots from `at` on each move one position later.

// A whole grade for the shot with this name. An import adds the shot if the show lacks it.
pub data Correction { name: Text, grade: Cdl }

// One relative change for the shots from `first` to `last`, both included.
pub data Ripple { first: Size, last: Size, delta: Cdl }

// A ripple that's been made. It has the names of its ends, since an insert changes positions.
pub data PastRipple { first: Text, last: Text, delta: Cdl }

pub type Refusal =
  | name_taken(name: Text)
  | named_twice(name: Text)
  | no_such_position
  | backward_range(first: Size, last: Size)
  | no_such_version(shot: Size, version: Int)
  | out_of_bounds(name: Text, breach: Breach)

// The kind of change that made a version.
pub type Origin = added | set | adjusted | reverted(to: Int) | rippled(number: Int) | imported

pub data Version { grade: Cdl, origin: Origin }

// Versions are numbered from 1, so version n is at index n - 1.
pub data Shot { name: Text, versions: List<Version> } where versions.size > 0

pub fn Shot.grade(self) -> Cdl { @versions[@versions.size - 1].grade }

pub fn Shot.grade_at(self, version: Int) -> Cdl? {
  claim (result is not none) == (1 <= version <= @versions.size)
  claim if result is some(grade) { identical(grade, @versions[version - 1].grade) }

  if 1 <= version <= @versions.size { @versions[version - 1].grade } else { none }
}

pub type Show {
  pub readonly bounds: Bounds,
  pub readonly shots: List<Shot> = [],          // in the order of the cut
  pub readonly ripples: List<PastRipple> = [],  // They're numbered from 1, like versions.
  positions: Map<Text, Size> = Map(),
}
  // No version of any shot is outside the show's bounds.
  claim every shot in @shots {
    every version in shot.versions { is_within(version.grade, @bounds) }
  }

  // `positions` is an exact index of the shots' names, so no two shots share one.
  claim every name, at in @positions { at < @shots.size and @shots[at].name == name }
  claim every at, shot in @shots { @positions.get(shot.name) == at }

  // The shots whose history has a ripple are all between its two ends.
  claim every ripple in @ripples { @positions.has(ripple.first) and @positions.has(ripple.last) }
  claim every at, shot in @shots {
    every version in shot.versions {
      if version.origin is :rippled(number) {
        1 <= number <= @ripples.size
          and @positions[@ripples[number - 1].first] <= at <= @positions[@ripples[number - 1].last]
      }
    }
  }

pub fn Show.new(bounds: Bounds) -> Show { Show { bounds } }

// Returns the position of the shot with this name.
pub fn Show.find(self, name: Str) -> Size? {
  claim if result is some(at) { at < @shots.size and @shots[at].name == name }
  claim if result is none {
    every shot in @shots { shot.name != name }
  }

  @positions.get(name)
}

// Returns true if importing this would neither add a shot nor give it a version.
pub fn Show.already_has(self, correction: Correction) -> Bool {
  claim result == any shot in @shots {
    shot.name == correction.name and identical(latest(shot), correction.grade)
  }

  @find(correction.name) is some(at) and @shots[at].grade().has_same_bits(correction.grade)
}

// A shot that a ripple touched, and the version that it gave that shot.
pub data Touch { shot: Size, version: Int }

// Returns the shots that a ripple touched, in order, or none if no ripple has this number.
pub fn Show.touched_by(self, number: Int) -> List<Touch>? {
  claim (result is not none) == (1 <= number <= @ripples.size)
  claim if result is some(touches) {
    (every at, shot in @shots {
      if was_rippled(shot, number) {
        any touch in touches { touch.shot == at }
      }
    })
      and every i, touch in touches {
        touch.shot < @shots.size
          and (every j in 0..i { touches[j].shot < touch.shot })
          and 1 <= touch.version <= @shots[touch.shot].versions.size
          and @shots[touch.shot].versions[touch.version - 1].origin == :rippled(number)
      }
  }

  if not (1 <= number <= @ripples.size) { return none }
  ripple = @ripples[number - 1]
  var touches = List<Touch>()
  for at in @positions[ripple.first]..@positions[ripple.last] + 1 {
    index = @shots[at].versions.find_where(version => version.origin == :rippled(number))
      else continue  // This shot was inserted after the ripple.
    touches.push(Touch { shot: at, version: index + 1 })
  }

  touches
}

// Returns the reason that `apply` would refuse this change, if there is one.
pub fn Show.refusal(self, change: Change) -> Refusal? {
  claim (result is none) == is_allowed(self, change)

  match change {
    :add(name) => @name_refusal(name)
    :insert(name, at) => if at > @shots.size { :no_such_position } else { @name_refusal(name) }
    :set(at, grade) => {
      shot = @shots.get(at) else return :no_such_position
      @grade_refusal(shot.name, grade)
    }
    :adjust(at, delta) => {
      shot = @shots.get(at) else return :no_such_position
      @grade_refusal(shot.name, shot.grade().moved(delta))
    }
    :revert(at, version) => {
      shot = @shots.get(at) else return :no_such_position
      if shot.grade_at(version) is none { :no_such_version(at, version) } else { none }
    }
    :ripple(ripple) => @ripple_refusal(ripple)
    :import(corrections) => @import_refusal(corrections)
  }
}

fn Show.name_refusal(self, name: Str) -> Refusal? {
  if @positions.has(name) { :name_taken(name) } else { none }
}

fn Show.ripple_refusal(self, ripple: Ripple) -> Refusal? {
  Ripple { first, last, delta } = ripple
  if max(first, last) >= @shots.size { return :no_such_position }
  if first > last { return :backward_range(first, last) }

  for at in first..last + 1 {
    shot = @shots[at]
    if @grade_refusal(shot.name, shot.grade().moved(delta)) is some(reason) { return reason }
  }

  none
}

fn Show.import_refusal(self, corrections: [Correction]) -> Refusal? {
  claim (result is none) == can_import(corrections, @bounds)

  var named = Set<Text>()
  for done, Correction { name, grade } in corrections {
    invariant every other: Text {
      named.has(other) == any i in 0..done { corrections[i].name == other }
    }

    if named.has(name) { return :named_twice(name) }
    if @grade_refusal(name, grade) is some(reason) { return reason }
    named.add(name)
  }

  none
}

fn Show.grade_refusal(self, name: Str, grade: Cdl) -> Refusal? {
  breach = try @bounds.breach(grade)
  :out_of_bounds(name, breach)
}

// Makes the change, or fails with a Refusal.
pub fn Show.apply(edit self, change: Change) {
  claim succeeds == is_allowed(old self, change)
  claim if fails { identical(self, old self) }
  claim if succeeds { has_effect(old self, change, self) }
  claim keeps_history(old self, self)

  // The list of ripples has each one that was made, and nothing else.
  claim identical(
    @ripples,
    if succeeds and change is :ripple(Ripple { first, last, delta }) {
      old @ripples + [PastRipple { first: @shots[first].name, last: @shots[last].name, delta }]
    } else {
      old @ripples
    },
  )

  // A ripple is in the history of just the shots in its range, and no later change alters which.
  claim if succeeds and change is :ripple(Ripple { first, last, .. }) {
    every at, shot in @shots { was_rippled(shot, @ripples.size) == (first <= at <= last) }
  }

  claim every number in 1..old @ripples.size + 1 {
    every shot in @shots {
      was_rippled(shot, number)
        == ((old self).find(shot.name) is some(at) and was_rippled((old @shots)[at], number))
    }
  }

  if @refusal(change) is some(reason) { fail reason }

  match change {
    :add(name) => @insert(name, @shots.size)
    :insert(name, at) => @insert(name, at)
    :set(at, grade) => @shots[at].versions.push(Version { grade, origin: :set })
    :adjust(at, delta) => {
      grade = @shots[at].grade().moved(delta)
      @shots[at].versions.push(Version { grade, origin: :adjusted })
    }
    :revert(at, version) => {
      grade = @shots[at].versions[version - 1].grade
      @shots[at].versions.push(Version { grade, origin: :reverted(version) })
    }
    :ripple(Ripple { first, last, delta }) => {
      @ripples.push(PastRipple { first: @shots[first].name, last: @shots[last].name, delta })
      for at in first..last + 1 {
        grade = @shots[at].grade().moved(delta)
        @shots[at].versions.push(Version { grade, origin: :rippled(@ripples.size) })
      }
    }
    :import(corrections) => @import_all(corrections)
  }
}

fn Show.import_all(edit self, corrections: [Correction]) {
  proved require can_import(corrections, @bounds)
  claim has_imported(old self, corrections, self)
  claim keeps_history(old self, self) and identical(@ripples, old @ripples)

  for done, correction in corrections {
    invariant has_imported(old self, corrections[..done], self)
    invariant keeps_history(old self, self) and identical(@ripples, old @ripples)

    @import_one(correction)
  }
}

fn Show.insert(edit self, name: Str, at: Size) {
  proved require not @positions.has(name) and at <= @shots.size

  // Adding at the end moves nothing, and mustn't take longer as the show grows.
  if at < @shots.size {
    for _, edit position in @positions {
      if position >= at { position += 1 }
    }
  }

  @positions[name] = at
  @shots.insert(at, Shot { name, versions: [Version { grade: cdl.neutral, origin: :added }] })
}

fn Show.import_one(edit self, correction: Correction) {
  proved require is_within(correction.grade, @bounds)
  claim has_taken(old self, correction, self)
  claim keeps_history(old self, self) and identical(@ripples, old @ripples)
  claim @shots.size
    == old @shots.size + if (old self).find(correction.name) is none { 1 } else { 0 }
  claim every at, shot in @shots {
    shot.name == correction.name or (at < old @shots.size and identical(shot, (old @shots)[at]))
  }

  Correction { name, grade } = correction
  at = @find(name) else @shots.size
  if at == @shots.size { @insert(name, at) }
  if not @shots[at].grade().has_same_bits(grade) {
    @shots[at].versions.push(Version { grade, origin: :imported })
  }
}

// The rest of this file says what changes have to do. Only claims use it.

pub spec fn is_allowed(show: Show, change: Change) -> Bool {
  match change {
    :add(name) => every shot in show.shots { shot.name != name }
    :insert(name, at) => at <= show.shots.size and every shot in show.shots { shot.name != name }
    :set(at, grade) => at < show.shots.size and is_within(grade, show.bounds)
    :adjust(at, delta) => at < show.shots.size and can_move(show.shots[at], delta, show.bounds)
    :revert(at, version) => at < show.shots.size and 1 <= version <= show.shots[at].versions.size
    :ripple(Ripple { first, last, delta }) => first <= last < show.shots.size
      and every at in first..last + 1 { can_move(show.shots[at], delta, show.bounds) }
    :import(corrections) => can_import(corrections, show.bounds)
  }
}

pub spec fn can_import(corrections: [Correction], bounds: Bounds) -> Bool {
  every i, correction in corrections {
    is_within(correction.grade, bounds)
      and every j in 0..i { corrections[j].name != correction.name }
  }
}

pub spec fn latest(shot: Shot) -> Cdl { shot.versions[shot.versions.size - 1].grade }

spec fn was_rippled(shot: Shot, number: Int) -> Bool {
  any version in shot.versions { version.origin is :rippled(made_by) and made_by == number }
}

spec fn can_move(shot: Shot, delta: Cdl, bounds: Bounds) -> Bool {
  is_within(latest(shot).moved(delta), bounds)
}

pub spec fn has_effect(was: Show, change: Change, now: Show) -> Bool {
  match change {
    :add(name) => identical(now.shots, was.shots + [new_shot(name)])
    :insert(name, at) => identical(now.shots, was.shots[..at] + [new_shot(name)] + was.shots[at..])
    :set(at, grade) =>
      changes_only(was, now, at, at) and gains(was.shots[at], now.shots[at], grade, :set)
    :adjust(at, delta) => changes_only(was, now, at, at)
      and gains(was.shots[at], now.shots[at], latest(was.shots[at]).moved(delta), :adjusted)
    :revert(at, version) => changes_only(was, now, at, at)
      and gains(
        was.shots[at],
        now.shots[at],
        was.shots[at].versions[version - 1].grade,
        :reverted(version),
      )
    :ripple(Ripple { first, last, delta }) => changes_only(was, now, first, last)
      and every at in first..last + 1 {
        gains(
          was.shots[at],
          now.shots[at],
          latest(was.shots[at]).moved(delta),
          :rippled(now.ripples.size),
        )
      }
    :import(corrections) => has_imported(was, corrections, now)
  }
}

// No shot moves. Each that's named takes its grade, and any other is one that was there, as it was.
spec fn has_imported(was: Show, corrections: [Correction], now: Show) -> Bool {
  now.shots.size >= was.shots.size
    and (every at, shot in was.shots { now.shots[at].name == shot.name })
    and (every correction in corrections { has_taken(was, correction, now) })
    and every at, shot in now.shots {
      (any correction in corrections { correction.name == shot.name })
        or (at < was.shots.size and identical(shot, was.shots[at]))
    }
}

spec fn has_taken(was: Show, correction: Correction, now: Show) -> Bool {
  at = now.find(correction.name) else return false
  before = if at < was.shots.size { was.shots[at] } else { new_shot(correction.name) }
  takes(before, now.shots[at], correction.grade)
}

spec fn new_shot(name: Text) -> Shot {
  Shot { name, versions: [Version { grade: cdl.neutral, origin: :added }] }
}

// The shot gains the grade as a version, unless it already had those bits.
spec fn takes(was: Shot, now: Shot, grade: Cdl) -> Bool {
  if identical(latest(was), grade) {
    identical(now, was)
  } else {
    gains(was, now, grade, :imported)
  }
}

// Every shot that isn't from `first` to `last` is exactly as it was.
spec fn changes_only(was: Show, now: Show, first: Int, last: Int) -> Bool {
  now.shots.size == was.shots.size
    and every at, shot in was.shots { first <= at <= last or identical(now.shots[at], shot) }
}

// The shot has exactly one more version, which is this one.
spec fn gains(was: Shot, now: Shot, grade: Cdl, origin: Origin) -> Bool {
  identical(now.versions, was.versions + [Version { grade, origin }])
}

// Whatever the change, nothing that was recorded is altered or lost, and the shots that were there
// keep their order.
pub spec fn keeps_history(was: Show, now: Show) -> Bool {
  identical(now.bounds, was.bounds)
    and now.shots.size >= was.shots.size
    and every i, shot in was.shots {
      now.find(shot.name) is some(at)
        and (every earlier in was.shots[..i] {
          now.find(earlier.name) is some(other) and other < at
        })
        and now.shots[at].versions.size >= shot.versions.size
        and every v, version in shot.versions { identical(now.shots[at].versions[v], version) }
    }
}
