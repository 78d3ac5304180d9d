// A show's shots and all of their versions, in memory. `Show.apply` is the only way to change one,
// both for a new change and for one that's replayed from the log.
pub module

import grade/bounds { Bounds, Breach, is_within }
import grade/cdl { Cdl }

// A change names a shot by its position in the show.
pub type Change =
  | add(name: Text)
  | set(shot: Size, grade: Cdl)
  | adjust(shot: Size, delta: Cdl)
  | revert(shot: Size, version: Int)

pub type Refusal =
  | name_taken(name: Text)
  | no_such_position
  | no_such_version(shot: Size, version: Int)
  | out_of_bounds(shot: Size, breach: Breach)

// The kind of change that made a version.
pub type Origin = added | set | adjusted | reverted(to: Int)

pub data Version { grade: Cdl, origin: Origin }

// Versions are numbered from 1, so version n is at index n - 1.
pub data Shot { name: Text, versions: List<Version> } where versions.size > 0

pub fn Shot.grade(self) -> Cdl { @versions[@versions.size - 1].grade }

pub fn Shot.grade_at(self, version: Int) -> Cdl? {
  claim (result is not none) == (1 <= version <= @versions.size)
  claim if result is some(grade) { identical(grade, @versions[version - 1].grade) }

  if 1 <= version <= @versions.size { @versions[version - 1].grade } else { none }
}

pub type Show {
  pub readonly bounds: Bounds,
  pub readonly shots: List<Shot> = [],
  positions: Map<Text, Size> = Map(),
}
  // No version of any shot is outside the show's bounds.
  claim every shot in @shots {
    every version in shot.versions { is_within(version.grade, @bounds) }
  }

  // `positions` is an exact index of the shots' names, so no two shots share one.
  claim every name, at in @positions { at < @shots.size and @shots[at].name == name }
  claim every at, shot in @shots { @positions.get(shot.name) == at }

pub fn Show.new(bounds: Bounds) -> Show { Show { bounds } }

// Returns the position of the shot with this name.
pub fn Show.find(self, name: Str) -> Size? {
  claim if result is some(at) { at < @shots.size and @shots[at].name == name }
  claim if result is none {
    every shot in @shots { shot.name != name }
  }

  @positions.get(name)
}

// Returns the reason that `apply` would refuse this change, if there is one.
pub fn Show.refusal(self, change: Change) -> Refusal? {
  claim (result is none) == is_allowed(self, change)

  match change {
    :add(name) => if @positions.has(name) { :name_taken(name) } else { none }
    :set(at, grade) => {
      if at >= @shots.size { return :no_such_position }
      @grade_refusal(at, grade)
    }
    :adjust(at, delta) => {
      shot = @shots.get(at) else return :no_such_position
      @grade_refusal(at, shot.grade().moved(delta))
    }
    :revert(at, version) => {
      shot = @shots.get(at) else return :no_such_position
      if shot.grade_at(version) is none { :no_such_version(at, version) } else { none }
    }
  }
}

fn Show.grade_refusal(self, at: Size, grade: Cdl) -> Refusal? {
  :out_of_bounds(at, try @bounds.breach(grade))
}

// Makes the change, or fails with a Refusal.
pub fn Show.apply(edit self, change: Change) {
  claim succeeds == is_allowed(old self, change)
  claim if fails { identical(self, old self) }
  claim if succeeds { has_effect(old self, change, self) }
  claim keeps_history(old self, self)

  if @refusal(change) is some(reason) { fail reason }

  match change {
    :add(name) => {
      @positions[name] = @shots.size
      @shots.push(Shot { name, versions: [Version { grade: cdl.neutral, origin: :added }] })
    }
    :set(at, grade) => @shots[at].versions.push(Version { grade, origin: :set })
    :adjust(at, delta) => {
      grade = @shots[at].grade().moved(delta)
      @shots[at].versions.push(Version { grade, origin: :adjusted })
    }
    :revert(at, version) => {
      grade = @shots[at].versions[version - 1].grade
      @shots[at].versions.push(Version { grade, origin: :reverted(version) })
    }
  }
}

// The rest of this file says what changes have to do. Only claims use it.

pub spec fn is_allowed(show: Show, change: Change) -> Bool {
  match change {
    :add(name) => every shot in show.shots { shot.name != name }
    :set(at, grade) => at < show.shots.size and is_within(grade, show.bounds)
    :adjust(at, delta) => at < show.shots.size and can_move(show.shots[at], delta, show.bounds)
    :revert(at, version) => at < show.shots.size and 1 <= version <= show.shots[at].versions.size
  }
}

spec fn latest(shot: Shot) -> Cdl { shot.versions[shot.versions.size - 1].grade }

spec fn can_move(shot: Shot, delta: Cdl, bounds: Bounds) -> Bool {
  is_within(latest(shot).moved(delta), bounds)
}

spec fn has_effect(was: Show, change: Change, now: Show) -> Bool {
  match change {
    :add(name) => identical(
      now.shots,
      was.shots + [Shot { name, versions: [Version { grade: cdl.neutral, origin: :added }] }],
    )
    :set(at, grade) =>
      changes_only(was, now, at, at) and gains(was.shots[at], now.shots[at], grade, :set)
    :adjust(at, delta) => changes_only(was, now, at, at)
      and gains(was.shots[at], now.shots[at], latest(was.shots[at]).moved(delta), :adjusted)
    :revert(at, version) => changes_only(was, now, at, at)
      and gains(
        was.shots[at],
        now.shots[at],
        was.shots[at].versions[version - 1].grade,
        :reverted(version),
      )
  }
}

// Every shot that isn't from `first` to `last` is exactly as it was.
spec fn changes_only(was: Show, now: Show, first: Int, last: Int) -> Bool {
  now.shots.size == was.shots.size
    and every at, shot in was.shots { first <= at <= last or identical(now.shots[at], shot) }
}

// The shot has exactly one more version, which is this one.
spec fn gains(was: Shot, now: Shot, grade: Cdl, origin: Origin) -> Bool {
  identical(now.versions, was.versions + [Version { grade, origin }])
}

// Whatever the change, nothing that was recorded is altered or lost.
spec fn keeps_history(was: Show, now: Show) -> Bool {
  identical(now.bounds, was.bounds)
    and now.shots.size >= was.shots.size
    and every at, shot in was.shots {
      now.shots[at].name == shot.name
        and now.shots[at].versions.size >= shot.versions.size
        and every i, version in shot.versions { identical(now.shots[at].versions[i], version) }
    }
}
