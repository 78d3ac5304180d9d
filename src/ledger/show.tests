import grade/cdl { gray, neutral, no_change }

fn three_shots() -> Show {
  var show = Show.new(bounds.usual)
  for name in ["a", "b", "c"] { show.apply(:add(name)) }
  show
}

// Returns the saturation of each version of each shot.
fn saturations(show: Show) -> List<List<F64>> {
  show.shots.map(shot => shot.versions.map(version => version.grade.saturation))
}

fn saturate(amount: F64) -> Cdl { Cdl { ..no_change, saturation: amount } }

test "a shot starts neutral, and its name is its own" {
  var show = three_shots()
  expect show.find("b") == 1 and show.find("d") is none
  expect show.shots[1].grade().bits() == neutral.bits()
  expect show.apply(:add("b")) fails :name_taken("b")
}

test "each change to a shot adds a version" {
  var show = three_shots()
  show.apply(:adjust(1, saturate(0.5)))
  show.apply(:set(1, Cdl { ..neutral, saturation: 3 }))
  show.apply(:adjust(1, saturate(1)))
  expect saturations(show) == [[1.0], [1.0, 1.5, 3.0, 4.0], [1.0]]
}

test "a change that leaves the bounds is refused" {
  var show = three_shots()
  expect show.apply(:adjust(2, saturate(-1.5))) fails :out_of_bounds("c", :saturation)
  expect show.apply(:set(0, Cdl { ..neutral, power: gray(0) })) fails :out_of_bounds("a", :power)
  expect show.apply(:adjust(3, no_change)) fails :no_such_position
  expect saturations(show) == [[1.0], [1.0], [1.0]]
}

test "a slope can't overflow" {
  var show = three_shots()
  huge = Cdl { ..no_change, slope: gray(F64.max_value()) }
  show.apply(:adjust(0, huge))
  expect show.apply(:adjust(0, huge)) fails :out_of_bounds("a", :not_finite)
}

test "a revert adds the old grade as a new version, and can itself be reverted" {
  var show = three_shots()
  show.apply(:adjust(0, saturate(0.1)))
  show.apply(:adjust(0, saturate(0.1)))
  show.apply(:revert(0, 2))
  show.apply(:revert(0, 3))
  expect saturations(show)[0] == [1.0, 1.1, 1.2000000000000002, 1.1, 1.2000000000000002]
  expect show.shots[0].versions[3].origin == :reverted(2)
}

test "a revert needs a version that exists" {
  var show = three_shots()
  version = each(Int.min_value(), -1, 0, 2)
  expect show.apply(:revert(0, version)) fails :no_such_version(0, _)
}

fn ripple_of(first: Size, last: Size, amount: F64) -> Change {
  :ripple(Ripple { first, last, delta: saturate(amount) })
}

test "a ripple moves each shot in its range from its own grade, and no other shot" {
  var show = three_shots()
  show.apply(:adjust(1, saturate(1)))
  show.apply(ripple_of(0, 1, 0.5))
  show.apply(ripple_of(2, 2, -1))
  expect saturations(show) == [[1.0, 1.5], [1.0, 2.0, 2.5], [1.0, 0.0]]
  expect show.touched_by(1) == [Touch { shot: 0, version: 2 }, Touch { shot: 1, version: 3 }]
  expect show.touched_by(2) == [Touch { shot: 2, version: 2 }]
  expect show.touched_by(each(Int.min_value(), 0, 3)) is none
}

test "a ripple that one shot can't take changes none of them" {
  var show = three_shots()
  show.apply(:adjust(2, saturate(3)))
  expect show.apply(ripple_of(0, 2, 0.5)) fails :out_of_bounds("c", :saturation)
  expect show.apply(ripple_of(1, 0, 0.5)) fails :backward_range(1, 0)
  expect show.apply(ripple_of(0, 3, 0.5)) fails :no_such_position
  expect saturations(show) == [[1.0], [1.0], [1.0, 4.0]]
  expect show.ripples.is_empty()
}

test "a shot is inserted at any position, and every shot is still found" {
  var show = three_shots()
  (at, names): (Size, Text) = each((0, "xabc"), (1, "axbc"), (2, "abxc"), (3, "abcx"))
  show.apply(:insert("x", at))
  expect show.shots.map(shot => shot.name).join("") == names
  expect show.shots[at].versions == [Version { grade: neutral, origin: :added }]
  for position, shot in show.shots { expect show.find(shot.name) == position }
}

test "an insert can't move a shot, or leave a gap" {
  var show = three_shots()
  expect show.apply(:insert("c", 0)) fails :name_taken("c")
  expect show.apply(:insert("x", 4)) fails :no_such_position
  expect show.shots.map(shot => show.find(shot.name)) == [0, 1, 2]
}

test "an inserted shot takes part in later ripples, and not in earlier ones" {
  var show = three_shots()
  show.apply(ripple_of(0, 1, 0.5))
  show.apply(:insert("inside", 1))
  show.apply(:insert("ahead", 0))
  show.apply(ripple_of(2, 4, 1))
  expect saturations(show) == [[1.0], [1.0, 1.5], [1.0, 2.0], [1.0, 1.5, 2.5], [1.0, 2.0]]
  expect show.touched_by(1) == [Touch { shot: 1, version: 2 }, Touch { shot: 3, version: 2 }]
  expect show.touched_by(2)?.size == 3
}

fn import_of(saturations: [(Text, F64)]) -> Change {
  :import(saturations.map(((name, saturation)) => Correction {
    name,
    grade: Cdl { ..neutral, saturation },
  }))
}

test "an import adds the shots that are missing, in order, and a version where the bits differ" {
  var show = three_shots()
  show.apply(:adjust(0, saturate(1)))
  show.apply(import_of([("z", 0.0), ("c", 3.0), ("d", 1.0), ("b", 1.0)]))
  expect show.shots.map(shot => shot.name) == ["a", "b", "c", "z", "d"]
  expect saturations(show) == [[1.0, 2.0], [1.0], [1.0, 3.0], [1.0, 0.0], [1.0]]
  expect show.shots[3].versions.map(version => version.origin) == [:added, :imported]

  show.apply(import_of([("z", -0.0), ("c", 3.0), ("a", 1.0)]))
  expect show.shots.map(shot => shot.versions.size) == [3, 1, 2, 3, 1]
}

test "an import that one shot can't take adds and changes none of them" {
  var show = three_shots()
  expect show.apply(import_of([
    ("a", 2.0),
    ("d", 2.0),
    ("e", 4.5),
    ("b", 5.0),
  ])) fails :out_of_bounds("e", :saturation)
  expect show.apply(import_of([("d", 2.0), ("a", 2.0), ("d", 2.0)])) fails :named_twice("d")
  expect saturations(show) == [[1.0], [1.0], [1.0]]
}
