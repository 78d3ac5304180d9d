import grade/bounds

// An earlier release took such names, and a show's own export has to import.
test "add's rules for names don't apply to a shot that the show already has" {
  var show = Show.new(bounds.usual)
  corrections = [Correction { name: "d\u{200b}", grade: cdl.neutral }]
  expect needed_corrections(show, corrections, may_add: true) fails Refused { .. }

  show.apply(:add("d\u{200b}"))
  expect needed_corrections(show, corrections, may_add: each(false, true)).is_empty()
}

test "a shot can be added beside one whose name add wouldn't take" {
  other: Text = each("d\u{200b}", "-d")
  var show = Show.new(bounds.usual)
  show.apply(:add(other))
  expect step_for(show, commands.parse(["add", "e", "--after={other}"])) == :record(:insert("e", 1))
}
