import ./commands

test "add and import give the rule for a name in the same words" {
  expect commands.parse(["add", "--", "-d"]) fails e and "{e}" == "SHOT: has to be {rule}"
}
