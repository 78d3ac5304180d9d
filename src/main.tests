// What the everyday commands print, and why they're refused. Like the other tests in this folder,
// these run the real main on a simulated machine.
import server/scenarios { CommandResult, run_command }
import ./helpers { expect_refusal, output, with_show }

test "a shot is set, adjusted, rippled and reverted" with scenarios {
  with_show(() => {
    expect output("set a --slope 1.5,1,0.5 --offset -0")
      == "a v2 slope 1.5,1,0.5 offset -0,-0,-0 power 1,1,1 saturation 1\n"
    expect output("adjust a --power 0.25,0,-0.5 --saturation -0.1")
      == "a v3 slope 1.5,1,0.5 offset -0,-0,-0 power 1.25,1,0.5 saturation 0.9\n"
    expect output("set a --offset 0.1")
      == "a v4 slope 1.5,1,0.5 offset 0.1,0.1,0.1 power 1.25,1,0.5 saturation 0.9\n"
    expect output("ripple a b --offset 0.2,0,0") == "ripple 1 touched 2 shots\n"
    expect output("revert a 2") == "a v6 slope 1.5,1,0.5 offset -0,-0,-0 power 1,1,1 saturation 1\n"
    expect output("show a 5")
      == "a v5 slope 1.5,1,0.5 offset 0.30000000000000004,0.1,0.1 power 1.25,1,0.5 saturation 0.9\n"
    expect output("show b") == "b v2 slope 1,1,1 offset 0.2,0,0 power 1,1,1 saturation 1\n"
    expect output("show c") == "c v1 slope 1,1,1 offset 0,0,0 power 1,1,1 saturation 1\n"
    expect output("show b --bits").contains("offset 3fc999999999999a,0000000000000000,")
  })
}

test "the history can be listed, compared and traced to its ripples" with scenarios {
  with_show(() => {
    for command in [
      "set b --slope 2",
      "ripple b c --saturation 0.5",
      "revert b 1",
      "adjust b --offset 0,0.125,0",
      "add d",
    ] {
      _ = output(command)
    }

    expect output("list") == """
      a v1 slope 1,1,1 offset 0,0,0 power 1,1,1 saturation 1
      b v5 slope 1,1,1 offset 0,0.125,0 power 1,1,1 saturation 1
      c v2 slope 1,1,1 offset 0,0,0 power 1,1,1 saturation 1.5
      d v1 slope 1,1,1 offset 0,0,0 power 1,1,1 saturation 1

      """
    expect output("history b") == """
      v1 slope 1,1,1 offset 0,0,0 power 1,1,1 saturation 1 (added)
      v2 slope 2,2,2 offset 0,0,0 power 1,1,1 saturation 1 (set)
      v3 slope 2,2,2 offset 0,0,0 power 1,1,1 saturation 1.5 (ripple 1)
      v4 slope 1,1,1 offset 0,0,0 power 1,1,1 saturation 1 (reverted to v1)
      v5 slope 1,1,1 offset 0,0.125,0 power 1,1,1 saturation 1 (adjusted)

      """
    expect output("touched 1") == """
      ripple 1 added slope 0,0,0 offset 0,0,0 power 0,0,0 saturation 0.5
      b v2 -> v3
      c v1 -> v2

      """
    expect output("compare b 3 5") == """
      b             v3   v5
      slope red     2    1      *
      slope green   2    1      *
      slope blue    2    1      *
      offset red    0    0
      offset green  0    0.125  *
      offset blue   0    0
      power red     1    1
      power green   1    1
      power blue    1    1
      saturation    1.5  1      *

      """
  })
}

test "each ripple is reported with its own change" with scenarios {
  with_show(() => {
    _ = output("ripple a b --slope 0.5")
    expect output("ripple b b --power 0,0.25,0") == "ripple 2 touched 1 shot\n"
    expect output("touched 2").lines()
      == ["ripple 2 added slope 0,0,0 offset 0,0,0 power 0,0.25,0 saturation 0", "b v2 -> v3"]
  })
}

test "a comparison stars a difference in the last bit, or in the sign of a zero" with scenarios {
  with_show(() => {
    _ = output("set a --offset 0,-0,0 --saturation 1.0000000000000002")
    starred = output("compare a 1 2").lines().filter(line => line.ends_with("*")).join("\n")
    expect starred == """
      offset green  0   -0                  *
      saturation    1   1.0000000000000002  *
      """
  })
}

test "the digest notices the last bit of an old version" with scenarios {
  scenarios.run(main, autostart: false, () => {
    digests = [("one", "1.1"), ("two", "1.1"), ("three", "1.1000000000000003")].map(
      ((show, slope)) => {
        for command in ["init", "add a", "set a --slope 1,1,{slope}", "revert a 1"] {
          expect run_command("{show} {command}").exit_code == 0
        }

        run_command("{show} digest").stdout
      }
    )

    expect digests[0] == digests[1] and digests[0] != digests[2]
  })
}

test "a refusal says why" with scenarios {
  with_show(() => {
    expect_refusal("init", "the show already exists")
    expect_refusal("add a", "there's already a shot named a")
    expect_refusal("show z", "there's no shot named z")
    expect_refusal("show a 0", "a has no version 0, and its latest is 1")
    expect_refusal("revert a 2", "a has no version 2, and its latest is 1")
    expect_refusal("compare a 1 2", "a has no version 2, and its latest is 1")
    expect_refusal("compare a 0 1", "a has no version 0, and its latest is 1")
    expect_refusal("touched 1", "there's no ripple 1")
    expect_refusal("ripple c a --slope 1", "c comes after a")
    expect_refusal(
      "set b --power 1,1,0",
      "b would have a power outside 0.1 to 4, so nothing was changed",
    )
    _ = output("set c --offset 1e308")
    expect_refusal(
      "ripple a c --offset 1e308",
      "c would have a value that's too large to store, so nothing was changed",
    )
    expect run_command("other add a") == CommandResult {
      exit_code: 1,
      stderr: "grades: there's no show there. Start one with init\n",
    }
  })
}

test "a malformed command exits with 2" with scenarios {
  with_show(() => {
    for command in [
      "adjust a",
      "set a --slope 1,2",
      "set a --slope nan",
      "set a --offset 1e999",
      "set a --saturation nan",
      "set a --slope 1 --slope 2",
      "init --power 2,3",
      "init --power 0,0.5",
      "init --power 1",
      "init --saturation 0,2,3",
      "add ''",
      "add 'a b'",
      "add -- -a",
      "add a\u{7}b",
      "polish a",
    ] {
      expect run_command("film {command}").exit_code == 2
    }
  })
}
