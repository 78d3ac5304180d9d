// The bounds that a show declares for power and saturation.
import server/scenarios
import ./helpers { expect_refusal, output }
import ./main

test "a show keeps the bounds that it declared" with scenarios {
  scenarios.run(main.main, autostart: false, () => {
    _ = output("init --power 0.5,8 --saturation 1,2")
    _ = output("add a")
    _ = output("set a --power 0.5,8,8 --saturation 2")
    expect_refusal(
      "set a --power 0.4",
      "a would have a power outside 0.5 to 8, so nothing was changed",
    )
    expect_refusal(
      "set a --saturation 0",
      "a would have a saturation outside 1 to 2, so nothing was changed",
    )
  })
}

test "bounds can hold a value at 1" with scenarios {
  scenarios.run(main.main, autostart: false, () => {
    _ = output("init --power 1,1")
    expect output("add a") == "a v1 slope 1,1,1 offset 0,0,0 power 1,1,1 saturation 1\n"
    expect output("add b") == "b v1 slope 1,1,1 offset 0,0,0 power 1,1,1 saturation 1\n"
    expect_refusal(
      "adjust b --power 0,0,1e-15",
      "b would have a power outside 1 to 1, so nothing was changed",
    )
  })
}

test "a bound that isn't declared is the usual one" with scenarios {
  (options, power, saturation) = each(
    ("", "0.1 to 4", "0 to 4"),
    ("--power 0.5,2", "0.5 to 2", "0 to 4"),
    ("--saturation 0.5,2", "0.1 to 4", "0.5 to 2"),
  )

  scenarios.run(main.main, autostart: false, () => {
    _ = output("init {options}")
    _ = output("add a")
    for (name, limits) in [("power", power), ("saturation", saturation)] {
      expect_refusal(
        "set a --{name} 9",
        "a would have a {name} outside {limits}, so nothing was changed",
      )
    }
  })
}
