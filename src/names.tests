// Which names a shot can have.
import ledger/store
import server/scenarios { main_host, run_command, write_file }
import ./helpers { output, reel_of, run_session, with_show }

// A shot can't be renamed or removed, and each of these would be listed as d, or as nothing.
test "a name with an invisible character is refused" with scenarios {
  name = each(
    "d\u{200b}",  // a zero-width space
    "\u{feff}d",  // a byte-order mark, as where two scripts have been joined
    "d\u{200d}",  // a joiner, with nothing to join
    "d\u{ad}",    // a soft hyphen
    "d\u{fe0f}",  // a variation selector
    "d\u{fff9}",  // an annotation's anchor
    "\u{3164}",   // a Hangul filler, which Unicode counts as a letter
  )

  with_show(() => {
    expect run_command("film add {name}").exit_code == 2
    expect run_session("add {name}\n").exit_code == 1
    expect output("list").lines().size == 3
  })
}

test "a name can be in any script, with its accents and punctuation" with scenarios {
  name = each(
    "sc12/A-010_v2.1",
    "café",
    "cafe\u{301}",
    "第3話",
    "दृश्य",
    "🎬",
    "\u{646}\u{645}\u{627}\u{200c}\u{647}\u{627}",  // Persian spells this with a non-joiner
  )

  with_show(() => { expect output("add {name}").starts_with("{name} v1 ") })
}

test "a name that XML forbids can't be added, in any way" with scenarios {
  name = each("d\u{ffff}", "\u{fffe}d")
  with_show(() => {
    before = output("export")
    expect run_command("film add {name}").exit_code == 2

    write_file("in.ccc", reel_of([("a", "2")]))
    input = "add {name} --after a\nimport in.ccc --add --as {name}\nexport\n"
    result = run_session(input)
    expect result.exit_code == 1 and result.stdout == before
    expect result.stderr.lines().count(line => line.contains("one printable word")) == 2
  })
}

// An earlier release took such a name.
test "a show that has a name that XML forbids opens, and that shot can be graded" with scenarios {
  name = "d\u{ffff}"
  with_show(() => {
    main_host().run_function(() => {
      var ledger = store.open("film") catch _ { panic("the show didn't open") }
      ledger.record(:add(name)) catch _ { panic("the name wasn't logged") }
    })

    write_file("in.ccc", reel_of([("a", "2")]))
    for command in [
      "set {name} --slope 2",
      "adjust {name} --slope 1",
      "ripple a {name} --slope 1",
      "revert {name} 2",
      "import in.ccc --add --as {name}",
      "add e --after {name}",
    ] {
      _ = output(command)
    }

    expect output("show {name}").starts_with("{name} v6 ")
    expect run_command("film export").stderr.contains("has a name that XML forbids")
  })
}
