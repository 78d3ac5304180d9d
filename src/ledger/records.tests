import grade/bounds { usual }
import grade/cdl { neutral }

fn replays(log: List<Record>) -> Bool {
  var replayed: Show? = none
  for record in log {
    if not replay(edit replayed, bytes.encode(record)) { return false }
  }

  true
}

test "replay refuses a log that this program wouldn't have written" {
  expect replays([:declare(usual), :change(:add("a")), :change(:set(0, neutral))])
  expect not replays([:change(:add("a"))])
  expect not replays([:declare(usual), :declare(usual)])
  expect not replays([:declare(usual), :change(:set(0, neutral))])
}

test "a record that's cut short isn't replayed" (change: Change, size: u8) {
  encoded = bytes.encode(Record.change(change))
  var replayed: Show? = Show.new(usual)
  expect not replay(edit replayed, encoded[..Int(size) % encoded.size])
}
