// Simulated crashes. Each one puts what a crash would leave on the disk into a scratch folder, and
// opens that as a restart would, so a drill never puts the show itself at risk.
pub module

import system
import ./digest
import ./images { Image }
import ./show { Change }
import ./store { Ledger }

// The digest of the show that a restart would have, and how it compares with the one in memory.
pub data Recovery { digest: Text, outcome: Outcome }

pub type Outcome = without_change | with_change | different

// Simulates a kill between two changes.
pub fn crash(ledger: Ledger) -> Recovery {
  recover(images.read(ledger.path()), before: digest.of(ledger.show), after: none)
}

pub data Interruption { halfway: Recovery, written: Recovery }

// Simulates two power cuts during a change: with half of it on the disk, and with all of it there
// but not yet confirmed. Only a copy of the show takes the change.
pub fn crash_during(ledger: Ledger, change: Change) -> Interruption {
  before = digest.of(ledger.show)
  images.with_copy(images.read(ledger.path()), scratch => {
    var rehearsal = store.open(scratch)
    unwritten = images.read(scratch)
    rehearsal.record(change)
    written = images.read(scratch)
    after = digest.of(rehearsal.show)
    torn = List.filled_by(written.size, i => tear(unwritten[i], written[i]))
    Interruption { halfway: recover(torn, before, after), written: recover(written, before, after) }
  })
}

fn recover(image: Image, before: Text, after: Text?) -> Recovery {
  found = images.with_copy(image, scratch => {
    with Log = Silence {} { digest.of(store.open(scratch).show) }
  })

  outcome: Outcome = if found == before {
    :without_change
  } else if found == after {
    :with_change
  } else {
    :different
  }

  Recovery { digest: found, outcome }
}

// The log reports a torn record as it removes it, which would look like harm to the real show.
type Silence {}

Silence is Log {
  fn line(self, _line: LogLine) {}
  fn record(self, _record: system.LogRecord) {}
  fn is_enabled(self, _level: system.LogLevel) -> Bool { false }
}

// Returns a file that has only the first half of a write. The log fills the space that it reserves
// with zeros, so those don't count as part of the write.
fn tear(before: [u8], after: [u8]) -> List<u8> {
  var first: Int? = none, last = 0
  for at, byte in after {
    if byte != (before.get(at) else 0) {
      first = first else at
      last = at
    }
  }

  start = first else return copy after
  middle = (start + last + 1) / 2
  concat([after[..middle], before[min(middle, before.size)..]])
}
