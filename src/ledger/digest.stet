// A checksum for telling whether two copies of a show have the same grades.
pub module

import codec
import sha256 { Sha256 }
import ./show { Show }

// Returns the SHA-256, in hex, of each shot's name and the bits of each of its versions. It doesn't
// depend on the log's format, so copies can be compared across releases.
pub fn of(show: Show) -> Text {
  var hash = Sha256.new()
  for shot in show.shots {
    hash.add(u64(shot.name.size).be_bytes())
    hash.add(shot.name)
    hash.add(u64(shot.versions.size).be_bytes())
    for version in shot.versions {
      for value in version.grade.values() { hash.add(value.bits().be_bytes()) }
    }
  }

  codec.hex(hash.digest())
}

// It goes by the shots alone, and not by the changes that put them in their order.
pub proof fn ignores_how_shots_were_added(a: Show, b: Show) {
  claim if identical(a.shots, b.shots) { of(a) == of(b) }
}
