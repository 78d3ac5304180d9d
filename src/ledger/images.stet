// Copies of a show's log, which can be opened without putting the show at risk.
import io
import ./layout { log_files }

// The contents of each of `log_files`.
pub type Image = List<List<u8>>

// A file that's `lost` isn't read, and counts as empty.
pub fn read(folder: Path, lost: Str? = none) -> Image {
  log_files.map(name => if lost == name { List<u8>() } else { io.read("{folder}/{name}") })
}

// Gives `f` a scratch folder that holds the image, and removes it afterward.
pub fn with_copy<T: Owned, E>(image: Image, f: fn(Path) -> T fails E) -> T {
  io.with_temp_folder(scratch => {
    for i, name in log_files { io.save("{scratch}/{name}", image[i], durable: false) }
    f(scratch)
  })
}
