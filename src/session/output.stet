// All of standard output goes through here.
import io
import ./failures { OutputLost }

pub fn print(text: Str) {
  io.write_stdout(text) catch reason { fail OutputLost { reason } }
}
