// Reads a session's input a line at a time, and has the rules for which lines can be run.
import io
import streams { LineReader, LineTooLong }
import system

const byte_order_mark = "\u{feff}"

pub type Input { reader: LineReader }

pub fn Input.new() -> Input { Input { reader: LineReader.new(system.no_limit) } }

// Waits for the next line, or returns false at the end of the input.
pub fn Input.advance(edit self) -> Bool {
  @reader.next(() => io.read_stdin_chunk()) catch LineTooLong(_) { panic("lines have no limit") }
}

pub fn Input.line_number(self) -> Int { @reader.number }

// Keeps the line's ending, which is the only sign that all of it arrived.
pub fn Input.line(self) -> [u8] {
  line = @reader.line_with_ending()
  if @reader.number == 1 { line.strip_prefix(byte_order_mark) else line } else { line }
}

pub type Content = words(List<Str>) | flawed(Flaw)

// Why a line can't be run.
pub table Flaw | message: Str {
  inner_return | "the line has a carriage return in it, but only a newline can end a line"
  no_newline   | "the line has no newline, so it may have been cut short"
  not_utf8     | "the line isn't UTF-8"
}

// Returns none for a blank line or a comment.
pub fn content_of(line: [u8]) -> Content? {
  trimmed = line.trim()

  // Even a comment is refused, since a carriage return may hide a command in it.
  if trimmed.has('\r') { return :flawed(:inner_return) }
  if trimmed.is_empty() or trimmed.starts_with("#") { return none }
  if not line.ends_with("\n") { return :flawed(:no_newline) }
  text = line.utf8() else return :flawed(:not_utf8)
  :words(text.words().list())
}
