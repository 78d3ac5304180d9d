// Reads XML 1.0 a piece at a time, and fails with a scan.ParseError unless it's well-formed and has
// no DOCTYPE. It passes over comments and processing instructions, and knows nothing of namespaces.
import scan
import ./xml_chars

// An element's text may come in several pieces, and an empty tag both opens and closes.
pub type Event = open | close | text

pub type Reader {
  pub readonly local_name: Str = "",  // the latest start tag's name, without any prefix
  pub readonly attributes: Map<Text, Text> = Map(),  // that tag's, by their whole names
  pub readonly text: Text = "",  // the latest piece of text
  scanner: scan.Scanner,
  start: Size = 0,  // where the latest piece began
  open_names: List<Str> = [],
  is_in_empty_tag: Bool = false,
  has_root: Bool = false,
}

const spaces = ascii_set(" \t\r\n")

pub fn Reader.new(source: Str) -> Reader {
  Reader { scanner: scan.new(source.trim_prefix("\u{feff}")) }
}

// Returns the number of elements that are open.
pub fn Reader.depth(self) -> Size { @open_names.size }

// Returns the line on which the latest piece began.
pub fn Reader.line(self) -> Int { scan.position(@scanner.text, @start).line }

// Returns none once the whole document has been read.
pub fn Reader.next(edit self) -> Event? {
  if @is_in_empty_tag {
    @is_in_empty_tag = false
    _ = @open_names.pop()
    return :close
  }

  while not @scanner.is_at_end() {
    @start = @scanner.offset()
    event = @read_piece()
    if not xml_chars.can_hold(@scanner.text_since(@start)) {
      fail @scanner.error_at(@start, "a character that XML doesn't allow")
    }

    if event is not none { return event }
  }

  if not @has_root or @depth() > 0 { fail @malformed() }
  none
}

// Returns none for a piece that's passed over.
fn Reader.read_piece(edit self) -> Event? {
  if @scanner.eat("<!--") {
    _ = @scanner.eat_until_text("--")
    @demand("-->")
    return none
  }

  if @scanner.eat("<?") {
    @read_instruction()
    return none
  }

  if @scanner.eat("<!DOCTYPE") { fail @scanner.error("a DOCTYPE where none is allowed") }
  if @depth() == 0 {
    if @eat_spaces() { return none }
    if @has_root or @scanner.peek_byte() != '<' {
      fail @scanner.error("more than one root element, or text outside the root element")
    }
  } else if @scanner.eat("</") {
    name = @read_name()
    _ = @eat_spaces()
    @demand(">")
    if @open_names.pop() != name { fail @scanner.error("the end tag {name} doesn't match") }
    return :close
  } else if @scanner.eat("<![CDATA[") {
    @text = @scanner.eat_until_text("]]>")
    @demand("]]>")
    return :text
  } else if @scanner.peek_byte() != '<' {
    raw = @scanner.eat_until('<')
    if raw.contains("]]>") { fail @malformed() }
    @text = @unescaped(raw)
    return :text
  }

  @read_start_tag()
  :open
}

fn Reader.read_start_tag(edit self) {
  @demand("<")
  name = @read_name()
  @attributes = Map()
  while @read_attribute() is some((key, raw)) {
    if @attributes.has(key) { fail @scanner.error("the attribute {key} is given twice") }
    spaced = raw.replace("\r\n", " ").replace("\r", " ").replace("\n", " ").replace("\t", " ")
    @attributes[key] = @unescaped(spaced)
  }

  @is_in_empty_tag = @scanner.eat("/")
  @demand(">")
  @local_name = name.cut(':').1 else name
  @open_names.push(name)
  @has_root = true
}

// Returns a name and its value as it's written, or none if the tag has no more.
fn Reader.read_attribute(edit self) -> (Str, Str)? {
  if not @eat_spaces() or not (@scanner.peek() is some(c) and can_start_name(c)) { return none }
  name = @read_name()
  _ = @eat_spaces()
  @demand("=")
  _ = @eat_spaces()
  quote = if @scanner.peek_byte() == '\'' { "'" } else { "\"" }
  @demand(quote)
  raw = @scanner.eat_until_text(quote)
  @demand(quote)
  if raw.contains("<") { fail @malformed() }
  (name, raw)
}

fn Reader.read_instruction(edit self) {
  target = @read_name()
  if target == "xml" and @start == 0 {
    @read_declaration()
  } else if target.equals_no_case_ascii("xml") {
    fail @scanner.error("an XML declaration that isn't at the very start")
  } else if @eat_spaces() {
    _ = @scanner.eat_until_text("?>")
  }

  @demand("?>")
}

// The source has already been decoded, so it doesn't matter which encoding this names.
fn Reader.read_declaration(edit self) {
  var names = List<Text>()
  while @read_attribute() is some((name, value)) {
    is_valid = match name {
      "version" => value.strip_prefix("1.") is some(minor) and minor.parse_digits(10) is not none
      "encoding" => value.get(0) is some(first)
        and first.is_letter()
        and value.bytes.all(b => b.is_letter() or b.is_digit() or b is '.' | '_' | '-')
      else => value == "yes" or value == "no"
    }

    if not is_valid { fail @malformed() }
    names.push(name)
  }

  if not declarations.has(names.join(" ")) { fail @malformed() }
}

const declarations: List<Text> = [
  "version",
  "version encoding",
  "version standalone",
  "version encoding standalone",
]

fn Reader.read_name(edit self) -> Str {
  if not (@scanner.peek() is some(c) and can_start_name(c)) { fail @malformed() }
  @scanner.eat_chars_while(can_be_in_name)
}

fn can_start_name(c: Char) -> Bool {
  c is 'a'..='z' | 'A'..='Z' | '_' | ':' | '\u{c0}'..='\u{d6}' | '\u{d8}'..='\u{f6}'
    or c is '\u{f8}'..='\u{2ff}' | '\u{370}'..='\u{37d}' | '\u{37f}'..='\u{1fff}'
    or c is '\u{200c}'..='\u{200d}' | '\u{2070}'..='\u{218f}' | '\u{2c00}'..='\u{2fef}'
    or c is '\u{3001}'..='\u{d7ff}' | '\u{f900}'..='\u{fdcf}' | '\u{fdf0}'..='\u{fffd}'
    or c is '\u{10000}'..='\u{effff}'
}

fn can_be_in_name(c: Char) -> Bool {
  can_start_name(c)
    or c is '0'..='9' | '-' | '.' | '\u{b7}' | '\u{300}'..='\u{36f}' | '\u{203f}'..='\u{2040}'
}

fn Reader.unescaped(self, raw: Str) -> Text {
  var text = "", rest = raw
  while rest.cut('&') is (before, some(reference)) {
    (name, after) = reference.cut(';')
    (some(c), some(remaining)) = (character_for(name), after)
      else fail @scanner.error("a reference to an unknown character or entity")
    text.add(before)
    text.push_char(c)
    rest = remaining
  }

  text.add(rest)
  text
}

fn character_for(name: Str) -> Char? {
  match name {
    "amp" => '&'
    "lt" => '<'
    "gt" => '>'
    "quot" => '"'
    "apos" => '\''
    else => {
      digits = try name.strip_prefix("#")
      code = if digits.starts_with("x") {
        digits[1..].parse_digits(16)
      } else {
        digits.parse_digits(10)
      }

      c = try Char.of(try u32.of(try code))
      if xml_chars.is_allowed(c) { c } else { none }
    }
  }
}

fn Reader.eat_spaces(edit self) -> Bool { not @scanner.eat_while(spaces).is_empty() }

fn Reader.demand(edit self, expected: Str) {
  if not @scanner.eat(expected) { fail @malformed() }
}

fn Reader.malformed(self) -> scan.ParseError {
  @scanner.error(
    if @scanner.is_at_end() {
      "the document ends too soon"
    } else {
      "markup that isn't well-formed"
    }
  )
}
