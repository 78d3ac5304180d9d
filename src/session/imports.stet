// Reads the corrections in an ASC CDL file. Whether a show can take them is for others to say.
import scan
import unicode
import grade/cdl { Cdl, Rgb }
import ledger/show { Correction }
import ./xml_reader { Event, Reader }

// `shot` is the one whose correction has the problem.
pub data BadFile { problem: Text, line: Int? = none, shot: Text? = none }

const ignored: List<Text> = ["Description", "InputDescription", "ViewingDescription", "MediaRef"]

const grade_elements: List<Text> = [
  "ColorCorrection", "ColorCorrectionRef", "SOPNode", "SatNode", "SATNode", "Slope", "Offset",
  "Power", "Saturation",
]

// Returns the file's corrections in order. If there's a `stand_in`, it's the only one's id.
pub fn corrections(contents: [u8], stand_in: Text?) -> List<Correction> {
  source = contents.utf8() else fail BadFile { problem: "it isn't UTF-8" }
  var parser = Parser { reader: Reader.new(source), stand_in }
  parser.read_document() catch scan.ParseError(e) {
    fail BadFile { problem: e.message, line: e.line, shot: parser.shot }
  }

  if stand_in is some(shot) and parser.found.size != 1 {
    fail BadFile { problem: "--as {shot} needs one correction, and it has {parser.found.size}" }
  }

  take parser.found
}

// Each `read_` method but the first starts just after an element's start tag, and reads to its end.
type Parser {
  reader: Reader,
  stand_in: Text?,
  shot: Text? = none,  // while a correction is being read
  found: List<Correction> = [],
}

fn Parser.read_document(edit self) {
  if @reader.next() is not :open { panic("a document began with something other than its root") }
  match @reader.local_name {
    "ColorCorrection" => @read_correction()
    "ColorCorrectionCollection" => @read_corrections("ColorCorrectionCollection")
    "ColorDecisionList" => while @next_child("ColorDecisionList", ["ColorDecision"]) {
      @read_corrections("ColorDecision")
    }
    else => fail @bad("{@reader.local_name} can't be the root")
  }

  // This fails unless the rest is well-formed too.
  if @reader.next() is not none { panic("a document went on after its root") }
}

fn Parser.read_corrections(edit self, parent: Str) {
  while @next_child(parent, ["ColorCorrection"]) { @read_correction() }
}

fn Parser.read_correction(edit self) {
  name: Text = if @stand_in is some(shot) { shot } else { @id() }
  @shot = name

  var grade = cdl.neutral, has_sop = false, has_saturation = false
  while @next_child("ColorCorrection", ["SOPNode", "SatNode", "SATNode"]) {
    if @reader.local_name == "SOPNode" {
      if has_sop { fail @bad("SOPNode is given twice") }
      values = @read_node("SOPNode", ["Slope", "Offset", "Power"], count: 3)
      (grade.slope, grade.offset, grade.power) = (rgb(values[0]), rgb(values[1]), rgb(values[2]))
      has_sop = true
    } else {
      if has_saturation { fail @bad("SatNode is given twice") }
      grade.saturation = @read_node("SatNode", ["Saturation"], count: 1)[0][0]
      has_saturation = true
    }
  }

  @found.push(Correction { name, grade })
  @shot = none
}

fn Parser.id(self) -> Text {
  if @reader.attributes.get("id") is some(id) and not id.is_empty() { return id }
  fail @bad("a correction has no id")
}

fn rgb(numbers: [F64]) -> Rgb { Rgb { red: numbers[0], green: numbers[1], blue: numbers[2] } }

// Returns the `count` numbers of each value, in the order of `names`.
fn Parser.read_node(edit self, node: Str, names: [Str], count: Int) -> List<List<F64>> {
  var values = Map<Text, List<F64>>()
  while @next_child(node, names) {
    name: Text = @reader.local_name
    if values.has(name) { fail @bad("{name} is given twice") }
    values[name] = @read_numbers(name, count)
  }

  names.map(name => values.get(name) else fail @bad("{node} has no {name}"))
}

fn Parser.read_numbers(edit self, name: Str, count: Int) -> List<F64> {
  var text = ""
  while @next_event() is some(event) {
    if event is :open { fail @misplaced(name) }
    text.add(@reader.text)
  }

  words = unicode.words(text)
  numbers = words.filter_map(word => word.to_float())
  if words.size != count or numbers.size != count {
    fail @bad("{name} has to be {count.with_noun("number", "numbers")}")
  }

  numbers
}

// Reads the start tag of the open element's next child, or returns false at the element's end.
fn Parser.next_child(edit self, parent: Str, allowed: [Str]) -> Bool {
  while @next_event() is some(event) {
    if event is :open {
      if not allowed.has(@reader.local_name) { fail @misplaced(parent) }
      return true
    }

    // These could be numbers that have lost their tags, which mustn't pass for a neutral grade.
    if not @reader.text.chars.all(c => c.is_space()) { fail @bad("text can't be in {parent}") }
  }

  false
}

// Returns the open element's next text or start tag that isn't ignored, or none at its end.
fn Parser.next_event(edit self) -> Event? {
  depth = @reader.depth()
  loop {
    event = @reader.next() else panic("a document ended inside an element")
    if @reader.depth() < depth { return none }
    if event is not :open or not ignored.has(@reader.local_name) { return event }
    @skip_ignored()
  }
}

// Reads to the end of an ignored element. A grade in there is refused, since passing over it would
// leave its shot neutral, or out of the import.
fn Parser.skip_ignored(edit self) {
  name: Text = @reader.local_name
  depth = @reader.depth()
  while @reader.depth() >= depth {
    if @reader.next() is some(:open) and grade_elements.has(@reader.local_name) {
      id = @reader.attributes.get("id") else @reader.attributes.get("ref") else ""
      owner = if id.is_empty() { "" } else { " for {id}" }
      fail @bad("{@reader.local_name}{owner} can't be in {name}")
    }
  }
}

fn Parser.misplaced(self, parent: Str) -> BadFile {
  @bad("{@reader.local_name} can't be in {parent}")
}

fn Parser.bad(self, problem: Str) -> BadFile {
  BadFile { problem, line: @reader.line(), shot: @shot }
}
