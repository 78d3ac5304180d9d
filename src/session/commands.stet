// The commands and their options. The comments here are what --help prints.
pub module

import cli
import system
import grade/bounds { Bounds, Range }
import grade/cdl { Cdl, Rgb }
import ./names { NewName }

pub type Command =
  | init(Declaration)  // start a show, and declare its bounds
  | add(shot: NewName, Placement)  // add a shot with a neutral grade, at the end or beside another
  | set(shot: Text, Controls)  // give a shot these values, and keep its others
  | adjust(shot: Text, Controls)  // add these amounts to a shot's values
  | ripple(first: Text, last: Text, Controls)  // add these amounts to every shot from FIRST to LAST
  | revert(shot: Text, version: Int)  // give a shot the grade of an earlier version
  | show(shot: Text, version: Int?, Style)  // print a shot's grade, now or at a version
  | list(Style)  // print every shot's grade
  | history(shot: Text, Style)  // print each version of a shot, and what made it
  | compare(shot: Text, left: Int, right: Int, Style)  // print two versions of a shot side by side
  | touched(ripple: Int)  // print the shots that a ripple touched
  | digest  // print a checksum of every version of every shot
  | export(Selection)  // print every shot's grade as ASC CDL, or those from FIRST to LAST
  | import(file: Text, Matching)  // give shots the grades in an ASC CDL file
  // run lines of standard input: commands, or `crash [CHANGE]` to simulate one
  | session(Strictness)

pub Command is cli.Cli

pub fn Command.writes(self) -> Bool {
  match self {
    :init(_) | :session(_) | :import(_, _) => true
    :add(_, _) | :set(_, _) | :adjust(_, _) | :ripple(_, _, _) | :revert(_, _) => true
    :show(_, _, _) | :list(_) | :history(_, _) | :compare(_, _, _, _) | :touched(_) => false
    :digest | :export(_) => false
  }
}

// Reads the words of a session's line, as main reads those that follow SHOW.
pub fn parse(words: [Str]) -> Command {
  // `cli.parse` can't be asked to reject a repeated option, and would use its last value.
  if find_repeat(words) is some(at) and not stops_reading(words[..at]) {
    fail cli.invalid("grades", "{system.unquoted_line(option_name(words[at]))} was given twice")
  }

  cli.parse<Command>("grades", words)
}

// The options that take no value, and so can be repeated.
const flags: List<Text> = ["--add", "--bits", "--strict"]

// Returns the position of the first word that gives an option a second value.
fn find_repeat(words: [Str]) -> Int? {
  var given = List<Text>()
  for at, word in words {
    if word == "--" { break }
    name = option_name(word)
    if not name.starts_with("--") or flags.has(name) { continue }
    if given.has(name) { return at }
    given.push(name)
  }

  none
}

fn option_name(word: Str) -> Str { word.cut('=').0 }

// Returns true if it doesn't matter what follows these words.
fn stops_reading(words: [Str]) -> Bool {
  _ = cli.parse<Command>("grades", words) catch e {
    return e.reason is :help | :unknown_command | :unknown_option
  }

  false
}

pub data Placement {
  after: Text?,   // put it directly after this shot
  before: Text?,  // put it directly before this shot
} where after is none or before is none, "give --after or --before, but not both"

pub Placement is cli.Cli { after as "--after OTHER", before as "--before OTHER" }

pub data Declaration {
  power: Limits?,       // the bounds of each channel's power (0.1,4 unless given)
  saturation: Limits?,  // the bounds of saturation (0,4 unless given)
}

pub Declaration is cli.Cli {
  power as "--power LOW,HIGH", saturation as "--saturation LOW,HIGH"
}

pub fn Declaration.bounds(self) -> Bounds {
  claim identical(result.power, declared_or(@power, Range { low: 0.1, high: 4 }))
  claim identical(result.saturation, declared_or(@saturation, Range { low: 0, high: 4 }))

  Bounds {
    power: @power?.range else bounds.usual.power,
    saturation: @saturation?.range else bounds.usual.saturation,
  }
}

spec fn declared_or(limits: Limits?, usual: Range) -> Range {
  if limits is some(declared) { declared.range } else { usual }
}

pub data Controls {
  slope: Channels?,   // one number for each channel, or one for all three
  offset: Channels?,  // the same
  power: Channels?,   // the same
  saturation: F64?,   // one number
}
  where slope is not none or offset is not none or power is not none or saturation is not none,
    "give --slope, --offset, --power or --saturation"

pub Controls is cli.Cli {
  slope as "--slope R,G,B", offset as "--offset R,G,B", power as "--power R,G,B"
}

// Returns the values that were given, with those of `others` for the rest.
pub fn Controls.over(self, others: Cdl) -> Cdl {
  Cdl {
    slope: @slope?.color else others.slope,
    offset: @offset?.color else others.offset,
    power: @power?.color else others.power,
    saturation: @saturation else others.saturation,
  }
}

pub data Style {
  bits: Bool,  // print each value's 64 bits in hex
}

pub Style is cli.Cli

pub data Selection { first: Text?, last: Text? }
  where (first is none) == (last is none), "give both FIRST and LAST, or neither"

pub Selection is cli.Cli { first as "FIRST", last as "LAST" }

pub data Matching {
  add: Bool,        // add the shots that the show lacks
  stand_in: Text?,  // the shot for the file's one correction, whatever its id
}

pub Matching is cli.Cli { stand_in as "--as SHOT" }

pub data Strictness {
  strict: Bool,  // stop at the first line that's refused or malformed
}

pub Strictness is cli.Cli

pub data Channels { color: Rgb }

pub Channels is Shown, FromText {
  misfit = "must be one number, or three with commas between them"

  fn text(self) -> Text { "{@color.red},{@color.green},{@color.blue}" }

  fn read(text: Str) -> Channels? {
    match try read_numbers(text) {
      [all] => Channels { color: cdl.gray(all) }
      [red, green, blue] => Channels { color: Rgb { red, green, blue } }
      else => none
    }
  }
}

pub data Limits { range: Range }

pub Limits is Shown, FromText {
  misfit = "must be LOW,HIGH, and include the 1 that every shot starts with"

  fn text(self) -> Text { "{@range.low},{@range.high}" }

  fn read(text: Str) -> Limits? {
    [low, high] = try read_numbers(text) else return none
    if low <= 1 <= high { Limits { range: Range { low, high } } } else { none }
  }
}

fn read_numbers(text: Str) -> List<F64>? {
  var numbers = List<F64>()
  for part in text.split(',') { numbers.push(try part.to_float()) }
  numbers
}
