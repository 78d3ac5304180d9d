// What the tests of the whole program share.
import server/scenarios {
  CommandResult, HostProcess, becomes_true, main_host, read_file_bytes, run_command, start_command,
  write_file,
}
import ./main

// Runs a command on the show in the folder "film", and returns what it printed.
pub fn output(command: Str) -> Text {
  result = run_command("film {command}")
  expect result.exit_code == 0
  result.stdout
}

pub fn expect_refusal(command: Str, message: Str) {
  expect run_command("film {command}")
    == CommandResult { exit_code: 1, stderr: "grades: {message}\n" }
}

// Runs a session on "film" to the end of its input.
pub fn run_session(input: [u8]) -> CommandResult { run_command("film session", input) }

// Starts a session on "film", and waits for it to answer its first line.
pub fn start_session(line: Str) -> HostProcess {
  session = start_command("film session")
  send(session, line)
  session
}

// Types a line, and waits for its answer.
pub fn send(session: HostProcess, line: Str) {
  printed = session.stdout().size
  session.type_text("{line}\n")
  expect becomes_true(1s, () => session.stdout().size > printed)
}

// Runs a test on a show that has the shots a, b and c.
pub fn with_show(scene: fn()) {
  scenarios.run(main.main, autostart: false, () => {
    for command in ["init", "add a", "add b", "add c"] { _ = output(command) }
    scene()
  })
}

// Runs a test on two shows that are alike, in the folders "film" and "twin".
pub fn with_twins(scene: fn()) {
  with_show(() => {
    _ = run_command("twin init")
    _ = run_command("twin session", input: "add a\nadd b\nadd c\n")
    scene()
  })
}

// A command of each kind, for a show that has the shots a, b and c.
pub table Sample | command: Str {
  add            | "film add d"
  insert         | "film add e --before b"
  set            | "film set a --slope 2"
  adjust         | "film adjust a --slope 0.1"
  ripple         | "film ripple a c --slope 0.1"
  revert         | "film revert a 1"
  show           | "film show a"
}

// The questions whose answers cover all of a show.
pub const whole_show: List<Text> = ["film list", "film digest"]

// These differ after a recovery, so tests of one compare `whole_show` instead. A run that's
// interrupted leaves the earlier extent, and losses.tests checks it for one that finishes.
pub const recovered_files: List<Text> = [
  "film/grades.0", "film/grades.1", "film/grades.torn", "film/extent.grades",
]

// Returns one of the files in "film".
pub fn contents(name: Str) -> List<u8> {
  read_file_bytes("film/{name}") else panic("the show has no such file")
}

// Returns the name and contents of every file in a folder.
pub fn files_in(folder: Str) -> Map<Text, List<u8>> {
  var files = Map<Text, List<u8>>()
  for path, bytes in main_host().edit_disk(disk => copy disk.files) {
    if path.strip_prefix("{folder}/") is some(name) { files[name] = bytes }
  }

  files
}

// Returns a session's input, in which every line has its newline.
pub fn script_of(lines: [Text]) -> Text { lines.map(line => "{line}\n").join("") }

// Tears the mark that follows the last record, so that the next writer moves the log to grades.1.
pub fn tear_log() {
  var log = contents("grades.0")
  end = log.find_last('\n') else panic("the log has no record")
  log[end] = 0
  write_file("film/grades.0", log)
}

// Returns a collection that gives each id a saturation, with a line for each correction.
pub fn reel_of(saturations: [(Str, Str)]) -> Text {
  lines = saturations.map(((id, saturation)) => {
    node = "<SatNode><Saturation>{saturation}</Saturation></SatNode>"
    "<ColorCorrection id=\"{id}\">{node}</ColorCorrection>\n"
  })

  "<ColorCorrectionCollection>\n{lines.join("")}</ColorCorrectionCollection>"
}
