// What the tests of the whole program share.
import server/scenarios { CommandResult, main_host, read_file_bytes, run_command, write_file }
import ./main

// Runs a command on the show in the folder "film", and returns what it printed.
pub fn output(command: Str) -> Text {
  result = run_command("film {command}")
  expect result.exit_code == 0
  result.stdout
}

pub fn expect_refusal(command: Str, message: Str) {
  expect run_command("film {command}")
    == CommandResult { exit_code: 1, stderr: "grades: {message}\n" }
}

// Runs a test on a show that has the shots a, b and c.
pub fn with_show(scene: fn()) {
  scenarios.run(main.main, autostart: false, () => {
    for command in ["init", "add a", "add b", "add c"] { _ = output(command) }
    scene()
  })
}

// Runs a test on two shows that are alike, in the folders "film" and "twin".
pub fn with_twins(scene: fn()) {
  with_show(() => {
    _ = run_command("twin init")
    _ = run_command("twin session", input: "add a\nadd b\nadd c\n")
    scene()
  })
}

// Returns the name and contents of every file in a folder.
pub fn files_in(folder: Str) -> Map<Text, List<u8>> {
  var files = Map<Text, List<u8>>()
  for path, contents in main_host().edit_disk(disk => copy disk.files) {
    if path.strip_prefix("{folder}/") is some(name) { files[name] = contents }
  }

  files
}

// Returns a session's input, in which every line has its newline.
pub fn script_of(lines: [Text]) -> Text { lines.map(line => "{line}\n").join("") }

// Tears the mark that follows the last record, so that the next writer moves the log to grades.1.
pub fn tear_log() {
  var log = read_file_bytes("film/grades.0") else panic("the show has no log")
  end = log.find_last('\n') else panic("the log has no record")
  log[end] = 0
  write_file("film/grades.0", log)
}

// Returns a collection that gives each id a saturation, with a line for each correction.
pub fn reel_of(saturations: [(Str, Str)]) -> Text {
  lines = saturations.map(((id, saturation)) => {
    node = "<SatNode><Saturation>{saturation}</Saturation></SatNode>"
    "<ColorCorrection id=\"{id}\">{node}</ColorCorrection>\n"
  })

  "<ColorCorrectionCollection>\n{lines.join("")}</ColorCorrectionCollection>"
}
