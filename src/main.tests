// These tests run the real main on a simulated machine. This file has the helpers for that, and the
// tests of the command line and of whole reports. Each other subject has a main_*.tests of its own.
import json
import server/scenarios { CommandResult, run_command }
import ./samples { nights_house, small_file, small_file_with }

pub fn with_tool(scene: fn()) {
  scenarios.run(main, autostart: false, files: [("small.json", small_file())], scene)
}

pub fn run_on(command: Str, given: House) -> CommandResult {
  run_command("{command} -", input: json.encode(given))
}

pub fn expect_refusal(given: House, message: Str) {
  for command in ["compare", "check"] {
    expect run_on(command, given) == CommandResult { exit_code: 2, stderr: "warmth: {message}\n" }
  }
}

// Returns the row of each layout, from the table at the top of a report.
pub fn summary_lines(printed: Str) -> List<Text> {
  printed.lines()
    .filter(line => line.contains("$") and not line.starts_with(" "))
    .map(line => Text(line))
}

// Expects a house that has no nights to get a recommendation, and these rows in its summary.
pub fn expect_layouts(given: House, rows: [Text]) {
  result = run_on("compare", given)
  expect result.exit_code == 0
  expect summary_lines(result.stdout) == rows and night_lines(result.stdout).is_empty()
}

// Returns the rows of every table in the layouts' sections that has this heading.
pub fn table_lines(printed: Str, heading: Str) -> List<Text> {
  printed.split_text("\n\n")
    .filter(part => part.trim_start().starts_with(heading))
    .flat_map(part => part.lines()[1..].map(line => Text(line.trim())))
}

// Returns the lines of every table of nights.
pub fn night_lines(printed: Str) -> List<Text> {
  printed.split_text("\n\n")
    .filter(part => part.starts_with("     Kind of night"))
    .flat_map(part => part.lines().map(line => Text(line.trim_prefix("     "))))
}

// Returns one kind of night's row from each table.
pub fn rows_of(night: Str, printed: Str) -> List<Text> {
  night_lines(printed).filter(line => line.starts_with(night))
}

pub fn left_off_lines(printed: Str) -> List<Text> {
  printed.lines().filter(line => line.contains("To stay within")).map(line => Text(line.trim()))
}

// Returns what check says of a house that it passes.
pub fn passing_check(given: House) -> Text {
  answer = check(given)
  expect answer.is_good
  answer.text
}

// Returns all that compare says of a file, whether that's a report or a refusal.
pub fn said_of(file: Str, night: Str) -> Text {
  compare(house_file.parse(file), Compare { layouts: 1, night }).text catch e { e.message }
}

const small_report: [u8] = embed "../test/small.out"

const mild_report: [u8] = embed "../test/mild_hui.out"

test "the whole report on a small house" with scenarios {
  with_tool(() => {
    expect run_command("compare small.json --layouts 2")
      == CommandResult { stdout: small_report.utf8_lossy() }
  })
}

test "the whole report for one kind of night" with scenarios {
  with_tool(() => {
    expect run_on(`compare --layouts 1 --night "Mild hui"`, nights_house())
      == CommandResult { stdout: mild_report.utf8_lossy() }
  })
}

test "an empty list of nights changes nothing" with scenarios {
  input = small_file_with(`"protected"`, `"nights": [], "protected"`)
  with_tool(() => {
    expect run_command("compare - --layouts 2", input: input)
      == CommandResult { stdout: small_report.utf8_lossy() }
    expect_layouts(House { ..nights_house(), nights: [] }, [
      "Layout 1  3,500  100.0%    40.30  57.31    $9.56  $573.56  recommended",
      "Layout 2  3,000   99.0%    36.67  49.49    $8.19  $491.63  safe, and cheaper",
      "Layout 3  2,400   93.4%    31.66  38.57    $6.56  $393.30  safe, and cheaper",
    ])
  })
}

test "a bad file or option exits with 2, and says why" with scenarios {
  with_tool(() => {
    expect run_command("compare x")
      == CommandResult { exit_code: 2, stderr: "warmth: \"x\": no such file or folder\n" }
    expect run_command("compare -", input: small_file_with(`"back"`, `"front"`))
      == CommandResult { exit_code: 2, stderr: "warmth: two mounts are named \"front\"\n" }
    expect run_command("compare small.json --layouts 0").exit_code == 2
  })
}
