// Helpers for the tests in end_to_end/, which run the real main on a simulated machine.
import server/scenarios { CommandResult, read_file, run_command, write_file }
import ./samples
import ./svg

pub const two_exercises = """
  learner,exercise,passed
  kid-1,Print,1
  kid-1,Loops,0
  kid-2,Print,1
  kid-2,Loops,0
  kid-3,Print,1
  kid-3,Loops,0
  kid-3,Loops,1
  kid-4,Print,0
  kid-4,Loops,1
  """

pub fn with_tool(scene: fn()) {
  scenarios.run(main, autostart: false, files: [("in.csv", two_exercises)], scene)
}

pub fn refusal(exit_code: u8, message: Str) -> CommandResult {
  CommandResult { exit_code, stderr: "ruler: {message}\n" }
}

// Checks the whole report, and that chart.svg has its totals, its cautions, its walls and just its
// advice.
pub fn check_run(arguments: Str, expected: Str) {
  expect run_command(arguments) == CommandResult { exit_code: 0, stdout: "{expected}\n" }
  picture = svg.with_plain_quotes(read_file("chart.svg") else panic("it's saved"))
  heading = expected.cut_text("\n\n").0.lines()
  walls = expected.lines().filter_map(line => line.strip_prefix("Wall: "))
  advice = expected.lines().filter(line => line.starts_with("Plan: "))
  for line in heading + walls + advice { expect picture.contains(">{line}<") }
  expect picture.count("Plan: ") == advice.size
}

// Does `check_run` on a new machine, with these attempts and this course list.
pub fn check_course(attempts: Str, list: Str, expected: Str, options: Str = "") {
  with_tool(() => {
    write_file("in.csv", attempts)
    write_file("course.txt", list)
    check_run("in.csv --course course.txt --out chart.svg {options}", expected)
  })
}

// A grid of results as in `samples.grid`, with these names for its columns.
pub fn csv_of_grid(names: [Str], rows: Str) -> Text {
  var attempts = "learner,exercise,passed\n"
  for attempt in samples.grid(rows).attempts {
    attempts += "k{attempt.learner + 1},{names[attempt.exercise]},{Int(attempt.passed)}\n"
  }

  attempts
}

// The course has the grid's columns, in their order.
pub fn check_grid(names: [Str], rows: Str, expected: Str, options: Str = "") {
  check_course(csv_of_grid(names, rows), names.join("\n"), expected, options)
}
