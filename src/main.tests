// These tests run the real main on a simulated machine.
import random
import server/scenarios { CommandResult, read_file, run_command, write_file }
import ./samples { Row, csv_of, random_rows }
import ./svg

pub const two_exercises = """
  learner,exercise,passed
  kid-1,Print,1
  kid-1,Loops,0
  kid-2,Print,1
  kid-2,Loops,0
  kid-3,Print,1
  kid-3,Loops,0
  kid-3,Loops,1
  kid-4,Print,0
  kid-4,Loops,1
  """

pub fn with_tool(scene: fn()) {
  scenarios.run(main, autostart: false, files: [("in.csv", two_exercises)], scene)
}

pub fn refusal(exit_code: u8, message: Str) -> CommandResult {
  CommandResult { exit_code, stderr: "ruler: {message}\n" }
}

test "reads a file or standard input" with scenarios {
  with_tool(() => {
    expect run_command("in.csv").stdout.contains("8 first attempts")
    expect run_command("-", input: two_exercises) == run_command("in.csv")
  })
}

test "input that can't be used is refused" with scenarios {
  with_tool(() => {
    expect run_command("x") == refusal(2, "\"x\": no such file or folder")
    expect run_command("-", input: "")
      == refusal(1, "line 1: the header needs the columns learner, exercise and passed")
    expect run_command("-", input: "learner,exercise,passed\na,,1")
      == refusal(1, "line 2: the exercise is blank")
    expect run_command("-", input: "learner,exercise,passed\na,x")
      == refusal(1, "line 2: a row has a different number of cells than the header")
  })
}

test "--course sets the order, and has to list each exercise once" with scenarios {
  with_tool(() => {
    write_file("order", "Loops\nPrint\n")
    expect run_command("in.csv --course order -o c.svg").stdout.contains("Too early")
    write_file("order", "Loops\n")
    expect run_command("in.csv --course order") == refusal(1, "the course doesn't list \"Print\"")
    write_file("order", "Loops\nLoops\n")
    expect run_command("in.csv --course order") == refusal(1, "the course lists \"Loops\" twice")
  })
}

test "the chart is printed, or saved with --out" with scenarios {
  with_tool(() => {
    printed = run_command("in.csv").stdout
    expect printed.starts_with("<svg ") and printed.ends_with("</svg>\n")
    expect run_command("in.csv --out c.svg").exit_code == 0
    expect read_file("c.svg") == printed
  })
}

test "an input is never overwritten" with scenarios {
  with_tool(() => {
    write_file("order", "Print\nLoops\n")
    for out in ["./in.csv", "order"] {
      expect run_command("in.csv --course order -o {out}")
        == refusal(1, "--out is one of the inputs")
    }
  })
}

test "however the attempts arrive, --out replaces any file but an input" (seed: u32)
    with scenarios {
  attempts = csv_of(random_rows(seed))
  files: List<(Text, Text)> = [
    ("rows.csv", attempts),
    ("order", List.filled_by(6, at => "Task {at}\n").join("")),
    ("old.svg", "x".repeat(attempts.size)),
  ]
  (source, out) = (each("rows.csv", "-"), each("rows.csv", "order", "old.svg"))
  with_tool(() => {
    for (name, text) in files { write_file(name, text) }
    outcome = run_command("{source} --course order -o {out}", input: attempts)
    is_allowed = out == "old.svg"
    expect outcome.exit_code == if is_allowed { 0 } else { 1 }
    for (name, text) in files {
      expect (read_file(name) != text) == (is_allowed and name == out)
    }
  })
}

test "no learner is named" with scenarios {
  with_tool(() => {
    for arguments in ["in.csv", "in.csv -o c.svg", "-"] {
      output = run_command(arguments, input: "learner,exercise,passed\n1,Print,kid-1\n")
      expect not (output.stdout + output.stderr).contains("kid")
    }
  })
}

test "the attempts, given as the course by mistake, aren't quoted" with scenarios {
  with_tool(() => {
    write_file("retried.csv", "learner,exercise,passed\nkid-1,Loops,0\nkid-1,Loops,0\n")
    expect run_command("retried.csv --course retried.csv")
      == refusal(1, "line 3 of the course repeats an earlier line")
  })
}

test "stray quotes can't make other rows part of a name" with scenarios {
  with_tool(() => {
    for rows in ["kid-1,\"A,0\nkid-2,A\",0\n", "\"kid-1,A,0\nkid-2\",A,0\n"] {
      ended = rows.replace("\nkid", each("\nkid", "\rkid"))
      expect run_command("-", input: "learner,exercise,passed\n{ended}")
        == refusal(1, "line 2: a name runs over several lines, so check its quotes")
    }
  })
}

test "the header of a second export is refused, and nothing is saved" with scenarios {
  with_tool(() => {
    first = "learner,exercise,passed\nk1,Print,1\nk1,Loops,0\n"
    write_file("in.csv", "{first}\u{feff}Exercise,Learner,Passed\nPrint,kid42,0\nLoops,kid42,1\n")
    expect run_command("in.csv --out chart.svg --plan plan.txt")
      == refusal(1, "line 4: this is a second header, and a file can only have one")
    expect read_file("chart.svg") is none and read_file("plan.txt") is none
  })
}

// The same file, but for the letter that each learner's id starts with.
fn damaged_csv(seed: u32, letter: Str) -> Text {
  var rng = random.new(seed), text = csv_of(random_rows(seed)).replace("kid-", letter)
  for _ in 0..rng.below(3) {
    text.insert(rng.below(text.size), ["\"", ",", "\n", " ", "x"][rng.below(5)])
  }

  text
}

test "nothing that's printed or saved depends on the learners' ids" (seed: u32) with scenarios {
  with_tool(() => {
    (plan_a, plan_b) = each(("", ""), (" --plan a", " --plan b"))
    printed = run_command("- -o a.svg{plan_a}", input: damaged_csv(seed, "Q"))
    expect printed == run_command("- -o b.svg{plan_b}", input: damaged_csv(seed, "Z"))
    expect read_file("a.svg") == read_file("b.svg") and read_file("a") == read_file("b")
  })
}

// Checks the whole report, and that chart.svg has its totals, its cautions, its walls and just its
// advice.
pub fn check_run(arguments: Str, expected: Str) {
  expect run_command(arguments) == CommandResult { exit_code: 0, stdout: "{expected}\n" }
  picture = svg.with_plain_quotes(read_file("chart.svg") else panic("it's saved"))
  heading = expected.cut_text("\n\n").0.lines()
  walls = expected.lines().filter_map(line => line.strip_prefix("Wall: "))
  advice = expected.lines().filter(line => line.starts_with("Plan: "))
  for line in heading + walls + advice { expect picture.contains(">{line}<") }
  expect picture.count("Plan: ") == advice.size
}

// Does `check_run` on a new machine, with these attempts and this course list.
pub fn check_course(attempts: Str, list: Str, expected: Str, options: Str = "") {
  with_tool(() => {
    write_file("in.csv", attempts)
    write_file("course.txt", list)
    check_run("in.csv --course course.txt --out chart.svg {options}", expected)
  })
}

// A grid of results as in `samples.grid`, with these names for its columns.
pub fn csv_of_grid(names: [Str], rows: Str) -> Text {
  var attempts = "learner,exercise,passed\n"
  for attempt in samples.grid(rows).attempts {
    attempts += "k{attempt.learner + 1},{names[attempt.exercise]},{Int(attempt.passed)}\n"
  }

  attempts
}

// The course has the grid's columns, in their order.
pub fn check_grid(names: [Str], rows: Str, expected: Str, options: Str = "") {
  check_course(csv_of_grid(names, rows), names.join("\n"), expected, options)
}
