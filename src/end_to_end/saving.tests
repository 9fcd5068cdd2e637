// Where the chart goes, and which files are never replaced.
import server/scenarios { read_file, run_command, write_file }
import ../main { refusal, two_exercises, with_tool }
import ../samples { csv_of, random_rows }

test "the chart is printed, or saved with --out" with scenarios {
  with_tool(() => {
    printed = run_command("in.csv").stdout
    expect printed.starts_with("<svg ") and printed.ends_with("</svg>\n")
    expect run_command("in.csv --out c.svg").exit_code == 0
    expect read_file("c.svg") == printed
  })
}

test "an input is never overwritten" with scenarios {
  with_tool(() => {
    write_file("order", "Print\nLoops\n")
    for out in ["./in.csv", "order"] {
      expect run_command("in.csv --course order -o {out}")
        == refusal(1, "--out is one of the inputs")
    }
  })
}

test "however the attempts arrive, --out replaces any file but an input" (seed: u32)
    with scenarios {
  attempts = csv_of(random_rows(seed))
  files: List<(Text, Text)> = [
    ("rows.csv", attempts),
    ("order", List.filled_by(6, at => "Task {at}\n").join("")),
    ("old.svg", "x".repeat(attempts.size)),
  ]
  (source, out) = (each("rows.csv", "-"), each("rows.csv", "order", "old.svg"))
  with_tool(() => {
    for (name, text) in files { write_file(name, text) }
    outcome = run_command("{source} --course order -o {out}", input: attempts)
    is_allowed = out == "old.svg"
    expect outcome.exit_code == if is_allowed { 0 } else { 1 }
    for (name, text) in files {
      expect (read_file(name) != text) == (is_allowed and name == out)
    }
  })
}

test "--out is refused before --plan, whichever input each is" with scenarios {
  (arguments, option) = each(
    ("- --course order --out in.csv --plan order", "--out"),
    ("- --course order --out order --plan in.csv", "--out"),
    ("- --course order --out ./order --plan order", "--out"),
    ("- --course order --out c.svg --plan order", "--plan"),
  )
  with_tool(() => {
    write_file("order", "Print\nLoops\n")
    expect run_command(arguments, input: two_exercises)
      == refusal(1, "{option} is one of the inputs")
  })
}
