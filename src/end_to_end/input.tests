// How the attempts and the course list are read, or refused.
import server/scenarios { CommandResult, read_file, run_command, write_file }
import ../main { csv_of_grid, refusal, two_exercises, with_tool }

test "reads a file or standard input" with scenarios {
  with_tool(() => {
    expect run_command("in.csv").stdout.contains("8 first attempts")
    expect run_command("-", input: two_exercises) == run_command("in.csv")
  })
}

test "a spreadsheet's export is read, with a column of code and every word for a result"
    with scenarios {
  code = "move(10,0),\n".repeat(30)
  rows: List<Text> = [
    "\u{feff}Passed; Exercise ;code;LEARNER",
    "No;\"Loops; nested\";\"{code}\";k1",
    "YES;Print;;k1",
    "pass; Print ;;k2",
    "FAIL;\"Loops; nested\";;k2",
    "true;Print;;k3",
    "false;\"Loops; nested\";; k3",
    "failed;Print;;k4",
    "passed;\"Loops; nested\";;k4",
  ]
  expected = """
    4 learners, 2 exercises, 8 first attempts
    The course's order was guessed from the learners' paths. To set it, use --course.

    #  Exercise        Difficulty  Passed
    1  Print          -0.55 ±1.15  3 of 4
    2  Loops; nested  +0.55 ±1.15  1 of 4

    Gap: 1.10 logits between "Print" and "Loops; nested", with 4 learners in it. This could be chance.
    Steep step: "Loops; nested" is 1.10 logits up from "Print". This could be chance.
    """
  with_tool(() => {
    expect run_command("- --out chart.svg", input: rows.join("\r\n") + "\r\n")
      == CommandResult { exit_code: 0, stdout: "{expected}\n" }
  })
}

test "input that can't be used is refused" with scenarios {
  with_tool(() => {
    expect run_command("x") == refusal(2, "\"x\": no such file or folder")
    expect run_command("-", input: "")
      == refusal(1, "line 1: the header needs the columns learner, exercise and passed")
    expect run_command("-", input: "learner,exercise,passed\na,,1")
      == refusal(1, "line 2: the exercise is blank")
    expect run_command("-", input: "learner,exercise,passed\na,x")
      == refusal(1, "line 2: a row has a different number of cells than the header")
  })
}

test "the header of a second export is refused, and nothing is saved" with scenarios {
  with_tool(() => {
    first = "learner,exercise,passed\nk1,Print,1\nk1,Loops,0\n"
    write_file("in.csv", "{first}\u{feff}Exercise,Learner,Passed\nPrint,kid42,0\nLoops,kid42,1\n")
    expect run_command("in.csv --out chart.svg --plan plan.txt")
      == refusal(1, "line 4: this is a second header, and a file can only have one")
    expect read_file("chart.svg") is none and read_file("plan.txt") is none
  })
}

test "--course sets the order, and has to list each exercise once" with scenarios {
  with_tool(() => {
    write_file("order", "Loops\nPrint\n")
    expect run_command("in.csv --course order -o c.svg").stdout.contains("Too early")
    write_file("order", "Loops\n")
    expect run_command("in.csv --course order") == refusal(1, "the course doesn't list \"Print\"")
    write_file("order", "Loops\nLoops\n")
    expect run_command("in.csv --course order") == refusal(1, "the course lists \"Loops\" twice")
  })
}

test "a course list has to have each name in the same case, or nothing is saved" with scenarios {
  with_tool(() => {
    write_file("in.csv", csv_of_grid(["Print", "Loops"], "10 01"))
    write_file("course.txt", "Print\nloops\n")
    expect run_command("in.csv --course course.txt --out chart.svg")
      == refusal(1, "the course doesn't list \"Loops\"")
    expect read_file("chart.svg") is none
  })
}
