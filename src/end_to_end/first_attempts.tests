// Which attempts count, and the cautions about those that are left out or in doubt.
import random
import server/scenarios { read_file, run_command, write_file }
import ../main { check_course, refusal, with_tool }
import ../samples { Row, random_rows }

test "a column of seconds taken can't make a quick retry count" with scenarios {
  with_tool(() => {
    rows = "a,x,0,300,1\na,x,1,20,2\n"
    expect run_command("-", input: "learner,exercise,passed,time,attempt\n{rows}")
      == refusal(1, "line 3: this is a first attempt by its time, but a retry by its number")
    expect run_command("-", input: "learner,exercise,passed,time,timestamp\n{rows}") == refusal(
      1,
      "line 1: of time and timestamp, keep just the column that says when it was tried",
    )
  })
}

test "a file is refused if its times and numbers disagree, and nothing is saved" with scenarios {
  with_tool(() => {
    write_file(
      "in.csv",
      "learner,exercise,passed,time,attempt\nk1,Print,0,300,1\nk1,Print,1,20,2\n",
    )
    expect run_command("in.csv --out chart.svg")
      == refusal(1, "line 3: this is a first attempt by its time, but a retry by its number")
    expect read_file("chart.svg") is none
  })
}

test "an attempt numbered 1 counts unless the learner has one numbered 0" with scenarios {
  check_course(
    """
        learner,exercise,passed,attempt
        k1,Print,1,0
        k1,Loops,1,1
        k1,Loops,0,0
        k2,Print,1,1
        k2,Loops,0,0
        k3,Print,0,0
        k3,Print,1,1
        k3,Loops,1,0
        """,
    "Print\nLoops\n",
    """
        3 learners, 2 exercises, 6 first attempts

        #  Exercise   Difficulty  Passed
        1  Print     -0.35 ±1.22  2 of 3
        2  Loops     +0.35 ±1.22  1 of 3

        No gaps, no steep steps, and nothing comes too early.
        """,
  )
}

test "retries whose first attempts aren't in the file are left out, with a caution" with scenarios {
  check_course(
    """
      learner,exercise,passed,attempt
      k1,Print,1,1
      k1,Loops,0,1
      k2,Print,1,1
      k2,Loops,0,1
      k3,Print,0,1
      k3,Loops,1,1
      k1,Loops,1,2
      k4,Print,0,2
      k4,Print,1,3
      k4,Loops,1,1
      k5,Boss,1,2
      """,
    each("Print\nLoops\nBoss\n", "Print\nLoops\n"),
    """
      4 learners, 2 exercises, 7 first attempts
      Retries left out, since their first attempts aren't in the file: 3.
      If first attempts decide who goes on, by a pass mark or by quitting, later exercises look too hard.

      #  Exercise   Difficulty  Passed
      1  Print     -0.35 ±1.22  2 of 3
      2  Loops     +0.35 ±1.22  2 of 4

      No gaps, no steep steps, and nothing comes too early.
      """,
  )
}

test "a file of nothing but retries is refused, and nothing is saved" with scenarios {
  with_tool(() => {
    write_file("in.csv", "learner,exercise,passed,attempt\nk1,Print,1,2\nk2,Loops,0,3\n")
    write_file("order", "Print\nLoops\nBoss\n")
    expect run_command("in.csv --course order -o c.svg")
      == refusal(1, "line 1: there are no first attempts, since every row is numbered 2 or more")
    expect read_file("c.svg") is none
  })
}

test "a retry at the top of the file doesn't move an exercise to another ruler" with scenarios {
  with_tool(() => {
    header = "learner,exercise,passed,attempt\n"
    two_classes = "a,A,1,1\na,B,0,1\nb,A,0,1\nb,B,1,1\nc,C,1,1\nc,D,0,1\nd,C,0,1\nd,D,1,1\n"
    rows = two_classes + "a,Shared,1,1\nc,Shared,1,1\n"
    expect run_command("- -o c.svg", input: "{header}c,Shared,1,2\n{rows}")
      == run_command("- -o c.svg", input: header + rows)
  })
}

test "a newest-first file with its times in an ignored column gets a caution" with scenarios {
  check_course(
    """
      learner,exercise,passed,date
      k1,Loops,1,2027-01-09
      k1,Loops,0,2027-01-08
      k1,Loops,0,2027-01-07
      k1,Print,1,2027-01-06
      k2,Loops,0,2027-01-05
      k2,Loops,0,2027-01-04
      k2,Print,1,2027-01-04
      k3,Loops,1,2027-01-03
      k3,Print,0,2027-01-03
      k4,Loops,0,2027-01-02
      k4,Print,1,2027-01-01
      """,
    "Print\nLoops\n",
    """
      4 learners, 2 exercises, 8 first attempts
      Results settled by row order alone: 1. If the file isn't oldest first, add exact times or attempt numbers.

      #  Exercise   Difficulty  Passed
      1  Print     -0.35 ±1.22  3 of 4
      2  Loops     +0.35 ±1.22  2 of 4

      No gaps, no steep steps, and nothing comes too early.
      """,
  )
}

test "two results on one day get a caution, unless an earlier day settles it" with scenarios {
  check_course(
    """
      learner,exercise,passed,time
      k1,Print,1,2027-01-04
      k1,Loops,0,2027-01-04
      k1,Loops,1,2027-01-04
      k2,Loops,1,2027-01-06
      k2,Loops,0,2027-01-05
      k2,Print,1,2027-01-04
      k3,Print,0,2027-01-04
      k3,Print,1,2027-01-04
      k3,Loops,1,2027-01-05
      k4,Print,1,2027-01-04
      k4,Print,0,2027-01-05
      k4,Print,1,2027-01-05
      """,
    "Print\nLoops\n",
    """
      4 learners, 2 exercises, 7 first attempts
      Results settled by row order alone: 2. If the file isn't oldest first, add exact times or attempt numbers.
      If first attempts decide who goes on, by a pass mark or by quitting, later exercises look too hard.

      #  Exercise   Difficulty  Passed
      1  Print     -0.35 ±1.22  3 of 4
      2  Loops     +0.35 ±1.22  1 of 3

      No gaps, no steep steps, and nothing comes too early.
      """,
  )
}

// Each learner and exercise's result, if the rows are read in this order. Ties go to the first.
fn first_results(rows: [(Row, Int)]) -> Map<(Int, Int), Bool> {
  var results = Map<(Int, Int), Bool>()
  for (row, _) in rows.sorted_by(((_, when)) => when) {
    _ = results.get_or_insert((row.learner, row.exercise), row.passed)
  }

  results
}

test "the caution counts the results that another order of the rows could change" (seed: u32)
    with scenarios {
  var rng = random.new(seed)
  (day_column, number_column) = (each("time", "date"), each("attempt", "note"))
  var attempts = "learner,exercise,passed,{day_column},{number_column}\n", rows = List<(Row, Int)>()
  for drawn in random_rows(seed) {
    row = Row { ..drawn, learner: drawn.learner % 3 }
    day = rng.below(2)
    number = max(day, rng.below(2))
    attempts += "{row.learner},Task {row.exercise},{row.passed},2027-01-1{day},{number}\n"
    rows.push((row, 2 * day * Int(day_column == "time") + number * Int(number_column == "attempt")))
  }

  fails_first = rows.sorted_by(((row, _)) => row.passed)
  passes_first = first_results(fails_first.reversed())
  count = first_results(fails_first).count((pair, passed) => passes_first[pair] != passed)
  with_tool(() => {
    report = run_command("- -o c.svg", input: attempts).stdout
    expect report.contains("first attempt")
    for shown in [report, read_file("c.svg") else panic("it's saved")] {
      expect shown.count("row order") == Int(count > 0)
      expect count == 0 or shown.contains("Results settled by row order alone: {count}. ")
    }
  })
}
