// Charting only this term, with --since.
import random
import server/scenarios { CommandResult, read_file, run_command, write_file }
import ../main { check_run, refusal, two_exercises, with_tool }
import ../samples { random_rows }

test "--since leaves out earlier rows by their moments, so a retired exercise needn't be listed"
    with scenarios {
  with_tool(() => {
    write_file(
      "in.csv",
      """
        learner,exercise,passed,time
        k8,Print,0,2026-09-07 10:00:00
        k8,Print,1,2026-09-07 10:05:00
        k8,Turtle,1,2026-09-14 10:00:00
        k8,Loops,1,2026-09-21 10:00:00
        k1,Print,1,2027-01-04
        k1,Loops,0,2027-01-05 09:00:00
        k1,Loops,1,2027-01-05 09:10:00
        k2,Print,1,2027-01-03T19:30:00-05:00
        k2,Loops,0,2027-01-05 09:00:00
        k3,Print,0,2027-01-04 09:00:00
        k3,Loops,1,2027-01-06 09:00:00
        k9,Print,0,2027-01-04T00:30:00+01:00
        k9,Loops,1,2027-01-03 23:59:59
        """,
    )
    write_file("course.txt", "Print\nLoops\n")
    check_run(
      "in.csv --course course.txt --out chart.svg --since 2027-01-04",
      """
        3 learners, 2 exercises, 6 first attempts
        Rows left out as earlier than --since: 6.

        #  Exercise   Difficulty  Passed
        1  Print     -0.35 ±1.22  2 of 3
        2  Loops     +0.35 ±1.22  1 of 3

        No gaps, no steep steps, and nothing comes too early.
        """,
    )
    picture = read_file("chart.svg") else panic("it's saved")
    expect picture.contains(">Rows left out as earlier than --since: 6.<")
    expect not picture.contains("Turtle")
  })
}

test "a guessed order, a plan and the other cautions go by what --since leaves" with scenarios {
  with_tool(() => {
    write_file(
      "in.csv",
      """
        learner,exercise,passed,timestamp,attempt
        k6,Loops,1,10,1
        k6,Loops,0,10,1
        k6,Print,0,11,1
        k7,Loops,1,20,1
        k7,Print,0,21,1
        k8,Loops,1,30,1
        k8,Print,1,31,1
        k9,Loops,0,40,1
        k9,Print,0,41,1
        k9,Boss,1,42,2
        k9,Boss,1,43,3
        k4,Print,1,99,1
        k1,Print,1,100,1
        k1,Loops,0,101,1
        k2,Print,1,110,1
        k2,Loops,0,111,1
        k2,Loops,1,111,1
        k3,Print,0,120,1
        k3,Loops,1,121,1
        k4,Loops,1,1000,1
        k5,Print,1,130,2
        """,
    )
    check_run(
      "in.csv --out chart.svg --plan plan.txt --since 100",
      """
        4 learners, 2 exercises, 7 first attempts
        The course's order was guessed from the learners' paths. To set it, use --course.
        Rows left out as earlier than --since: 12.
        Retries left out, since their first attempts aren't in the file: 1.
        Results settled by row order alone: 1. If the file isn't oldest first, add exact times or attempt numbers.
        If first attempts decide who goes on, by a pass mark or by quitting, later exercises look too hard.

        #  Exercise   Difficulty  Passed
        1  Print     -0.35 ±1.22  2 of 3
        2  Loops     +0.35 ±1.22  2 of 4

        No gaps, no steep steps, and nothing comes too early.
        Plan: No changes.
        """,
    )
    expect read_file("plan.txt") == "Print\nLoops\n"
  })
}

const one_morning = """
  learner,exercise,passed,time
  k1,Print,1,2027-01-04 09:00:00
  k1,Loops,0,2027-01-04 09:20:00
  k2,Print,1,2027-01-04 09:00:00
  k2,Loops,0,2027-01-04 09:25:00
  k3,Print,0,2027-01-04 09:05:00
  k3,Loops,1,2027-01-04 09:30:00
  """

test "a --since at the first row's time gets no caution, however it's written" with scenarios {
  when = each("2027-01-04T10:00:00+01:00", "2027-01-04 09:00", " 2027-01-04 09:00:00 ")
  with_tool(() => {
    write_file("in.csv", one_morning)
    write_file("course.txt", "Print\nLoops\n")
    check_run(
      "in.csv --course course.txt --out chart.svg --since '{when}'",
      """
        3 learners, 2 exercises, 6 first attempts

        #  Exercise   Difficulty  Passed
        1  Print     -0.35 ±1.22  2 of 3
        2  Loops     +0.35 ±1.22  1 of 3

        No gaps, no steep steps, and nothing comes too early.
        """,
    )
  })
}

test "a time with a zone needs no seconds, in --since or in the file" with scenarios {
  with_tool(() => {
    write_file(
      "in.csv",
      """
        learner,exercise,passed,time
        k9,Print,0,2027-01-04T08:59+01:00
        k1,Print,1,2027-01-04T08:00Z
        k1,Loops,1,2027-01-04 04:00-05:00
        k1,Loops,0,2027-01-04 09:30+01:00
        k2,Print,1,2027-01-04T08:05
        k2,Loops,0,2027-01-04T08:25:00Z
        k3,Print,0,2027-01-04T03:10-05:00
        k3,Loops,1,2027-01-05
        """,
    )
    write_file("course.txt", "Print\nLoops\n")
    check_run(
      "in.csv --course course.txt --out chart.svg --since 2027-01-04T09:00+01:00",
      """
        3 learners, 2 exercises, 6 first attempts
        Rows left out as earlier than --since: 1.

        #  Exercise   Difficulty  Passed
        1  Print     -0.35 ±1.22  2 of 3
        2  Loops     +0.35 ±1.22  1 of 3

        No gaps, no steep steps, and nothing comes too early.
        """,
    )
  })
}

test "a run with --since that's refused saves nothing" with scenarios {
  nothing_left = refusal(1, "there are no first attempts at or after --since")
  unreadable = refusal(
    2,
    "--since should be like 2027-01-07 or 2027-01-07T09:30:00, or a whole number (see --help)",
  )
  cases: List<(Text, Text, CommandResult)> = [
    ("2027-01-04 09:30:01", one_morning, nothing_left),
    ("2027-01-05", "{one_morning}\nk1,Loops,1,2027-01-06", nothing_left),
    (
      "2027-01-04",
      one_morning.replace("time", "date"),
      refusal(1, "--since needs a column named time or timestamp"),
    ),
    ("0", two_exercises, refusal(1, "--since needs a column named time or timestamp")),
    ("2027", one_morning, refusal(1, "--since is a number, but the file's times are dates")),
    (
      "1970-01-01",
      "learner,exercise,passed,time\nk1,Print,1,5",
      refusal(1, "--since is a date, but the file's times are numbers"),
    ),
    ("2027-02-30", one_morning, unreadable),
    ("1.5", one_morning, unreadable),
    ("", one_morning, unreadable),
    (
      "2027-01-04",
      "{one_morning}\nk9,Print,maybe,2026-09-07 10:00:00",
      refusal(1, "line 8: passed should be 1 or 0, true or false, yes or no, or pass or fail"),
    ),
  ]
  (when, attempts, expected) = each(cases)
  with_tool(() => {
    write_file("in.csv", attempts)
    expect run_command("in.csv --out chart.svg --plan plan.txt --since '{when}'") == expected
    expect read_file("chart.svg") is none and read_file("plan.txt") is none
  })
}

// The report, the chart and the plan.
fn outputs_of(rows: [Text], options: Str = "") -> List<Text> {
  attempts = "learner,exercise,passed,time\n" + rows.join("")
  outcome = run_command("- -o c.svg --plan p {options}", input: attempts)
  expect outcome.exit_code == 0
  [
    outcome.stdout,
    read_file("c.svg") else panic("it's saved"),
    read_file("p") else panic("it's saved"),
  ]
}

test "an earlier term and its retries add just a caution, and with none nothing changes" (seed: u32)
    with scenarios {
  var rng = random.new(seed)
  term = random_rows(seed)
    .map(row => "{row.learner},Task {row.exercise},{row.passed},{10 + rng.below(3)}\n")
  var both_terms = copy term
  count = 1 + rng.below(10)
  for _ in 0..count {
    // A former learner, or a retired exercise.
    pair = if rng.chance(0.5) { "former,Task {rng.below(6)}" } else { "{rng.below(6)},Retired" }
    for time in [rng.below(10), 10 + rng.below(3)] {
      both_terms.insert(rng.below(both_terms.size + 1), "{pair},{rng.chance(0.5)},{time}\n")
    }
  }

  with_tool(() => {
    plain = outputs_of(term)
    expect outputs_of(term, "--since 10") == plain
    mixed = outputs_of(both_terms, "--since 10")
    caution = "Rows left out as earlier than --since: {count}.\n"
    expect mixed[0].contains(caution) and mixed[0].replace(caution, "") == plain[0]
    expect mixed[2] == plain[2]

    // The caution moves the rest of the chart down, so it's compared with one that has the same.
    expect mixed == outputs_of(term + List<Text>.filled(count, "x,y,0,0\n"), "--since 10")
  })
}
