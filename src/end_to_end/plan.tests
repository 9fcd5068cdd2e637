// The order that --plan saves, and its advice.
import server/scenarios { read_file, run_command, write_file }
import ../main { check_run, csv_of_grid, refusal, two_exercises, with_tool }
import ../svg

test "--plan saves the new order, with or without --out or --course" with scenarios {
  with_tool(() => {
    // B is surely too early, and E is as hard as it is.
    rows = "10110 ".repeat(30) + "11000 10001 01100 00101 01010 00011 ".repeat(2)
    write_file("in.csv", csv_of_grid(["A", "B", "C", "D", "E"], rows))
    write_file("order", "A\nB\nVideo\nC\nD\nQuiz\nE\n")
    out = each("", " -o c.svg")
    expect run_command("in.csv --course order --plan p{out}").exit_code == 0
    expect read_file("p") == "A\nVideo\nC\nD\nB\nQuiz\nE\n"
    expect run_command("in.csv --plan p{out}").exit_code == 0
    expect read_file("p") == "A\nC\nD\nB\nE\n"
    expect run_command("in.csv --plan p --keep A --keep B{out}").exit_code == 0
    expect read_file("p") == "A\nB\nC\nD\nE\n"
  })
}

test "a plan moves what's too early unless it's kept, and its list is read back" with scenarios {
  with_tool(() => {
    write_file(
      "in.csv",
      csv_of_grid(["Print", "Nested", "Loops", "Ifs", "Score", "Functions", "Lists"], """
        1111101 1111010 1001000 1001000 1011100 1011100 0111101 1010100 0010100 0011010 1011101
        1011010 0011100 1111100 1100000 1111110 1111100 1011100 1011001 0011100 1111100 1000000
        1111100 1000111 1011101 1011110 0010000 1011100 1100100 1011110 1011100 1011111 1111110
        1111100 0000000 1000000 0010100 1001000 1011001 1011101 1011100 0111000 0010000 1011000
        1011101 1011111 1011110 1011101 1011100 0011110 1111101 1111110 1011110 1011110 1011100
        1010100 1011110 1011000 1010100 1011100
        """),
    )
    write_file("course.txt", "Print\nNested\nLoops\nVideo\nIfs\nScore\nFunctions\nQuiz\nLists\n")
    check_run(
      "in.csv --course course.txt --out chart.svg --plan plan.txt",
      """
        60 learners, 7 exercises, 420 first attempts

        #  Exercise    Difficulty    Passed
        1  Print      -1.49 ±0.71  49 of 60
        2  Nested     +1.72 ±0.63  15 of 60
        3  Loops      -1.79 ±0.75  51 of 60
        5  Ifs        -1.22 ±0.67  47 of 60
        6  Score      -0.75 ±0.62  43 of 60
        7  Functions  +1.63 ±0.62  16 of 60
        9  Lists      +1.91 ±0.65  13 of 60

        Gap: 2.38 logits between "Score" and "Functions", with 42 learners in it.
        Steep step: "Nested" is 3.21 logits up from "Print".
        Steep step: "Functions" is 2.38 logits up from "Score".
        Too early: "Nested" is much harder than what follows it.
        Plan: Move "Nested" to just after "Functions".
        Plan: Add 2 exercises just before "Functions", at about +0.04, +0.83.
        """,
    )
    expect read_file("plan.txt")
      == "Print\nLoops\nVideo\nIfs\nScore\nFunctions\nNested\nQuiz\nLists\n"
    check_run(
      "in.csv --course plan.txt --out chart.svg",
      """
        60 learners, 7 exercises, 420 first attempts

        #  Exercise    Difficulty    Passed
        1  Print      -1.49 ±0.71  49 of 60
        2  Loops      -1.79 ±0.75  51 of 60
        4  Ifs        -1.22 ±0.67  47 of 60
        5  Score      -0.75 ±0.62  43 of 60
        6  Functions  +1.63 ±0.62  16 of 60
        7  Nested     +1.72 ±0.63  15 of 60
        9  Lists      +1.91 ±0.65  13 of 60

        Gap: 2.38 logits between "Score" and "Functions", with 42 learners in it.
        Steep step: "Functions" is 2.38 logits up from "Score".
        """,
    )
    check_run(
      "in.csv --course course.txt --out chart.svg --plan plan.txt --keep Nested --keep Print --jump 1.5",
      """
        60 learners, 7 exercises, 420 first attempts

        #  Exercise    Difficulty    Passed
        1  Print      -1.49 ±0.71  49 of 60
        2  Nested     +1.72 ±0.63  15 of 60
        3  Loops      -1.79 ±0.75  51 of 60
        5  Ifs        -1.22 ±0.67  47 of 60
        6  Score      -0.75 ±0.62  43 of 60
        7  Functions  +1.63 ±0.62  16 of 60
        9  Lists      +1.91 ±0.65  13 of 60

        Gap: 2.38 logits between "Score" and "Functions", with 42 learners in it.
        Steep step: "Nested" is 3.21 logits up from "Print".
        Steep step: "Functions" is 2.38 logits up from "Score".
        Too early: "Nested" is much harder than what follows it.
        Plan: Review "Nested", which would come too early.
        Plan: Add 1 exercise just before "Functions", at about +0.44.
        """,
    )
    expect read_file("plan.txt") == read_file("course.txt")
  })
}

test "movers follow each other, and what has no difficulty is only reviewed" with scenarios {
  with_tool(() => {
    write_file(
      "in.csv",
      csv_of_grid(["Print", "Maze", "Sort", "Nested", "Loops", "Ifs", "Score", "Boss"], """
        00001100 10001100 10001110 10000110 10011110 00001110 00001000 10011110 00001010 10011110
        10001110 10000000 10101100 10000010 10000000 10001100 10001110 10111110 10001100 10101110
        10001100 00001110 10001110 10001010 10101110 10010100 00001110 10001110 10011000 10101110
        10001100 00011000 10001010 10111010 10011110 10011110 10001110 10001000 10001110 10111110
        10001010 10011110 10011110 10001110 10101110 10101100 10001110 00001100 10101110 10001110
        10111110 10001100 10000010 10001010 10001110 10001100 10101110 10011110 10000010 10001100
        """),
    )
    check_run(
      "in.csv --out chart.svg --plan plan.txt",
      """
        60 learners, 8 exercises, 480 first attempts
        The course's order was guessed from the learners' paths. To set it, use --course.

        #  Exercise       Difficulty    Passed
        1  Print         -1.65 ±0.73  52 of 60
        2  Maze      everyone failed   0 of 60
        3  Sort          +2.49 ±0.77  12 of 60
        4  Nested        +2.17 ±0.73  15 of 60
        5  Loops         -1.81 ±0.76  53 of 60
        6  Ifs           -0.79 ±0.63  45 of 60
        7  Score         -0.41 ±0.61  41 of 60
        8  Boss      everyone failed   0 of 60

        Gap: 2.58 logits between "Score" and "Nested", with 31 learners in it.
        Steep step: "Sort" is 4.14 logits up from "Print".
        Steep step: "Nested" is 3.82 logits up from "Print".
        Too early: "Maze" is much harder than what follows it.
        Too early: "Sort" is much harder than what follows it.
        Too early: "Nested" is much harder than what follows it.
        Wall: "Boss" was failed by 41 of 41 who passed "Score".
        Plan: Move "Nested" to just after "Score".
        Plan: Move "Sort" to just after "Nested".
        Plan: Review "Maze", which would come too early.
        Plan: Add 2 exercises just before "Nested", at about +0.45, +1.31.
        Plan: Review "Boss", which would be a wall.
        """,
    )
    expect read_file("plan.txt") == "Print\nMaze\nLoops\nIfs\nScore\nNested\nSort\nBoss\n"
  })
}

test "each group gets its own advice, and a cliff gets a bridge" with scenarios {
  with_tool(() => {
    write_file("in.csv", csv_of_grid(["Print", "Nested", "Loops", "Lists", "Sort"], """
      111.. 101.. 001.. 101.. 101.. 000.. 100.. 000.. 110.. 101.. 111.. 001.. 001.. 111.. 101..
      101.. 000.. 101.. 100.. 000.. 111.. 100.. 001.. 000.. 101.. 000.. 100.. 111.. 101.. 101..
      101.. 101.. 101.. 111.. 111.. 110.. 100.. 100.. 111.. 101.. 1110. 1110. 1110. 1110. 1110.
      1110. 1110. 1110. 1110. 1110. 1110. 1110. ...11 ...11 ...11 ...00 ...10 ...10 ...10 ...00
      ...11 ...11 ...10 ...11 ...11 ...00 ...10 ...00 ...10 ...00 ...10 ...00 ...10 ...11 ...00
      ...11 ...01 ...11 ...00 ...01 ...00 ...10 ...00 ...00 ...10 ...10 ...10 ...10 ...00 ...10
      ...00 ...10
      """))
    write_file("course.txt", "Print\nNested\nLoops\nLists\nSort\n")
    check_run(
      "in.csv --course course.txt --out chart.svg --plan plan.txt",
      """
        92 learners, 5 exercises, 248 first attempts
        Too little links these 2 groups to share a ruler. Don't compare numbers between them.
        If first attempts decide who goes on, by a pass mark or by quitting, later exercises look too hard.

        Group 1 of 2: 52 learners, 3 exercises

        #  Exercise   Difficulty    Passed
        1  Print     -1.32 ±0.84  42 of 52
        2  Nested    +1.91 ±1.02  22 of 52
        3  Loops     -0.59 ±0.76  38 of 52

        Gap: 2.50 logits between "Loops" and "Nested", with 16 learners in it.
        Steep step: "Nested" is 3.23 logits up from "Print".
        Too early: "Nested" is much harder than what follows it.
        Plan: Move "Nested" to just after "Loops".
        Plan: Add 2 exercises just before "Nested", at about +0.24, +1.07.

        Group 2 of 2: 40 learners, 2 exercises

        #  Exercise   Difficulty    Passed
        4  Lists     -1.01 ±0.75  25 of 52
        5  Sort      +1.01 ±0.75  12 of 40

        Cliff: This ruler is above group 1's, by an amount that can't be measured: 12 learners passed there and failed here, and nobody did the reverse.
        Gap: 2.02 logits between "Lists" and "Sort", with 17 learners in it.
        Steep step: "Sort" is 2.02 logits up from "Lists".
        Plan: Bridge the cliff from group 1. Its height can't be measured.
        Plan: Add 2 exercises just before "Sort", at about -0.34, +0.33.
        """,
    )
    expect read_file("plan.txt") == "Print\nLoops\nNested\nLists\nSort\n"
  })
}

test "what could be chance gets no advice" with scenarios {
  with_tool(() => {
    write_file("in.csv", csv_of_grid(["Print", "Nested", "Loops", "Ifs"], """
      1111 1011 1110 1001 0111 1111 1011 1011
      """))
    write_file("course.txt", "Print\nNested\nLoops\nIfs\n")
    start = "in.csv --course course.txt --out chart.svg --plan"
    expect run_command("{start} course.txt") == refusal(1, "--plan is one of the inputs")
    expect run_command("{start} plan.txt --keep nested")
      == refusal(1, "--keep names no exercise that's shown")
    check_run(
      "in.csv --course course.txt --out chart.svg --plan plan.txt",
      """
        8 learners, 4 exercises, 32 first attempts

        #  Exercise   Difficulty  Passed
        1  Print     -0.41 ±1.64  7 of 8
        2  Nested    +1.23 ±1.43  4 of 8
        3  Loops     -0.41 ±1.64  7 of 8
        4  Ifs       -0.41 ±1.64  7 of 8

        Gap: 1.64 logits between "Print" and "Nested", with 6 learners in it. This could be chance.
        Steep step: "Nested" is 1.64 logits up from "Print". This could be chance.
        Too early: "Nested" is much harder than what follows it. This could be chance.
        Plan: No changes.
        """,
    )
    expect read_file("plan.txt") == read_file("course.txt")
  })
}

test "a cliff that could be chance, and a class with no ruler, change no plan" with scenarios {
  with_tool(() => {
    names = ["Print", "Loops", "Lists", "Sort", "Maze"]
    write_file("in.csv", csv_of_grid(names, "10... 01... ..10. ..01. 110.. ....1"))
    write_file("course.txt", "Print\nLoops\nLists\nSort\nMaze\n")
    check_run(
      "in.csv --course course.txt --out chart.svg --plan plan.txt",
      """
        6 learners, 5 exercises, 12 first attempts
        Too little links these 3 groups to share a ruler. Don't compare numbers between them.
        If first attempts decide who goes on, by a pass mark or by quitting, later exercises look too hard.

        Group 1 of 3: 3 learners, 2 exercises

        #  Exercise  Difficulty  Passed
        1  Print     0.00 ±1.41  2 of 3
        2  Loops     0.00 ±1.41  2 of 3

        No gaps, no steep steps, and nothing comes too early.
        Plan: No changes.

        Group 2 of 3: 2 learners, 2 exercises

        #  Exercise  Difficulty  Passed
        3  Lists     0.00 ±1.41  1 of 3
        4  Sort      0.00 ±1.41  1 of 2

        Cliff: This ruler is above group 1's, by an amount that can't be measured: 1 learner passed there and failed here, and nobody did the reverse. This could be chance.
        Plan: No changes.

        Group 3 of 3: 1 learner, 1 exercise

        #  Exercise       Difficulty  Passed
        5  Maze      everyone passed  1 of 1

        There's no ruler here. That takes learners who differ over which exercises they pass.
        Plan: No changes.
        """,
    )
    expect read_file("plan.txt") == read_file("course.txt")
  })
}

test "a printed chart has the findings and the advice, and the plan is saved too" with scenarios {
  with_tool(() => {
    rows = "1010 ".repeat(16) + "1100 1100 1110 1000"
    write_file("in.csv", csv_of_grid(["Hello", "Nested", "Loops", "Boss"], rows))
    write_file("course.txt", "Hello\nNested\nLoops\nBoss\n")
    outcome = run_command("in.csv --course course.txt --plan plan.txt")
    expect outcome.exit_code == 0 and read_file("plan.txt") == "Hello\nLoops\nNested\nBoss\n"
    for line in [
      `2.08 logits between "Loops" and "Nested", with 18 learners in it.`,
      `"Nested" is much harder than what follows it.`,
      `"Boss" was failed by 17 of 17 who passed "Loops".`,
      `Plan: Move "Nested" to just after "Loops".`,
      `Plan: Add 2 exercises just before "Nested", at about -0.35, +0.34.`,
      `Plan: Review "Boss", which would be a wall.`,
    ] {
      expect svg.with_plain_quotes(outcome.stdout).contains(">{line}<")
    }
  })
}

test "--keep is refused without --plan, and nothing is saved" with scenarios {
  with_tool(() => {
    write_file("in.csv", csv_of_grid(["Print", "Loops"], "10 01"))
    expect run_command("in.csv --out chart.svg --keep Loops")
      == refusal(2, "--keep needs --plan (see --help)")
    expect read_file("chart.svg") is none
  })
}

test "a plan that's refused saves nothing" with scenarios {
  (arguments, expected) = each(
    ("in.csv --plan ./in.csv", refusal(1, "--plan is one of the inputs")),
    ("- --plan in.csv", refusal(1, "--plan is one of the inputs")),
    ("in.csv --plan order", refusal(1, "--plan is one of the inputs")),
    ("in.csv --plan ./c.svg", refusal(1, "--plan is the same file as --out")),
    ("in.csv --plan p --keep loops", refusal(1, "--keep names no exercise that's shown")),
    ("in.csv --plan p --keep Video", refusal(1, "--keep names no exercise that's shown")),
    (
      "in.csv --plan p --keep Loops --keep kid-1",
      refusal(1, "--keep 2 of 2 names no exercise that's shown"),
    ),
    ("in.csv --keep Loops", refusal(2, "--keep needs --plan (see --help)")),
    ("in.csv --plan no/p", refusal(2, "\"no/p\": no such file or folder")),
  )
  old_chart: Text? = each(none, "old")
  with_tool(() => {
    write_file("order", "Print\nVideo\nLoops\n")
    if old_chart is some(text) { write_file("c.svg", text) }
    expect run_command("{arguments} --course order -o c.svg", input: two_exercises) == expected
    expect read_file("in.csv") == two_exercises and read_file("order") == "Print\nVideo\nLoops\n"
    expect read_file("c.svg") == old_chart and read_file("p") is none
  })
}
