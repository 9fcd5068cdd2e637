// The findings that the report and the chart give.
import server/scenarios { run_command }
import ../main { check_grid, with_tool }

test "the report has each exercise and each finding" with scenarios {
  with_tool(() => {
    expect run_command("in.csv -o c.svg").stdout == """
      4 learners, 2 exercises, 8 first attempts
      The course's order was guessed from the learners' paths. To set it, use --course.
      Results settled by row order alone: 1. If the file isn't oldest first, add exact times or attempt numbers.

      #  Exercise   Difficulty  Passed
      1  Print     -0.55 ±1.15  3 of 4
      2  Loops     +0.55 ±1.15  1 of 4

      Gap: 1.10 logits between "Print" and "Loops", with 4 learners in it. This could be chance.
      Steep step: "Loops" is 1.10 logits up from "Print". This could be chance.

      """
  })
}

test "--jump sets what counts as steep" with scenarios {
  with_tool(() => {
    expect run_command("in.csv --jump 1.1 -o c.svg").stdout.contains("1.10 logits between")
    expect run_command("in.csv --jump 1.11 -o c.svg").stdout.contains("No gaps")
    for jump in ["0", "-1", "nan"] { expect run_command("in.csv --jump {jump}").exit_code == 2 }
  })
}

test "what's too easy or too hard to place has no number, and needn't be a finding" with scenarios {
  check_grid(
    ["Hello", "Move", "Print", "Loops", "Boss"],
    "11100 11010 11111 10000",
    """
      4 learners, 5 exercises, 20 first attempts

      #  Exercise         Difficulty  Passed
      1  Hello       everyone passed  4 of 4
      2  Move      too easy to place  3 of 4
      3  Print            0.00 ±1.41  2 of 4
      4  Loops            0.00 ±1.41  2 of 4
      5  Boss      too hard to place  1 of 4

      No gaps, no steep steps, and nothing comes too early.
      """,
  )
}

test "two learners who get ahead don't hide a step that a hundred showed" with scenarios {
  first = "10.... ".repeat(80) + "01.... ".repeat(20) + "110... 101... "
  second = "...10. ".repeat(12) + "...01. ".repeat(3) + "...110 ...101"
  check_grid(
    ["Print", "Loops", "Lists", "Draw", "Spin", "Maze"],
    first + second,
    """
      119 learners, 6 exercises, 242 first attempts
      Too little links these 2 groups to share a ruler. Don't compare numbers between them.
      If first attempts decide who goes on, by a pass mark or by quitting, later exercises look too hard.

      Group 1 of 2: 102 learners, 3 exercises

      #  Exercise   Difficulty     Passed
      1  Print     -1.01 ±1.02  82 of 102
      2  Loops     +0.39 ±1.01  21 of 102
      3  Lists     +0.61 ±1.97     1 of 2

      Gap: 1.40 logits between "Print" and "Loops", with 100 learners in it.
      Steep step: "Loops" is 1.40 logits up from "Print".
      Plan: Add 1 exercise just before "Loops", at about -0.31.

      Group 2 of 2: 17 learners, 3 exercises

      #  Exercise   Difficulty    Passed
      4  Draw      -1.05 ±1.23  14 of 17
      5  Spin      +0.42 ±1.12   4 of 17
      6  Maze      +0.63 ±1.98    1 of 2

      Gap: 1.47 logits between "Draw" and "Spin", with 15 learners in it. This could be chance.
      Steep step: "Spin" is 1.47 logits up from "Draw". This could be chance.
      Plan: No changes.
      """,
    options: "--plan plan.txt",
  )
}

test "a bonus that two learners tried doesn't keep an early exercise from moving" with scenarios {
  check_grid(
    ["Bonus", "Nested", "Loops"],
    ".01 ".repeat(80) + ".10 ".repeat(20) + "101 011",
    """
      102 learners, 3 exercises, 206 first attempts
      If first attempts decide who goes on, by a pass mark or by quitting, later exercises look too hard.

      #  Exercise   Difficulty     Passed
      1  Bonus     +0.61 ±1.97     1 of 2
      2  Nested    +0.39 ±1.01  21 of 102
      3  Loops     -1.01 ±1.02  82 of 102

      Gap: 1.40 logits between "Loops" and "Nested", with 100 learners in it.
      Too early: "Nested" is much harder than what follows it.
      Plan: Move "Nested" to just after "Loops".
      """,
    options: "--plan plan.txt",
  )
}

test "a last exercise that everyone failed is a wall" with scenarios {
  check_grid(["Print", "Loops", "Boss"], "100 100 010 " + "110 ".repeat(9), """
    12 learners, 3 exercises, 36 first attempts

    #  Exercise       Difficulty    Passed
    1  Print         -0.35 ±1.22  11 of 12
    2  Loops         +0.35 ±1.22  10 of 12
    3  Boss      everyone failed   0 of 12

    Wall: "Boss" was failed by 10 of 10 who passed "Loops".
    """)
}

test "three fails in four make a wall of an exercise that can't be placed" with scenarios {
  check_grid(
    ["Print", "Loops", "Boss"],
    "10. 10. 01. 110 110 110 111",
    """
      7 learners, 3 exercises, 18 first attempts
      If first attempts decide who goes on, by a pass mark or by quitting, later exercises look too hard.

      #  Exercise       Difficulty  Passed
      1  Print         -0.35 ±1.22  6 of 7
      2  Loops         +0.35 ±1.22  5 of 7
      3  Boss      can't be placed  1 of 4

      Wall: "Boss" was failed by 3 of 4 who passed "Loops". This could be chance.
      """,
  )
}

test "two fails in three don't make a wall" with scenarios {
  check_grid(
    ["Print", "Loops", "Boss"],
    "10. 10. 01. 110 110 111",
    """
      6 learners, 3 exercises, 15 first attempts
      If first attempts decide who goes on, by a pass mark or by quitting, later exercises look too hard.

      #  Exercise       Difficulty  Passed
      1  Print         -0.35 ±1.22  5 of 6
      2  Loops         +0.35 ±1.22  4 of 6
      3  Boss      can't be placed  1 of 3

      No gaps, no steep steps, and nothing comes too early.
      """,
  )
}

test "walls follow the other findings, and what's too early isn't one" with scenarios {
  check_grid(
    ["Print", "Maze", "Loops", "Boss", "Finale"],
    "10000 10000 00100 101.0",
    """
      4 learners, 5 exercises, 19 first attempts
      If first attempts decide who goes on, by a pass mark or by quitting, later exercises look too hard.

      #  Exercise       Difficulty  Passed
      1  Print         -0.35 ±1.22  3 of 4
      2  Maze      everyone failed  0 of 4
      3  Loops         +0.35 ±1.22  2 of 4
      4  Boss      everyone failed  0 of 3
      5  Finale    everyone failed  0 of 4

      Too early: "Maze" is much harder than what follows it. This could be chance.
      Wall: "Boss" was failed by 1 of 1 who passed "Loops". This could be chance.
      Wall: "Finale" was failed by 2 of 2 who passed "Loops". This could be chance.
      """,
  )
}

test "one learner who passes something later doesn't take away a wall" with scenarios {
  check_grid(
    ["Print", "Loops", "Boss", "Lists"],
    "100. ".repeat(8) + "010. ".repeat(4) + "110. ".repeat(6) + "1..0 0.01",
    """
      20 learners, 4 exercises, 59 first attempts
      If first attempts decide who goes on, by a pass mark or by quitting, later exercises look too hard.

      #  Exercise       Difficulty    Passed
      1  Print         -0.23 ±1.03  15 of 20
      2  Loops         +0.46 ±1.25  10 of 18
      3  Boss      everyone failed   0 of 19
      4  Lists         -0.23 ±1.93    1 of 2

      Wall: "Boss" was failed by 10 of 10 who passed "Loops".
      Plan: Review "Boss", which would be a wall.
      """,
    options: "--plan plan.txt",
  )
}

test "a wall doesn't go by a bonus that only nine of its learners passed" with scenarios {
  check_grid(
    ["Print", "Loops", "Bonus", "Boss"],
    "10.0 ".repeat(8) + "01.0 ".repeat(4) + "1110 ".repeat(9) + ".10. .10. .10. .01. .01.",
    """
      26 learners, 4 exercises, 82 first attempts
      If first attempts decide who goes on, by a pass mark or by quitting, later exercises look too hard.

      #  Exercise       Difficulty    Passed
      1  Print         -0.60 ±1.02  17 of 21
      2  Loops         +0.10 ±0.73  16 of 26
      3  Bonus         +0.50 ±1.28  11 of 14
      4  Boss      everyone failed   0 of 21

      Wall: "Boss" was failed by 13 of 13 who passed "Loops".
      Plan: Review "Boss", which would be a wall.
      """,
    options: "--plan plan.txt",
  )
}
