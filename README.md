# Lessons and Learners Ruler

This command shows a teacher where a coding course gets hard too quickly. Pass rates can't show that,
because only strong students reach the later exercises. So the command takes each learner's first
attempt at each exercise, works out how hard the exercises really are, and draws a chart. It can also
suggest a gentler order for the course.

## Making a chart
Run these two lines in this folder. The first builds the command, and the second charts a made-up class.

    stet build
    tmp/main examples/attempts.csv --course examples/course.txt --out tmp/chart.svg

That saves the chart as tmp/chart.svg, which a web browser can open. It also prints a report, of which
this is a part:

    220 learners, 16 exercises, 2,479 first attempts
    ...
     #  Exercise                     Difficulty      Passed
     1  Say hello               everyone passed  220 of 220
     2  Move the cat                -2.71 ±0.47  195 of 220
    ...
     5  Repeat ten times            -1.28 ±0.37  150 of 203
     6  Nested loops                +1.38 ±0.37   55 of 197
     7  Keep a score                -1.06 ±0.37  136 of 188
    ...
    16  Recursive snowflake     everyone failed     0 of 43

    Gap: 1.77 logits between "Guess my number" and "Make a function", with 74 learners in it.
    Steep step: "Nested loops" is 2.66 logits up from "Repeat ten times".
    Steep step: "Make a function" is 1.77 logits up from "Guess my number".
    Too early: "Nested loops" is much harder than what follows it.
    Wall: "Recursive snowflake" was failed by 10 of 10 who passed "Escape the maze".

To chart your own class, give it a CSV file like this one, or `-` to read from standard input:

    learner,exercise,passed
    1,Move the cat,1
    1,Nested loops,0
    2,Move the cat,0
    2,Nested loops,1

`--course` names a file that lists the exercises in order, one on each line. Without it, the order is
guessed. Without `--out`, the command prints the chart's SVG in place of the report.

## Reading the chart
**The ruler** is one scale for both skill and difficulty. Bars on its left count the learners at each
level of skill, and the exercises are on its right, with the hardest at the top. Beside them, a line
called the climb joins the exercises in the course's order. The numbers come from a Rasch model, in which
the chance of passing depends on skill minus difficulty, so they aren't misled when weaker learners leave.

**A logit** is the ruler's unit, and 0 is the ruler's average exercise. A learner who is level with an
exercise has an even chance of passing it at the first try. The chance is 27% for a learner who is one
logit below it, and 73% for one who is one logit above. The number after ± is a difficulty's margin, and
the true difficulty is within it about 95 times in 100. An exercise that everyone passed, or everyone
failed, has no difficulty, and is shown beyond the scale.

**A finding** is a place in the course that's worth a look. The chart highlights it, and the report has a
line for it. A *jump* is the smallest difference that counts. It's one logit, unless you give another,
as in `--jump 0.7`.

- A **gap** is a stretch of the ruler, at least a jump long, that has no exercise in it.
- A **steep step** is an exercise that's a jump harder than the hardest so far.
- An exercise is **too early** if it's a jump harder than most of the next five on its ruler.
- A **wall** is an exercise that has no difficulty, and stops most of those who were ready for it.
- A **cliff** means that one ruler is above another by an unknown amount. Groups of exercises get
  separate rulers unless their results link them both ways, and a cliff is a link that runs one way.

A question mark on the chart, or "This could be chance", means that there are too few attempts to be sure.

## Planning a gentler course
`--plan PATH` saves the whole course in a better order, as a list that `--course` reads.

    tmp/main examples/attempts.csv --course examples/course.txt --out tmp/chart.svg --plan tmp/plan.txt

Advice then follows each group's findings, in the report and the chart:

    Plan: Move "Nested loops" to just after "Shopping list".
    Plan: Add 1 exercise just before "Make a function", at about +0.42.
    Plan: Review "Recursive snowflake", which would be a wall.

Check each move before you make it. `--keep NAME` makes an exercise stay where it is. Give it once for
each name, which has to be that of an exercise that's shown.

A ruler with a move or an addition gets a second climb, in the planned order. Exercises keep today's
numbers, movers are squares, and additions are hollow. All else still describes today's course.

## Charting only this term
`--since WHEN` leaves out the attempts made before WHEN, and a caution counts those rows. The chart,
the report, a guessed order and a plan go by what's left, so `--course` needn't list a retired exercise.

Write WHEN as the file's times are: `2027-01-04`, which is midnight UTC, `2027-01-04T09:00:00+01:00`,
or a whole number. Seconds may be left out, but a zone needs a time of day. An attempt exactly at WHEN
stays. It's refused if the file has no times, or the other kind, or if nothing is left to count.

A retry still doesn't count. If a learner first tried an exercise before WHEN, none of their attempts
at it counts, even if they're numbered afresh, and the later ones are in no caution. If a reworked
exercise is really a new one, give it a new name.

## The finer rules
NOTES.md has the rest of them.

### Which attempts count
Only a learner's first attempt at an exercise counts. That goes by a `time` or `timestamp` column if
there is one, then by an `attempt` column, and then by the order of the rows. Other columns, such
as `date`, are ignored. The time is *when* it was tried, and not how long it took. A file is refused
if it has both `time` and `timestamp`, or if an earliest attempt has a higher number than a later one.

A caution counts the results that row order alone settled: those with another row, of the opposite
result, that neither time nor number tells apart. They're only right if the file is oldest first.

0 and 1 can both number a first attempt, but a row numbered 2 or more never counts. If a learner has
only such rows for an exercise, they're left out, and a caution says how many. A learner or an
exercise with nothing left is treated as absent, and a file with nothing left is refused.

If you join two exports, give them the same columns and remove the second header, or the file is refused.

In a guessed order, the earlier of two exercises is the one that most of those who tried both took
first. So give `--course` if your rows are out of order, and have no times or only the day.

### What counts as a finding
- An exercise is "too hard to place" or "too easy to place" if the learners who are on the ruler all
  failed it, or all passed it, though others didn't. It's beyond the scale too. It "can't be placed" if
  none of them tried it.
- An exercise that's beyond the top counts as harder than all that follow it, and so is too early, if
  someone who failed it passed a later one on that ruler.
- The hardest exercise so far is never one that came too early. The name at the top of a steep step is
  tagged "steep", unless it's too early itself.
- A wall is beyond the top or "can't be placed", and isn't too early. Of those who tried it and passed
  the hardest so far on its ruler, at least three in four failed it. Here that's the hardest that ten or
  more of its learners passed, if there is one. If it would be a wall beyond chance, and its being too
  early could be chance, it's a wall and isn't too early.
- A difference is beyond chance if the two margins don't meet, or if it's more than three standard
  errors of that difference itself. Exercises that few tried widen every margin on their ruler, but not
  that error.

### What the plan does
An exercise moves if it has a difficulty and is too early beyond chance. It goes later, to where its
ruler next gets as hard without being too early, or else to the ruler's end. All others keep their
order. The rest of the advice is for what the new order would leave beyond chance: cliffs to bridge,
walls and early exercises to review, and exercises to add on a steep step, one for each whole jump.

### What's never replaced
Neither `--out` nor `--plan` will replace an input, or a file that holds just what was piped in, whatever
name the pipe goes by. They can't be the same file as each other.

## Limits
- Later exercises look too hard if *the first attempts themselves* decide who goes on. The file can't show
  that, so there's a caution unless everyone tried everything. In simulations, a lesson that's unlocked by
  passing four of five exercises looks about a logit too hard, and with seven of ten, it's 0.4. If one fail
  in ten ends a learner's course, the ruler stretches by about a tenth, and if three in ten do, by a third.
  If every fail does, there's no ruler. Margins and standard errors are approximate, and don't allow for this.
- The guessed order can be backward if only a later exercise numbers its attempts from 0 and there are no
  exact times. `--course` avoids it.
- A steep step starts from the hardest exercise so far, even if few tried that, so it can be missed or
  called chance.
- A wall can be missed if its few passers take it into another group, or if two groups share it. Row order
  can settle which group gets it.
- A class with no ruler, and a jump up from what everyone passed, get no finding, so "Plan: No changes."
  isn't an all-clear there.
- The plan knows no prerequisites, and it may move a lesson to after its own run of easy revision. Use
  `--keep` for such lessons.
- The plan bridges a cliff even where the course goes down it.
- Two stray quotes in an ignored column swallow the rows between them.
- A learner's id that's in the exercise column is taken for an exercise's name. So is one that's a line of
  the course list, which `--plan` copies.
- `--plan x.svg > x.svg` loses the chart.
- Ten million attempts at 100 exercises take 5 to 20 seconds and 3.3 GB. 3,000 exercises on one ruler take
  two minutes, and can take well over that if learners skip some. Twice as many take eight times as long.

## What's proved, and what's tested
A rule that's proved holds for every input, and one that's tested has held for the inputs that were tried.
The proofs cover what's worked out between reading the files and showing the results, in runs that get
as far as a chart. Reading the files, the difficulties and skills themselves, and drawing are only tested.

This is proved of the attempts:
- Each learner's earliest row at an exercise counts, unless it's numbered 2 or more or is before
  `--since`. No other row counts, and nor does one whose attempt number is higher than another of theirs
  at that exercise. A row that's found to be bad stops the command.
- No attempt before `--since` counts, and no retry counts in its place. If no row is before it, no first
  attempt is lost. That the output is then just the same is only tested.
- Three of the cautions' counts are exact: rows before `--since`, other rows that are retries with no first
  attempt in the file, and results settled by row order. That every row reaches the count, just once, is
  only tested.

This is proved of the rulers:
- Each exercise with an attempt that counts is in exactly one group, with its own name and its own
  position in the course. Its totals are of just its attempts that count.
- An exercise that everyone passed is beyond the bottom, and one that everyone failed is beyond the top.
  Neither has a difficulty.
- No group has two exercises, or a learner and an exercise, that no chain of attempts links. That a link
  which runs only one way leaves two rulers apart is only tested.
- Exercises have difficulties on the same ruler if learners link them in a circle, each failing one and
  passing the next. This relies on one fact about a library's answer, which is checked on every run.
- The gaps, steep steps, early exercises and walls that are found in a group are exactly those that the
  rules above describe, each once. A wall has the right counts, and no difficulty. An exercise is only
  judged in the group that it's shown with.
- A gap or a step "could be chance" just when its ends' margins meet and it's within three of its own
  standard errors, and a wall just when it counts fewer than ten fails. An early exercise could be, unless
  it's a jump above most of the next five, beyond chance, or it's beyond the top and ten or more who failed
  it passed a later one. What has a wall's share of fails, and at least ten, is always found beyond chance,
  as a wall or as too early.
- The places worked out for the names beside a ruler are at least a line apart.

This is proved of the plan:
- Just the exercises that the rule describes are chosen to move. Each is given the place that it
  describes, later on the same ruler. That there is such a place is checked on every run.
- The new order has each of the course's names exactly once, and nothing overtakes a name that isn't
  chosen to move. That the chosen ones do end up in their places, easiest first, is only tested.
- Each exercise that would be a wall, too early or steep beyond chance gets the first advice that
  applies, and no other gets any. Just the cliffs beyond chance get a bridge. The exercises to add split
  a step on one ruler into parts of at most a jump, though a part of exactly a jump is still steep. That
  the advice goes by the same order as the saved plan is only tested.

It's also proved that the chart and the report are given the groups and the three counts that came from
the file, and that nothing is saved until the checks of `--out`, `--plan`, `--since` and `--keep` pass.
Each input's contents are given to a check of the outputs before they're used.

The rest is only tested:
- Tests check how rows, cells, times and WHEN are read, which rows are bad or are headers, which inputs
  are piped, what those four checks refuse, and that the findings and the plan go by the `--jump` and
  `--keep` that you gave.
- They check that rows that don't count change nothing but the cautions, except that one before `--since`
  rules out its retries. A learner or an exercise that has only such rows is absent.
- They check that the course's order follows `--course`, or else the learners' paths.
- They check the difficulties, margins, errors of differences and skills, which are fitted by conditional
  maximum likelihood, on exact small cases and on simulated courses with known difficulties.
- They check which exercises are too hard or too easy to place, which group they're shown with, how many
  who failed one passed a later one, and which cliffs are found.
- They check which cautions appear, all wording, the histogram, and that `--course` reads a saved plan
  back. They read the SVG, to see where names, bars and highlights are drawn.
- They check that no learner's id is shown, and that valid input gives a chart. Indexes, whole-number
  arithmetic and that the fit settles are checked on every run.

## Changing the program
`stet test --scripts` runs the tests, and `stet prove` checks the proofs. src/main.stet takes the data
through these modules, in this order:

1. `gradebook` reads the file and keeps the first attempts, and `course` settles the exercises' order.
2. `groups` decides what can share a ruler, `fit` measures it, and `panels` holds each group's results.
3. `findings` judges a panel, and `plan` reorders it.
4. `chart` draws the results, and `report` puts them into words.

A module's tests are beside it. Those in src/end_to_end/ run the whole command on a simulated machine,
and the scripts in test/ run the built one.
