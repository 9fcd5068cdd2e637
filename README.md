# Lessons and Learners Ruler

Pass rates mislead when only strong students reach the later exercises. This command fits a Rasch
model to first attempts, and draws an SVG with learners on one side of a ruler and exercises on the
other. It shows where the course jumps too steeply.

    stet build
    tmp/main examples/attempts.csv --out tmp/chart.svg
    tmp/main examples/attempts.csv --course examples/course.txt --jump 0.7 > tmp/chart.svg
    tmp/main examples/attempts.csv --out tmp/chart.svg --plan tmp/plan.txt

With `--out` it saves the chart and prints a report. Without it, it prints the SVG. The example's
class is made up. Neither `--out` nor `--plan` will replace an input, or a file that holds just what
was piped in, whatever name the pipe goes by.

## Input
A CSV file, or `-` for standard input:

    learner,exercise,passed
    1,Move the cat,1
    1,Nested loops,0
    2,Move the cat,0
    2,Nested loops,1

If you join two exports, give them the same columns and remove the second header, or it's refused.

Only a learner's first attempt at an exercise counts. That goes by a `time` or `timestamp` column if
there is one, then by an `attempt` column, and then by the order of the rows. Other columns, such
as `date`, are ignored. The time is *when* it was tried, and not how long it took. A file is refused
if it has both `time` and `timestamp`, or if an earliest attempt has a higher number than a later one.

A caution counts the results that row order alone settled: those with another row, of the opposite
result, that neither time nor number tells apart. They're only right if the file is oldest first.

0 and 1 can both number a first attempt, but a row numbered 2 or more never counts. If a learner has
only such rows for an exercise, they're left out, and a caution says how many. A learner or an
exercise with nothing left is treated as absent, and a file with nothing left is refused.

`--course` names a file with the exercises in order, one on each line. Without it, the order is
guessed: of two exercises, the earlier is the one that most of those who tried both took first. So
give it if your rows are out of order, and have no times or only the day.

## Charting only this term
`--since WHEN` leaves out the attempts made before WHEN, and a caution counts those rows. The chart,
the report, a guessed order and a plan go by what's left, so `--course` needn't list a retired exercise.

Write WHEN as the file's times are: `2027-01-04`, which is midnight UTC, `2027-01-04T09:00:00+01:00`,
or a whole number. Seconds may be left out, but a zone needs a time of day. An attempt exactly at WHEN
stays. It's refused if the file has no times, or the other kind, or if nothing is left to count.

**A retry still doesn't count.** If a learner first tried an exercise before WHEN, none of their
attempts at it counts, even if they're numbered afresh. The later ones are in no caution. If a reworked
exercise is really a new one, give it a new name.

## Reading the chart
The unit is the logit, and 0 is the ruler's average exercise. A learner who is level with an exercise
has an even chance of passing it. A *jump* is one logit, unless `--jump` says otherwise.

- **Gap:** no exercise lies in a stretch of at least a jump.
- **Too early:** an exercise is a jump harder than most of the next five on its ruler. One that's
  beyond the top of the scale counts as harder than them all, if someone who failed it passed a
  later one on that ruler.
- **Steep step:** an exercise is a jump above the hardest so far, leaving out any that came too early.
  Its name is tagged "steep", unless it's too early itself.
- **Wall:** an exercise is beyond the top or "can't be placed", and isn't too early. And of those who
  tried it and passed the hardest so far on its ruler, at least three in four failed it. Here that's the
  hardest that ten or more of its learners passed, if there is one. If it would be a wall beyond chance,
  and its being too early could be chance, it's a wall and isn't too early.
- **A question mark** means that there are too few attempts to rule out chance. A difference is beyond
  chance if the two margins don't meet, or if it's more than three standard errors of that difference
  itself. Exercises that few tried widen every margin on their ruler, but not that error.
- **Beyond the scale:** everyone passed it or everyone failed it, so it has no difficulty. It's "too
  hard to place" or "too easy to place" if that's true of just the learners who are on the ruler.
- **Groups** get separate rulers unless their results link them both ways. A **cliff** is a link
  that runs one way, so that one ruler is above another by an unknown amount.

The fit, by conditional maximum likelihood, isn't misled when weaker learners leave. But it is if
*the first attempts themselves* decide who goes on. The file can't show that, so there's a caution
unless everyone tried everything. In simulations:
- If a lesson is unlocked by passing four of the first five exercises, it looks about a logit too
  hard, which can show as a gap and a steep step. With seven of ten, it's 0.4.
- If one fail in ten ends a learner's course, the ruler stretches by about a tenth, and if three in
  ten do, by a third. If every fail does, there's no ruler.

Margins and standard errors are approximate, and don't allow for that.

Ten million attempts at 100 exercises take 5 to 20 seconds and 3.3 GB. 3,000 exercises on one ruler
take two minutes, and twice as many take eight times as long.

## Planning a gentler course
`--plan PATH` saves the whole course in a better order, as a list that `--course` reads. Advice
follows each group's findings, in the report and the chart:

    Plan: Move "Nested loops" to just after "Shopping list".
    Plan: Add 1 exercise just before "Make a function", at about +0.42.
    Plan: Review "Recursive snowflake", which would be a wall.

An exercise moves if it has a difficulty and is too early beyond chance. It goes later, to where its
ruler next gets as hard without being too early, or else to the ruler's end. All others keep their
order. The rest of the advice is for what the new order would leave beyond chance: cliffs to bridge,
walls and early exercises to review, and exercises to add on a steep step, one for each whole jump.

Check each move before you make it:
- **The plan knows no prerequisites.** If later lessons build on an exercise, `--keep NAME` makes it
  stay. Give it once for each name.
- **A run of easy revision makes what precedes it look early,** so the plan may move a lesson to after
  its own revision. Keep that too.

A ruler with a move or an addition gets a second climb, in the planned order. Exercises keep today's
numbers, movers are squares, and additions are hollow. All else still describes today's course.

`--plan` can't be the same file as `--out`, and `--keep` has to name an exercise that's shown.

## What's proved, and what's tested
The proofs cover what's worked out between reading the files and showing the results, in runs that get
as far as a chart. Reading, the fit's numbers and showing are only tested, as the last list says.

Proved of the attempts:
- **First attempts.** Each learner's earliest row at an exercise counts, unless it's numbered 2 or more
  or is before `--since`. No other row counts, and nor does one whose attempt number is higher than
  another of theirs at that exercise. A row that's found to be bad stops the command.
- **This term.** No attempt before `--since` counts, and no retry counts in its place. If no row is
  before it, no first attempt is lost. That the output is then just the same is only tested.
- **Cautions.** Three counts are exact: rows before `--since`, other rows that are retries with no first
  attempt in the file, and results settled by row order. That every row reaches the count, just once, is
  only tested.

Proved of the rulers:
- **Every exercise, once.** Each exercise with an attempt that counts is in exactly one group, with its
  own name and its own position in the course. Its totals are of just its attempts that count.
- **Beyond the scale.** An exercise that everyone passed is beyond the bottom, and one that everyone
  failed is beyond the top. Neither has a difficulty.
- **Separate rulers.** No group has two exercises, or a learner and an exercise, that no chain of
  attempts links. That a link which runs only one way leaves two rulers apart is only tested.
- **Shared rulers.** Exercises have difficulties on the same ruler if learners link them in a circle,
  each failing one and passing the next. This relies on one fact about a library's answer, which is
  checked on every run.
- **Findings.** The gaps, steep steps, early exercises and walls that are found in a group are exactly
  those that the rules above describe, each once. A wall has the right counts, and no difficulty. An
  exercise is only judged in the group that it's shown with, so a wall for another group can be missed.
- **Chance.** A gap or a step "could be chance" just when its ends' margins meet and it's within three
  of its own standard errors, and a wall just when it counts fewer than ten fails. An early exercise could
  be, unless it's a jump above most of the next five, beyond chance, or it's beyond the top and ten or more
  who failed it passed a later one. What has a wall's share of fails, and at least ten, is always found
  beyond chance, as a wall or as too early. These are rules of thumb: a step starts from the hardest so
  far even if few learners tried that, so it can still be missed or called chance.
- **Room for names.** The places worked out for the names beside a ruler are at least a line apart.

Proved of the plan:
- **Moves.** Just the exercises that the rule describes are chosen to move. Each is given the place that
  it describes, later on the same ruler. That there is such a place is checked on every run.
- **The new order** has each of the course's names exactly once, and nothing overtakes a name that isn't
  chosen to move. That the chosen ones do end up in their places, easiest first, is only tested.
- **Advice.** Each exercise that would be a wall, too early or steep beyond chance gets the first advice
  that applies, and no other gets any. Just the cliffs beyond chance get a bridge. The exercises to add
  split a step on one ruler into parts of at most a jump, though a part of exactly a jump is still steep.
  That the advice goes by the same order as the saved plan is only tested.

It's also proved that the chart and the report are given the groups and the three counts that came from
the file, and that nothing is saved until the checks of `--out`, `--plan`, `--since` and `--keep` pass.
The first two are made with the contents of each input.

Only tested:
- **Reading:** the file's rows, cells and times, which rows are bad or are headers, WHEN, which inputs are
  piped, what those four checks refuse, and that the findings and the plan go by the `--jump` and `--keep`
  that you gave.
- **Rows that don't count** change nothing but the cautions, except that one before `--since` rules out
  its retries. A learner or an exercise that has only such rows is absent.
- **The course's order** follows `--course`, or else the learners' paths.
- **The fit:** the difficulties, margins, errors of differences and skills that the findings and the
  plan go by. The tests use exact small cases, and simulated courses with known difficulties.
- **What's off the scale:** which exercises are too hard or too easy to place, which group they're shown
  with, how many who failed one passed a later one, and finding cliffs.
- **Showing:** which cautions appear, all wording, the histogram, and writing the plan so that `--course`
  reads it back. Tests read the SVG, and check where names, bars and highlights are drawn.
- **No learner's id is shown.** But an id that's in the exercise column is taken for an exercise's name,
  and so is one that's a line of the course list, which `--plan` copies.
- **Valid input gives a chart.** Indexes, whole-number arithmetic and that the fit settles are checked
  on every run.
