# Lessons and Learners Ruler

Pass rates mislead when only strong students reach the later exercises. This command fits a Rasch
model to first attempts, and draws an SVG with learners on one side of a ruler and exercises on the
other. It shows where the course jumps too steeply.

    stet build
    tmp/main examples/attempts.csv --out tmp/chart.svg
    tmp/main examples/attempts.csv --course examples/course.txt --jump 0.7 > tmp/chart.svg

With `--out` it saves the chart and prints a report. Without it, it prints the SVG. The example's
class is made up.

## Input
A CSV file, or `-` for standard input:

    learner,exercise,passed
    1,Move the cat,1
    1,Nested loops,0
    2,Move the cat,0
    2,Nested loops,1

Only a learner's first attempt at an exercise counts. That goes by a `time` or `timestamp` column if
there is one, then by an `attempt` column, and then by the order of the rows.

`--course` names a file with the exercises in order, one on each line. Without it, the order is
guessed from the learners' paths, so give it if your rows are out of order and have no times.

## Reading the chart
The unit is the logit, and 0 is the ruler's average exercise. A learner who is level with an exercise
has an even chance of passing it. A *jump* is one logit, unless `--jump` says otherwise.

- **Gap:** no exercise lies in a stretch of at least a jump.
- **Too early:** an exercise is a jump harder than most of the next five on its ruler. One that's
  beyond the top of the scale counts as harder than them all.
- **Steep step:** an exercise is a jump above the hardest so far, leaving out any that came too early.
- **A question mark** means that there are too few attempts to rule out chance.
- **Beyond the scale:** everyone passed it or everyone failed it, so it has no difficulty. It's "too
  hard to place" or "too easy to place" if that's true of just the learners who are on the ruler.
- **Groups** get separate rulers unless their results link them both ways. A **cliff** is a link
  that runs one way, so that one ruler is above another by an unknown amount.

The fit, by conditional maximum likelihood, isn't misled when weaker learners leave. But leaving
*right after a fail* stretches the ruler: in simulations, by about a tenth if one fail in ten ends a
learner's course, and by a third if three in ten do. Margins are approximate.

Ten million attempts at 100 exercises take about 10 seconds. 3,000 exercises on one ruler take two minutes.

## What's proved, and what's tested
Proved:
- Of the attempts that were read, exactly one counts for each learner and exercise, and it's the
  earliest. Reading the file and its times is only tested.
- An exercise whose results are all passes has no difficulty and is beyond the bottom, and one whose
  results are all fails is beyond the top. Gathering the results and drawing them are only tested.
- Learners and exercises that no chain of attempts links are labeled as different groups. Building
  a ruler from each label is only tested.
- The gaps found in a list of difficulties are exactly its gaps. An exercise on the ruler is too
  early exactly when the rule above says so, given what follows it.
- The rows beside a ruler are placed a line apart, within its height.

Only tested: the fit and its margins (against exact small cases, and simulated courses with known
difficulties), the guessed order, steep steps, cliffs, the SVG, and that no learner's id is shown.
Indexes and whole-number arithmetic are checked at run time where they aren't proved.
