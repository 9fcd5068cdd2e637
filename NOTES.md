# Notes

## Open questions
None.

## Rules that always hold
1. Only a learner's first attempt at an exercise counts, and never a row that's numbered as a retry.
   A later retry of a counted attempt changes nothing but the caution about row order.
2. An exercise that everyone passed, or everyone failed, is shown beyond the scale with no number.
3. Groups with no exercise linking them are never on the same ruler.
4. A late exercise doesn't look easy just because only strong learners reached it.
5. Every gap, steep step, wall and exercise that comes too early is highlighted, and nothing else is.
   No wall gets a difficulty.
6. Every exercise with a first attempt is named, and no name on a ruler covers another.
7. No learner's id appears in anything that the command prints or saves.

## Other rules
- Names are trimmed, and then have to match exactly: "loops" and "Loops" are two exercises.
- A bad row stops the command, with its line number, even if it would have been left out as a retry.
- A learner's id or an exercise's name can't have a line break, since stray quotes would otherwise
  turn whole rows into a name.
- A line that's repeated in a course list is only quoted if it's a tried exercise's name.
- Times are compared to the microsecond.
- A time with no zone is UTC. One file can't mix dates and numbers as its times.
- Where learners' paths don't settle the guessed order, the exercise that was tried first comes first.
  A majority is only overruled if majorities form a circle.
- A course list has to name each tried exercise once. Untried ones keep their numbers, but aren't shown.
  One that has only retries counts as untried.
- An exercise that everyone passed, or everyone failed, doesn't link two groups. It's shown once,
  with the ruler on which most of its learners have a skill. A class with no ruler of its own is
  shown beside one that it shares any exercise with, off the scale.
- Learners who passed or failed all that they tried on a ruler are counted beyond it, with no skill.
- An exercise above a cliff is never too early for those below it.
- A cliff "could be chance" if fewer than ten learners are behind it.
- If two exercises tie as the hardest so far, a steep step or a wall goes by the later one.
- A wall counts everyone who passed that exercise and tried the wall, even those with no skill.
  Walls follow their own group's other findings, in the course's order.
- Whenever a learner lacks a first attempt at an exercise that's shown, even in another group, the
  report and the chart caution that later exercises may look too hard.
- The cautions come in this order: separate groups, a guessed order, retries left out, results
  settled by row order, and who goes on. Each is whole on a line of its own.
- A long name is cut short beside the ruler, and is whole in its tooltip.
- `--out` refuses to replace a file that's named as an input, or that holds just what came by
  standard input.
- The exit code is 1 for input that can't be used, and 2 for a wrong option or a file that can't be
  read or written, which includes a course list that isn't UTF-8.
