# Notes

## Open questions
None.

## Rules that always hold
1. Only a learner's first attempt at an exercise counts, and never a row that's numbered as a retry.
   A later retry of a counted attempt changes nothing but the caution about row order.
   `--since` never makes a retry count: the first attempt is the first in the whole file.
2. An exercise that everyone passed, or everyone failed, is shown beyond the scale with no number.
3. Groups with no exercise linking them are never on the same ruler.
4. A late exercise doesn't look easy just because only strong learners reached it.
5. Every gap, steep step, wall and exercise that comes too early is highlighted, and nothing else is.
   No wall gets a difficulty.
6. Every exercise with a first attempt is named, and no name on a ruler covers another.
7. No learner's id appears in anything that the command prints or saves.
8. A saved plan has every name in the course exactly once. Only an exercise that has a difficulty, is
   too early beyond chance and isn't kept moves, and only later among those that stay.
9. No advice compares numbers across rulers, or gives a difficulty to an exercise that has none.
10. Every steep step, wall, cliff and early exercise that would remain beyond chance gets advice.
11. No attempt made before `--since` counts. If no row is before it, it changes nothing in the chart,
    the report or the plan.
12. No input file is replaced, nor any file that holds just what was piped in.
13. A header never counts as an attempt.

## Other rules
- Names are trimmed, and then have to match exactly: "loops" and "Loops" are two exercises.
- A bad row stops the command, with its line number, even if it would have been left out as a retry
  or by `--since`. So do times and attempt numbers that disagree.
- A later row is a header if it has the cells learner, exercise and passed, whatever its others are. If
  it can't be split as the first header is, the refusal says that instead, with the same line number.
- A file's separator is the comma, semicolon, tab or bar that makes its first row a header.
- A learner's id or an exercise's name can't have a line break, since stray quotes would otherwise
  turn whole rows into a name.
- A line that's repeated in a course list is only quoted if it's a tried exercise's name.
- Times are compared to the microsecond. `--since` is trimmed and read just as a time in the file is.
- A time with no zone is UTC. One file can't mix dates and numbers as its times.
- A retry at or after `--since` is only in the caution about retries if its first attempt is nowhere
  in the file, which is what that caution says.
- Where learners' paths don't settle the guessed order, the exercise that was tried first comes first.
  A majority is only overruled if majorities form a circle.
- A course list has to name each tried exercise once. Untried ones keep their numbers, but aren't shown.
  One that has only retries counts as untried.
- An exercise that everyone passed, or everyone failed, doesn't link two groups. It's shown once,
  with the ruler on which most of its learners have a skill. A class with no ruler of its own is
  shown beside one that it shares any exercise with, off the scale.
- Learners who passed or failed all that they tried on a ruler are counted beyond it, with no skill.
- An exercise above a cliff is never too early for those below it.
- A cliff "could be chance" if fewer than ten learners are behind it.
- The difference that's compared with three of its standard errors is that of the printed difficulties.
- If two exercises tie as the hardest so far, a steep step or a wall goes by the later one.
- A wall counts everyone who passed that exercise and tried the wall, even those with no skill.
  Walls follow their own group's other findings, in the course's order.
- Whenever a learner lacks a first attempt at an exercise that's shown, even in another group, the
  report and the chart caution that later exercises may look too hard.
- The cautions come in this order: separate groups, a guessed order, rows before `--since`, retries
  left out, results settled by row order, and who goes on. Each is whole on a line of its own.
- A long name is cut short beside the ruler, and is whole in its tooltip. In a finding or in advice it's
  whole too, and a word is only broken if it's wider than a line.
- The name at the top of a steep step is tagged "steep" or "steep?", unless it's too early.
- A mover looks for the first later exercise on its ruler that's at least as hard and isn't too early
  at all, going by today's findings. It lands just after the last one before that which is on its
  ruler and stays, or after the ruler's last if there's no such exercise. Movers that land together go
  easiest first, and ties keep their order. The new order gets no second round of moves.
- A group's advice follows its findings: moves, then cliffs beyond chance, then one line for each
  exercise that would be a wall, too early or the top of a steep step, if any of those is beyond chance.
  The line is for the first of the three that applies. Gaps get none. Groups keep today's numbers.
- A steep step gets as many additions as it has whole jumps. Their targets split it evenly, and are
  rounded to a hundredth toward the easier end.
- The planned climb has only the ruler's exercises and additions. With more than 56, it goes on in
  further strips of the same scale, so that each keeps its number.
- A line of the course list is taken for an exercise's name. An untried one is in the saved plan, and
  nowhere else.
- A `--keep` name is trimmed, and has to be an exercise that's shown. If it isn't, it's not quoted,
  since it could be a learner's id.
- An input counts as piped if it's `-`, or if its name doesn't lead to an ordinary file that's still
  there. A mere copy of an ordinary input may be replaced, even after `/dev/stdin < FILE`.
- `--out` and `--plan` can't be the same file, even a new one. A refusal saves nothing.
- The plan is saved before the chart, so if it can't be written, there's no chart or report.
- The exit code is 1 for input that can't be used, and 2 for a wrong option or a file that can't be
  read or written, which includes a course list that isn't UTF-8, and `--keep` without `--plan`.
