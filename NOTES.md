# Notes

## Open questions
None.

## Rules that always hold
1. Only a learner's first attempt at an exercise counts, and that's the first in the whole file. A header,
   a row that's numbered as a retry and an attempt made before `--since` never count.
2. A later retry of a counted attempt changes nothing but the caution about row order, and a `--since`
   that no row is before changes nothing at all.
3. No difficulty is invented. An exercise that everyone passed, or everyone failed, is shown beyond the
   scale with no number. No wall has a difficulty, and no advice gives one to an exercise that has none.
4. Groups with no exercise linking them are never on the same ruler, and no advice compares numbers
   across rulers.
5. A late exercise doesn't look easy just because only strong learners reached it.
6. Every gap, steep step, wall and exercise that comes too early is highlighted, and nothing else is.
7. Every exercise with a first attempt is named, and no name on a ruler covers another.
8. No learner's id appears in anything that the command prints or saves.
9. A saved plan has every name in the course exactly once. Only an exercise that has a difficulty, is
   too early beyond chance and isn't kept moves, and only later among those that stay.
10. Every steep step, wall, cliff and early exercise that would remain beyond chance gets advice.
11. No input file is replaced, nor any file that holds just what was piped in.

## Other rules

### Reading
- Names are trimmed, in the files and in `--keep`, and then have to match exactly: "loops" and "Loops"
  are two exercises.
- A learner's id or an exercise's name can't have a line break, since stray quotes would otherwise
  turn whole rows into a name.
- A row is a header if it has the cells learner, exercise and passed, whatever its others are. The
  separator is the comma, semicolon, tab or bar that makes the first row one.
- A bad row stops the command, with its line number, even if it would have been left out as a retry
  or by `--since`. So do times and attempt numbers that disagree. If a second header can't be split as
  the first is, the refusal says that, and doesn't call it a header.
- A time is trimmed and compared to the microsecond, in the file and in `--since`. One with no zone is
  UTC. One file can't mix dates and numbers as its times.
- A course list has to name each tried exercise once. An untried one, or one that has only retries,
  takes up a number and is in the saved plan, but is nowhere else.
- Where learners' paths don't settle the guessed order, the exercise that was tried first comes first.
  A majority is only overruled if majorities form a circle.

### Groups and findings
- Each learner is counted in just one group, even if they tried another's exercises. If they passed or
  failed all that they tried on their own group's ruler, they're counted beyond it, with no skill.
- An exercise that everyone passed, or everyone failed, doesn't link two groups. It's shown once,
  with the ruler on which most of its learners have a skill. A class with no ruler of its own is
  shown beside one that it shares any exercise with, off the scale.
- An exercise above a cliff is never too early for those below it.
- A cliff "could be chance" if fewer than ten learners are behind it.
- The difference that's compared with three of its standard errors is that of the printed difficulties.
- If two exercises tie as the hardest so far, a steep step or a wall goes by the later one.
- A wall counts everyone who tried it and passed the exercise that it goes by, even those with no skill.

### The plan
- A mover looks for the first later exercise on its ruler that's at least as hard and isn't too early
  at all, going by today's findings. It lands just after the last one before that which is on its
  ruler and stays, or after the ruler's last if there's no such exercise. Movers that land together go
  easiest first, and ties keep their order. The new order gets no second round of moves.
- A group's advice has moves, then cliffs, and then one line for each exercise that would be a wall, too
  early or the top of a steep step, if any of those is beyond chance. The line is for the first of the
  three that applies. Gaps get none.
- The targets of the exercises to add split their step evenly, and are rounded to a hundredth toward
  the easier end.
- The planned climb has only the ruler's exercises and additions. With more than 56, it goes on in
  further strips of the same scale, so that each keeps its number.

### Showing and saving
- The cautions come in this order: separate groups, a guessed order, rows before `--since`, retries
  left out, results settled by row order, and who goes on. Each is whole on a line of its own.
- Walls follow their own group's other findings, in the course's order.
- A long name is cut short beside the ruler, and is whole in its tooltip. In a finding or in advice it's
  whole too, and a word is only broken if it's wider than a line.
- A refusal doesn't quote a wrong `--keep` name, or a repeated line of a course list that isn't a tried
  exercise's name, since either could be a learner's id.
- An input counts as piped if it's `-`, or if its name doesn't lead to an ordinary file that's still
  there. A mere copy of an ordinary input may be replaced, even after `/dev/stdin < FILE`.
- `--out` and `--plan` count as the same file even if it isn't there yet. The plan is saved before the
  chart, so if it can't be written, there's no chart or report.
- The exit code is 1 for input that can't be used, and 2 for a wrong option or a file that can't be
  read or written, which includes a course list that isn't UTF-8, and `--keep` without `--plan`.
