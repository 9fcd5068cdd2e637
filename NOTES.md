# Notes

## Open questions
- The spec doesn't say how wide a gap is, or when an exercise is too early. Both use one logit here,
  which takes a learner from an even chance to 27%.
- The spec doesn't say where the course's order comes from. It's taken from the order in which
  learners met the exercises, unless the teacher gives a list.

## Rules that always hold
1. Only a learner's first attempt at an exercise counts. Retrying changes nothing.
2. An exercise that everyone passed, or everyone failed, is shown beyond the scale with no number.
3. Groups with no exercise linking them are never on the same ruler.
4. A late exercise doesn't look easy just because only strong learners reached it.
5. Every gap, steep step and exercise that comes too early is highlighted, and nothing else is.
6. Every exercise that was tried is named, and no name on a ruler covers another.
7. No learner's id appears in anything that the command prints or saves.
