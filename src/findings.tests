import random
import ./course
import ./gradebook
import ./samples { course_of, grid, outcomes, random_rows, random_classes_with_cliffs }

fn early_in(difficulties: [Logits]) -> List<Size> {
  of(course_of(difficulties), 1).too_early.keys()
}

fn ends(climbs: [Climb]) -> List<(Size, Size)> {
  climbs.map(step => (step.from.position, step.to.position))
}

expect of(course_of([]), 1) == Findings {}
expect of(course_of([0, 0, 0.99, 0.5, 1.98]), 1) == Findings {}
expect gaps([3, 0, 1, 0, 1, 3.5], 1) == [Gap { low: 0, high: 1 }, Gap { low: 1, high: 3 }]

test "a gap names its ends, and counts the learners inside it" {
  found = of(course_of([0, -0.5, 1.3, 1]), 1)
  expect ends(found.gaps) == [(1, 4)]
  expect found.gaps[0].learners == 2
  expect found.gaps[0].confidence == :sure
}

test "a step is steep even if a much later exercise fills its gap" {
  found = of(course_of([0, -2, 1, 1, 1, 0.5]), 1)
  expect ends(found.steep_steps) == [(1, 3)]
  expect ends(found.gaps) == [(2, 1)]
}

test "a spike is too early, even if the course later climbs past it" {
  expect early_in([0, 1.4, 0.2, 0.3, 0.4, 1, 1.5, 2, 2.5, 3, 3.5]) == [2]
  expect early_in([0, 1.39, 0.2, 0.3, 0.4, 1, 1.5, 2, 2.5, 3, 3.5]).is_empty()
}

test "a spike doesn't hide a later steep step" {
  expect ends(of(course_of([0, 2, 0.1, 0.2, 0.3, 2, 2.1]), 1).steep_steps) == [(1, 2), (5, 6)]
}

test "one breather blames nothing, and coming back from it isn't steep" {
  found = of(course_of([2, 2, 2, 0, 2]), 1)
  expect found.too_early.is_empty() and found.steep_steps.is_empty()
}

test "findings are tentative when margins meet" {
  found = of(course_of([0, 1, 0], margin: 0.5), 1)
  expect found.gaps[0].confidence == :tentative
  expect found.steep_steps[0].confidence == :tentative
  expect found.too_early[2] == :tentative
}

test "however few try the rest of a ruler, a pair's own learners can rule out chance" (seed: u32) {
  var rng = random.new(seed)
  few = 1 + rng.below(20)
  many = 3 * few + rng.below(30)

  // These learners try just one of the last two, so they say nothing about the difference.
  var rows = ""
  for extra in ["1..0. 0..1. ", ".1.0. .0.1. ", "..10. ..01. "][..rng.below(4)] {
    rows += extra.repeat(1 + rng.below(2))
  }

  goes_up = each(true, false)
  (ups, downs) = if goes_up { (many, few) } else { (few, many) }
  book = grid(rows + "...10 ".repeat(ups) + "...01 ".repeat(downs) + "11111")
  [panel] =
    panels.of(book, course.from_list(book.exercises, "A\nB\nC\nD\nE")) else panic("one group")
  (some(d), some(e)) =
    (panel.exercises[3].measure(), panel.exercises[4].measure()) else panic("both are on the ruler")
  apart = (e.difficulty - d.difficulty).abs()
  standard_error = (1.0 / F64(many) + 1.0 / F64(few)).sqrt()
  is_sure = F64(apart.units) / 100.0 > 3.0 * standard_error or apart > d.margin + e.margin
  found = of(panel, 1)
  verdict = if goes_up { found.step_up_to(5)?.confidence } else { found.too_early.get(4) }
  expect verdict == if is_sure { Confidence.sure } else { Confidence.tentative }
}

test "an exercise beyond the top is too early if those who failed it passed what follows" {
  later = measures(course_of([5], margin: 1).exercises)
  results = outcomes(List.filled(20, false) + [each(false, true)])
  hard = Exercise(0, "", 1, results, none, :top)
  expect early_verdict(hard.with_passed_later(10), later, 1) == :sure
  expect early_verdict(hard.with_passed_later(9), later, 1) == :tentative
  expect early_verdict(hard.with_passed_later(1), later, 1) == :tentative
  expect early_verdict(hard.with_passed_later(0), later, 1) is none
  expect early_verdict(hard.with_passed_later(10), [], 1) is none
}

test "no other exercise off the scale is too early" {
  later = measures(course_of([5], margin: 1).exercises)
  unplaced = Exercise(0, "", 1, outcomes([true, false]), none, each(:bottom, :unknown))
  expect early_verdict(unplaced.with_passed_later(1), later, 1) is none
}

test "beyond the top, the evidence is who failed it and passed something later" (seed: u32) {
  // Each learner is there several times, so that there can be ten.
  var text = "learner,exercise,passed\n"
  for row in random_rows(seed) {
    for twin in 0..=2 * row.learner { text += "{row.learner}-{twin},{row.exercise},{row.passed}\n" }
  }

  book = each(gradebook.read(text), random_classes_with_cliffs(seed))
  for panel in panels.of(book, course.guess(book)) {
    for shown in panel.exercises.filter(exercise => exercise.beyond() == :top) {
      later = panel.exercises
        .filter(other => other.position > shown.position and other.measure() is not none)
        .map(other => other.book_number)
      failed =
        book.attempts.filter(tried => tried.exercise == shown.book_number and not tried.passed)
      passed = book.attempts.filter(tried => later.has(tried.exercise) and tried.passed)
      both = failed.count(first => passed.any(second => second.learner == first.learner))
      found = of(panel, 1)
      verdict = found.too_early.get(shown.position)
      is_sure_wall = found.walls.get(shown.position)?.confidence() == :sure
      expect (verdict is not none) == (both > 0 and not is_sure_wall)
      expect both == 0 or found.walls.has(shown.position) == is_sure_wall
      expect (verdict == :sure) == (both >= 10)
    }
  }
}
