import random
import ./samples { csv_of, grid, random_course_with_walls, random_rows, random_classes_with_cliffs }

fn panels_of(book: Gradebook) -> List<Panel> { of(book, course.guess(book)) }

test "what everyone passed or failed is beyond the scale, and moves nothing on it" {
  [panel] = panels_of(grid("1100 1100 1100 1010 1110 1000 1...")) else panic("one group")
  expect panel.exercises.map(exercise => exercise.place) == [
    :everyone_passed,
    :on_scale(Measure {
      difficulty: -0.55,
      margin: 1.15,
      chance_limits: Frozen.of([0, 3.46]),
      limit_index: 0,
    }),
    :on_scale(Measure {
      difficulty: 0.55,
      margin: 1.15,
      chance_limits: Frozen.of([3.46, 0]),
      limit_index: 1,
    }),
    :everyone_failed,
  ]
  expect panel.learners
    == Learners { skills: [0.0, 0.0, 0.0, 0.0], passed_all: 1, failed_all: 1, tried_none: 1 }
}

test "an exercise that only a perfect learner passed is beyond the top, with no difficulty" {
  expect panels_of(grid("100 010 111"))[0].exercises[2].place == :unmeasured(:top)
  expect panels_of(grid("101 011 000"))[0].exercises[2].place == :unmeasured(:bottom)
  expect panels_of(grid("10. 01. 111 000"))[0].exercises[2].place == :unmeasured(:unknown)
}

test "a jump that splits a course in two is a cliff" {
  [easy, hard] = panels_of(grid("1000 0100 1100 1110 1101 1111")) else panic("two groups")
  expect easy.cliffs.is_empty()
  expect hard.cliffs == [Cliff { easier_panel: 0, learners: 5 }]
}

test "one learner is too few for a scale" {
  [panel] = panels_of(grid("101")) else panic("one group")
  expect panel.exercises.all(exercise => exercise.measure() is none)
  expect panel.learners == Learners { tried_none: 1 }
}

test "retries change nothing" (seed: u32) {
  rows = random_rows(seed)
  retries = rows.reversed().map(row => samples.Row { ..row, passed: not row.passed })
  expect panels_of(gradebook.read(csv_of(rows + retries)))
    == panels_of(gradebook.read(csv_of(rows)))
}

test "an unlinked class gets a panel of its own, and changes no other" (seed: u32) {
  text = csv_of(random_rows(seed))
  list = "Task 0\nTask 1\nTask 2\nTask 3\nTask 4\nTask 5\nX\nY"
  alone = gradebook.read(text)
  both = gradebook.read(text + "a,X,1\na,Y,0\nb,X,0\nb,Y,1\n")
  var panels = of(both, course.from_list(both.exercises, list))
  added = panels.pop() else panic("there's a panel")
  expect added.exercises.map(exercise => exercise.name) == ["X", "Y"]
  expect added.learners.count() == 2
  expect panels == of(alone, course.from_list(alone.exercises, list))
  expect panels.sum(panel => panel.learners.count()) == alone.learner_count
}

fn difficulty_on(panel: Panel, number: Size) -> F64? {
  measure = try (try panel.exercises.first_where(shown => shown.book_number == number)).measure()
  F64(measure.difficulty.units) / 100.0
}

fn attempts_on(panel: Panel, book: Gradebook, learner: Size) -> List<Attempt> {
  book.attempts.filter(
    attempt => attempt.learner == learner and difficulty_on(panel, attempt.exercise) is not none
  )
}

fn has_result(passed: Bool, panel: Panel, book: Gradebook, learner: Size) -> Bool {
  attempts_on(panel, book, learner).any(attempt => attempt.passed == passed)
}

fn has_skill(panel: Panel, book: Gradebook, learner: Size) -> Bool {
  has_result(true, panel, book, learner) and has_result(false, panel, book, learner)
}

fn everyone_in(book: Gradebook) -> List<Size> { List.filled_by(book.learner_count, n => Size(n)) }

// The chance of having passed each, from a list of every way to get the score.
fn chances_given(score: Int, difficulties: [F64]) -> List<F64> {
  var total = 0.0, shares = List.filled(difficulties.size, 0.0)
  for way in 0..(1 << difficulties.size) {
    passed = List.filled_by(difficulties.size, at => at).filter(at => ((way >> at) & 1) == 1)
    if passed.size != score { continue }
    weight = (-passed.sum(at => difficulties[at])).exp()
    total += weight
    for at in passed { shares[at] += weight }
  }

  shares.map(share => share / total)
}

// Rounding moves a difference by up to 0.01 logits, and so a chance by up to a quarter of that.
const rounding = 0.0026

test "the difficulties and skills that are shown predict the passes that were seen" (seed: u32) {
  book = random_classes_with_cliffs(seed)
  for panel in panels_of(book) {
    var misses = Map<Size, List<F64>>(), skills = List<F64>()
    for learner in everyone_in(book).filter(learner => has_skill(panel, book, learner)) {
      tried = attempts_on(panel, book, learner)
      difficulties = tried.filter_map(attempt => difficulty_on(panel, attempt.exercise))
      score = tried.count(attempt => attempt.passed)
      for at, chance in chances_given(score, difficulties) {
        misses.get_or_insert(tried[at].exercise, []).push(chance - F64(Int(tried[at].passed)))
      }

      skill = F64(panel.learners.skills[skills.size].units) / 100.0
      skills.push(skill)
      expected = difficulties.sum(difficulty => 1.0 / (1.0 + (difficulty - skill).exp()))
      expect expected.is_near(F64(score), rounding * F64(tried.size))
    }

    expect skills.size == panel.learners.skills.size
    expect misses.size == panel.exercises.count(shown => shown.measure() is not none)
    for _, missed in misses {
      expect missed.sum().is_near(0.0, rounding * F64(missed.size))
    }
  }
}

test "each learner is counted once" (seed: u32) {
  book = random_classes_with_cliffs(seed)
  expect panels_of(book).sum(panel => panel.learners.count()) == book.learner_count
}

test "a cliff counts everyone who passed on one ruler and failed on another" (seed: u32) {
  book = random_classes_with_cliffs(seed)
  all = panels_of(book)
  for at, panel in all {
    var cliffs = List<Cliff>()
    for easier_panel, other in all {
      learners = everyone_in(book).count(
        learner => has_result(true, other, book, learner)
          and has_result(false, panel, book, learner)
      )
      if easier_panel == at or learners == 0 { continue }
      cliffs.push(Cliff { easier_panel, learners })
      expect other.cliffs.all(cliff => cliff.easier_panel != at)
    }

    expect panel.cliffs.sorted_by(cliff => cliff.easier_panel) == cliffs
  }
}

test "an exercise off the scale goes with most of its learners, at the end they give it" (
  seed: u32,
) {
  book = random_classes_with_cliffs(seed)
  all = panels_of(book)
  for at, panel in all {
    for shown in panel.exercises.filter(exercise => exercise.measure() is none) {
      own = book.attempts.filter(attempt => attempt.exercise == shown.book_number)
      by_ruler = all.map(other => own.filter(attempt => has_skill(other, book, attempt.learner)))
      expect by_ruler.all(others => others.size <= by_ruler[at].size)
      :unmeasured(beyond) = shown.place else continue
      expect (beyond is :unknown) == by_ruler[at].is_empty()
      expect by_ruler[at].all(attempt => attempt.passed == (beyond is :bottom))
    }
  }
}

test "only learners with a skill decide which ruler an exercise is shown with" {
  [few, many] =
    panels_of(grid("10..1 01..1 11..1 11..1 ..101 ..011 ..011")) else panic("two groups")
  expect few.learners.count() == 4 and few.exercises.size == 2
  expect many.exercises.map(exercise => exercise.name) == ["C", "D", "E"]
}

test "a reordered panel has what a new fit to a course in that order would" (seed: u32) {
  book = each(random_course_with_walls(seed), random_classes_with_cliffs(seed))
  var rng = random.new(seed)
  for panel in panels_of(book) {
    var order = copy panel.exercises
    rng.shuffle(edit order)
    names = order.map(exercise => exercise.name)
    list = course.to_list(names + book.exercises.filter(name => not names.has(name)))
    refitted = of(book, course.from_list(book.exercises, list))[0]
    expect panel.reordered(order).exercises == refitted.exercises
  }
}
