// What's shown for each group: its exercises and learners, on its ruler or beyond it.
part proofs/panels

import ./attempts { Attempt }
import ./course { Course }
import ./fit
import ./gradebook { Gradebook }
import ./groups { Class, Group }

// The ruler's unit. Measures are rounded once, so that findings agree with the numbers shown.
pub type Logits = Decimal(2)

pub data Measure {
  difficulty: Logits,
  // Two standard errors, which covers the true difficulty about 95 times in 100.
  margin: Logits,
  // The most that chance could put between it and each exercise on its ruler, which is three
  // standard errors of their difference.
  chance_limits: Frozen<List<Logits>>,
  // Where it is in every such list on its ruler. This has nothing to do with the course's order.
  limit_index: Size,
}

// Which end of the ruler something is beyond.
pub type Beyond = top | bottom | unknown

pub type Place =
  | on_scale(Measure)
  | everyone_passed
  | everyone_failed
  // Its results are mixed, but the ruler's own learners all did the same, or didn't try it.
  | unmeasured(Beyond)

// How one learner's first attempt at an exercise went.
pub data Outcome { learner: Size, passed: Bool }

pub type Exercise {
  // What the gradebook, the groups and the fit know it by. It's never shown.
  pub readonly book_number: Size,
  pub readonly name: Text,
  // Its place in the course, counting from 1. This is the number that a teacher sees.
  pub readonly position: Size,
  pub readonly passes: Size,
  pub readonly tries: Size,
  pub readonly place: Place,
  // How many of those who failed it passed an exercise that comes later, on its panel's ruler.
  pub readonly passed_later: Size,
  // These are shared, since findings and drawings keep copies of an exercise.
  pub readonly outcomes: Frozen<List<Outcome>>,
}
  claim @passes <= @tries
  claim (@place is :everyone_passed) == (@passes == @tries)
  claim (@place is :everyone_failed) == (@passes == 0)
  // No difficulty is invented: it takes someone who passed and someone who failed.
  claim if @place is :on_scale(_) { 0 < @passes < @tries }

pub fn Exercise.new(
  book_number: Size,
  name: Str,
  position: Size,
  take outcomes: List<Outcome>,
  measure: Measure?,
  beyond: Beyond = :unknown,
) -> Exercise {
  // The first line is tested on every call, including the tests' calls, which aren't proved. The
  // second makes the program prove that its own calls meet it.
  require outcomes.size > 0
  proved require outcomes.size > 0
  claim result.outcomes.value == old outcomes and result.tries == (old outcomes).size
  claim result.passes == (old outcomes).count(outcome => outcome.passed)
  claim if 0 < result.passes < result.tries { result.measure() == measure }

  tries = outcomes.size
  passes = outcomes.count(outcome => outcome.passed)
  place: Place = if passes == tries {
    :everyone_passed
  } else if passes == 0 {
    :everyone_failed
  } else if measure is some(known) {
    :on_scale(known)
  } else {
    :unmeasured(beyond)
  }

  Exercise {
    book_number,
    name,
    position,
    passes,
    tries,
    place,
    passed_later: 0,
    outcomes: Frozen.of(outcomes),
  }
}

// The count can't be known until all of a panel's exercises are placed, and it changes with their
// order. So a new exercise has 0, and gets its count from this.
pub fn Exercise.with_passed_later(self, count: Size) -> Exercise {
  Exercise { ..self, passed_later: count }
}

pub fn Exercise.measure(self) -> Measure? {
  if @place is :on_scale(measure) { measure } else { none }
}

pub fn Exercise.beyond(self) -> Beyond? {
  claim (result is none) == (@measure() is not none)
  claim if @passes == 0 { result == :top }
  claim if @passes == @tries { result == :bottom }

  match @place {
    :on_scale(_) => none
    :everyone_passed => :bottom
    :everyone_failed => :top
    :unmeasured(beyond) => beyond
  }
}

// Like an exercise, a learner with no fail or no pass on the ruler has no finite measure.
pub data Learners {
  skills: List<Logits> = [],
  passed_all: Int = 0,
  failed_all: Int = 0,
  tried_none: Int = 0,
}

pub fn Learners.count(self) -> Int { @skills.size + @passed_all + @failed_all + @tried_none }

// Another panel's ruler, which is easier by an amount that can't be measured: some learners passed
// an exercise there and failed one here, and nobody did the reverse.
pub data Cliff { easier_panel: Size, learners: Int }

pub type Panel {
  pub readonly exercises: List<Exercise>,
  pub readonly learners: Learners,
  pub readonly cliffs: List<Cliff> = [],
}
  // The exercises are in the course's order, and none is there twice.
  claim every at, exercise in @exercises {
    every earlier in 0..at { @exercises[earlier].position < exercise.position }
  }

pub fn Panel.new(exercises: [Exercise], take learners: Learners) -> Panel {
  proved require exercises.all_distinct(exercise => exercise.position)
  claim is_permutation(result.exercises, exercises)

  Panel { exercises: exercises.sorted_by(exercise => exercise.position), learners }
}

spec fn Panel.shows(self, number: Int) -> Bool {
  any shown in @exercises { shown.book_number == number }
}

spec fn Panel.measures(self, number: Int) -> Bool {
  any shown in @exercises { shown.book_number == number and shown.place is :on_scale(_) }
}

spec fn Panel.straddles(self, class: Class) -> Bool {
  (any shown in @exercises { class.exercises.has(shown.book_number) })
    and any shown in @exercises { not class.exercises.has(shown.book_number) }
}

pub fn Panel.has_ruler(self) -> Bool { @exercises.any(exercise => exercise.place is :on_scale(_)) }

fn to_logits(value: F64, rounding: Round = :half_even) -> Logits {
  Logits.from_float(value, rounding) else panic("a fit is finite")
}

fn measure_in(fitted: fit.Fit, book_number: Size) -> Measure? {
  limit_index = try fitted.exercises.position(book_number)
  estimate = fitted.exercises.value_at(limit_index)

  // A difference is in whole hundredths, so rounding these down doesn't change which is more.
  chance_limits = estimate.difference_errors.map(error => to_logits(3.0 * error, :floor))
  Measure {
    difficulty: to_logits(estimate.difficulty),
    margin: to_logits(2.0 * estimate.standard_error),
    chance_limits: Frozen.of(chance_limits),
    limit_index,
  }
}

fn place_learners(group: Group, fitted: fit.Fit, by_learner: Map<Size, List<Attempt>>) -> Learners {
  var learners = Learners {}
  for learner in group.learners {
    if fitted.skills.get(learner) is some(skill) {
      learners.skills.push(to_logits(skill))
      continue
    }

    // A learner with mixed results on the ruler would be in its core, so one attempt tells all.
    match by_learner[learner].first_where(
      attempt => fitted.exercises.has(attempt.exercise)
    )?.passed {
      some(true) => learners.passed_all += 1
      some(false) => learners.failed_all += 1
      none => learners.tried_none += 1
    }
  }

  learners
}

// If the ruler's learners differed over an exercise, it would be in the core, so one of them tells
// all.
fn which_end(attempts: [Attempt], fitted: fit.Fit) -> Beyond {
  telling = attempts.first_where(attempt => fitted.skills.has(attempt.learner)) else return :unknown
  if telling.passed { :bottom } else { :top }
}

// For each learner who passed anything on the ruler, the last position at which they did.
fn find_last_passes(exercises: [Exercise]) -> Map<Size, Size> {
  var last_passes = Map<Size, Size>()
  on_ruler = exercises.filter(exercise => exercise.place is :on_scale(_))
  for exercise in on_ruler.sorted_by(exercise => exercise.position) {
    for outcome in exercise.outcomes.value {
      if outcome.passed { last_passes[outcome.learner] = exercise.position }
    }
  }

  last_passes
}

// Fills in `passed_later`, which depends on the order of a panel's exercises.
fn count_later_passes(exercises: [Exercise]) -> List<Exercise> {
  last_passes = find_last_passes(exercises)
  exercises.map(exercise => {
    count = exercise.outcomes.value.count(
      outcome => not outcome.passed
        and last_passes.get(outcome.learner) is some(last)
        and last > exercise.position
    )
    exercise.with_passed_later(count)
  })
}

// The panel as it would be if its exercises came in this order, numbered from 1. The fit doesn't
// depend on their order, so it isn't made again.
pub fn Panel.reordered(self, order: [Exercise]) -> Panel {
  claim result.exercises.size == order.size
  claim every at, exercise in result.exercises {
    exercise.position == at + 1
      and exercise.place == order[at].place
      and exercise.outcomes == order[at].outcomes
  }

  renumbered = List.filled_by(order.size, at => Exercise { ..order[at], position: at + 1 })
  Panel { ..self, exercises: count_later_passes(renumbered) }
}

fn find_cliffs(panels: [Panel], by_learner: Map<Size, List<Attempt>>) -> List<List<Cliff>> {
  // The panel of each exercise that has a measure.
  var rulers = Map<Size, Size>()
  for at, panel in panels {
    for exercise in panel.exercises {
      if exercise.place is :on_scale(_) { rulers[exercise.book_number] = at }
    }
  }

  var crossings = Map<(Size, Size), Int>()
  for _, attempts in by_learner {
    var passed_on = Set<Size>(), failed_on = Set<Size>()
    for attempt in attempts {
      panel = rulers.get(attempt.exercise) else continue
      if attempt.passed { passed_on.add(panel) } else { failed_on.add(panel) }
    }

    for easier in passed_on {
      for harder in failed_on {
        if easier != harder { crossings.increment((easier, harder)) }
      }
    }
  }

  var cliffs = List.filled(panels.size, List<Cliff>())
  for (easier, harder), learners in crossings {
    cliffs[harder].push(Cliff { easier_panel: easier, learners })
  }

  cliffs
}

fn first_position(group: Group, order: Course) -> Size {
  group.exercises.map(exercise => order.positions[exercise]).min()
    else panic("every learner tried something")
}

// Whether it has its own name and position, and counts its own first attempts, all of them.
spec fn is_true_to(shown: Exercise, book: Gradebook, order: Course) -> Bool {
  own = book.attempts.filter(attempt => attempt.exercise == shown.book_number)
  book.exercises.get(shown.book_number) == shown.name
    and order.positions.get(shown.book_number) == shown.position
    and shown.tries == own.size
    and shown.passes == own.count(attempt => attempt.passed)
    and shown.outcomes.value
      == own.map(attempt => Outcome { learner: attempt.learner, passed: attempt.passed })
}

fn place_exercise(
  number: Size,
  own: [Attempt],
  fitted: fit.Fit,
  book: Gradebook,
  order: Course,
) -> Exercise {
  proved require own.size > 0 and own == book.attempts.filter(attempt => attempt.exercise == number)
  claim result.book_number == number and is_true_to(result, book, order)
  claim if fitted.exercises.has(number) and has_mixed_results(number, book) {
    result.place is :on_scale(_)
  }

  Exercise(
    number,
    book.exercises[number],
    order.positions[number],
    own.map(attempt => Outcome { learner: attempt.learner, passed: attempt.passed }),
    measure_in(fitted, number),
    which_end(own, fitted),
  )
}

fn panel_of(
  group: Group,
  book: Gradebook,
  order: Course,
  by_exercise: Map<Size, List<Attempt>>,
  by_learner: Map<Size, List<Attempt>>,
) -> Panel {
  proved require every number, own in by_exercise {
    own.size > 0 and own == book.attempts.filter(attempt => attempt.exercise == number)
  }

  proved require group.exercises.all_distinct(number => number)
  proved require every attempt in group.core { group.exercises.has(attempt.exercise) }
  claim if succeeds { is_panel_of(result, group, book, order) }

  fitted = fit.of(group.core)
  exercises =
    group.exercises.map(number => place_exercise(number, by_exercise[number], fitted, book, order))
  Panel(count_later_passes(exercises), place_learners(group, fitted, by_learner))
}

// Fits each group by itself. The panels are in the order of their first exercises.
pub fn of(book: Gradebook, order: Course) -> List<Panel> {
  // Each exercise is in exactly one panel.
  claim if succeeds {
    every number in 0..book.exercises.size {
      any panel in result { panel.shows(number) }
    }
  }

  claim if succeeds {
    every at, panel in result {
      every shown in panel.exercises {
        every other in 0..result.size { other == at or not result[other].shows(shown.book_number) }
      }
    }
  }

  // What's shown of it comes from its own first attempts.
  claim if succeeds {
    every panel in result {
      every shown in panel.exercises { is_true_to(shown, book, order) }
    }
  }

  // No panel has exercises from both inside and outside a class that nothing links to the rest.
  claim if succeeds {
    every class: Class {
      if groups.is_unlinked(class, book) {
        every panel in result { not panel.straddles(class) }
      }
    }
  }

  // Exercises that are linked both ways are on one ruler, each with a difficulty.
  claim if succeeds {
    every circle: List<Attempt> {
      if groups.is_circle(circle, book) {
        any panel in result {
          every attempt in circle { panel.measures(attempt.exercise) }
        }
      }
    }
  }

  by_exercise = book.attempts.group_by(attempt => attempt.exercise)
  by_learner = book.attempts.group_by(attempt => attempt.learner)
  in_order = groups.split(book).sorted_by(group => first_position(group, order))
  panels = in_order.map(group => panel_of(group, book, order, by_exercise, by_learner))
  cliffs = find_cliffs(panels, by_learner)
  all = List.filled_by(panels.size, at => Panel { ..panels[at], cliffs: cliffs[at] })
  prove groups.shares_out_exercises(in_order, book.exercises.size)
  prove every at, panel in all { is_panel_of(panel, in_order[at], book, order) }
  prove every circle: List<Attempt> {
    if groups.is_circle(circle, book) {
      any panel in all {
        every attempt in circle { panel.measures(attempt.exercise) }
      }
    }
  } by {
    circle_has_mixed_results(circle, book)
    prove any group in in_order {
      every attempt in circle { group.core.has(attempt) }
    }

    prove every at, group in in_order {
      if (every attempt in circle { group.core.has(attempt) }) {
        every attempt in circle { all[at].measures(attempt.exercise) }
      }
    }
  }

  all
}
