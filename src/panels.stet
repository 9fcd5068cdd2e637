// What's shown for each group: its exercises and learners, on its ruler or beyond it.
import ./attempts { Attempt }
import ./course { Course }
import ./fit
import ./gradebook { Gradebook }
import ./groups { Group }

// The ruler's unit. Measures are rounded once, so that findings agree with the numbers shown.
pub type Logits = Decimal(2)

// The margin is two standard errors, which covers the true difficulty about 95 times in 100.
pub data Measure { difficulty: Logits, margin: Logits }

// Which end of the ruler something is beyond.
pub type Beyond = top | bottom | unknown

pub type Place =
  | on_scale(Measure)
  | everyone_passed
  | everyone_failed
  // Its results are mixed, but the ruler's own learners all did the same, or didn't try it.
  | unmeasured(Beyond)

pub type Exercise {
  pub name: Text,
  pub position: Size,
  pub readonly passes: Size,
  pub readonly tries: Size,
  pub readonly place: Place,
}
  claim (@place is :everyone_passed) == (@passes == @tries)
  claim (@place is :everyone_failed) == (@passes == 0)
  // No difficulty is invented: it takes someone who passed and someone who failed.
  claim if @place is :on_scale(_) { 0 < @passes < @tries }

pub fn Exercise.new(
  name: Str,
  position: Size,
  results: [Bool],
  measure: Measure?,
  beyond: Beyond = :unknown,
) -> Exercise {
  require results.size > 0
  claim result.tries == results.size and result.passes == results.count(passed => passed)
  claim if 0 < result.passes < result.tries { result.measure() == measure }

  passes = results.count(passed => passed)
  place: Place = if passes == results.size {
    :everyone_passed
  } else if passes == 0 {
    :everyone_failed
  } else if measure is some(known) {
    :on_scale(known)
  } else {
    :unmeasured(beyond)
  }

  Exercise { name, position, passes, tries: results.size, place }
}

pub fn Exercise.measure(self) -> Measure? {
  if @place is :on_scale(measure) { measure } else { none }
}

pub fn Exercise.beyond(self) -> Beyond? {
  claim (result is none) == (@measure() is not none)
  claim if @passes == 0 { result == :top }
  claim if @passes == @tries { result == :bottom }

  match @place {
    :on_scale(_) => none
    :everyone_passed => :bottom
    :everyone_failed => :top
    :unmeasured(beyond) => beyond
  }
}

// Like an exercise, a learner with no fail or no pass on the ruler has no finite measure.
pub data Learners {
  skills: List<Logits> = [],
  passed_all: Int = 0,
  failed_all: Int = 0,
  tried_none: Int = 0,
}

pub fn Learners.count(self) -> Int { @skills.size + @passed_all + @failed_all + @tried_none }

// Another panel's ruler, which is easier by an amount that can't be measured: some learners passed
// an exercise there and failed one here, and nobody did the reverse.
pub data Cliff { easier_panel: Size, learners: Int }

// The exercises are in the course's order.
pub data Panel { exercises: List<Exercise>, learners: Learners, cliffs: List<Cliff> = [] }

pub fn Panel.has_ruler(self) -> Bool { @exercises.any(exercise => exercise.place is :on_scale(_)) }

fn to_logits(value: F64) -> Logits {
  Logits.from_float(value, :half_even) else panic("a fit is finite")
}

fn to_measure(estimate: fit.Estimate) -> Measure {
  Measure {
    difficulty: to_logits(estimate.difficulty),
    margin: to_logits(2.0 * estimate.standard_error),
  }
}

fn place_learners(group: Group, fitted: fit.Fit, by_learner: Map<Size, List<Attempt>>) -> Learners {
  var learners = Learners {}
  for learner in group.learners {
    if fitted.skills.get(learner) is some(skill) {
      learners.skills.push(to_logits(skill))
      continue
    }

    // A learner with mixed results on the ruler would be in its core, so one attempt tells all.
    match by_learner[learner].first_where(
      attempt => fitted.exercises.has(attempt.exercise)
    )?.passed {
      some(true) => learners.passed_all += 1
      some(false) => learners.failed_all += 1
      none => learners.tried_none += 1
    }
  }

  learners
}

// If the ruler's learners differed over an exercise, it would be in the core, so one of them tells
// all.
fn which_end(attempts: [Attempt], fitted: fit.Fit) -> Beyond {
  telling = attempts.first_where(attempt => fitted.skills.has(attempt.learner)) else return :unknown
  if telling.passed { :bottom } else { :top }
}

// `rulers` gives the panel of each exercise that has a measure.
fn add_cliffs(
  edit panels: List<Panel>,
  rulers: Map<Size, Size>,
  by_learner: Map<Size, List<Attempt>>,
) {
  var crossings = Map<(Size, Size), Int>()
  for _, attempts in by_learner {
    var passed_on = Set<Size>(), failed_on = Set<Size>()
    for attempt in attempts {
      panel = rulers.get(attempt.exercise) else continue
      if attempt.passed { passed_on.add(panel) } else { failed_on.add(panel) }
    }

    for easier in passed_on {
      for harder in failed_on {
        if easier != harder { crossings.increment((easier, harder)) }
      }
    }
  }

  for (easier, harder), learners in crossings {
    panels[harder].cliffs.push(Cliff { easier_panel: easier, learners })
  }
}

fn first_position(group: Group, order: Course) -> Size {
  group.exercises.map(exercise => order.positions[exercise]).min()
    else panic("every learner tried something")
}

// Fits each group by itself. The panels are in the order of their first exercises.
pub fn of(book: Gradebook, order: Course) -> List<Panel> {
  by_exercise = book.attempts.group_by(attempt => attempt.exercise)
  by_learner = book.attempts.group_by(attempt => attempt.learner)
  var panels = List<Panel>(), rulers = Map<Size, Size>()
  for group in groups.split(book).sorted_by(group => first_position(group, order)) {
    fitted = fit.of(group.core)
    for exercise, _ in fitted.exercises { rulers[exercise] = panels.size }
    var exercises = group.exercises.map(
      exercise => Exercise(
        book.exercises[exercise],
        order.positions[exercise],
        by_exercise[exercise].map(attempt => attempt.passed),
        fitted.exercises.get(exercise).map(estimate => to_measure(estimate)),
        which_end(by_exercise[exercise], fitted),
      )
    )
    exercises.sort_by(exercise => exercise.position)
    panels.push(Panel { exercises, learners: place_learners(group, fitted, by_learner) })
  }

  add_cliffs(edit panels, rulers, by_learner)
  panels
}
