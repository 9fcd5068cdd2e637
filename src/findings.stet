// Finds where a course is too steep. `jump` is the smallest difference that counts.
import ./panels { Exercise, Logits, Measure, Panel }

pub type Jump = Logits where it > 0, "must be more than 0"

pub data Gap { low: Logits, high: Logits }

spec fn is_gap(low: Logits, high: Logits, difficulties: [Logits], jump: Jump) -> Bool {
  high - low >= jump and every other in difficulties { other <= low or other >= high }
}

// The stretches between exercises that have no exercise in them.
pub fn gaps(difficulties: [Logits], jump: Jump) -> List<Gap> {
  claim every gap in result {
    difficulties.has(gap.low)
      and difficulties.has(gap.high)
      and is_gap(gap.low, gap.high, difficulties, jump)
  }

  claim every low in difficulties {
    every high in difficulties {
      if is_gap(low, high, difficulties, jump) { result.has(Gap { low, high }) }
    }
  }

  var found = List<Gap>()
  for low in difficulties {
    high = difficulties.filter(other => other > low).min() else continue
    if high - low >= jump { found.push_unique(Gap { low, high }) }
  }

  found
}

// How many of the exercises that follow it on the ruler an exercise is compared with.
const lookahead = 5

// If ten learners all failed, the true pass rate is very unlikely to be above a quarter or so.
const sure_fails = 10

// A finding is tentative if chance could explain it.
pub type Confidence = sure | tentative

// How sure it is that something is hard, when these learners all failed it.
pub fn when_all_failed(learners: Int) -> Confidence {
  claim (result is :tentative) == (learners < 10)

  if learners >= sure_fails { :sure } else { :tentative }
}

// Whether the difference is more than both margins together.
spec fn is_beyond_chance(easier: Measure, harder: Measure) -> Bool {
  harder.difficulty - easier.difficulty > easier.margin + harder.margin
}

fn confidence(easier: Measure, harder: Measure) -> Confidence {
  claim (result is :sure) == is_beyond_chance(easier, harder)

  if easier.difficulty + easier.margin < harder.difficulty - harder.margin {
    :sure
  } else {
    :tentative
  }
}

// Returns none unless the exercise is a jump harder than `other`.
fn harder_than(exercise: Exercise, other: Measure, jump: Jump) -> Confidence? {
  match exercise.place {
    :on_scale(measure) if measure.difficulty - other.difficulty >= jump =>
      confidence(other, measure)
    :everyone_failed => when_all_failed(exercise.tries)
    :unmeasured(:top) => :tentative
    :on_scale(_) | :everyone_passed | :unmeasured(_) => none
  }
}

// An exercise comes too early if it's a jump harder than most of the next five. Asking for most
// keeps one easy breather from making all that came before it look early. One that's beyond the top
// counts as harder than them all.
spec fn is_early(exercise: Exercise, later: [Measure], jump: Jump) -> Bool {
  next = later[..min(later.size, 5)]
  match exercise.place {
    :on_scale(measure) =>
      2 * next.count(other => measure.difficulty - other.difficulty >= jump) > next.size
    :everyone_failed | :unmeasured(:top) => later.size > 0
    :everyone_passed | :unmeasured(_) => false
  }
}

// It could be chance, unless most of those differences are beyond chance too, or ten learners or
// more all failed it.
spec fn is_surely_early(exercise: Exercise, later: [Measure], jump: Jump) -> Bool {
  next = later[..min(later.size, 5)]
  :on_scale(measure) =
    exercise.place else return exercise.passes == 0 and exercise.tries >= 10 and later.size > 0
  2 * next.count(
    other => measure.difficulty - other.difficulty >= jump and is_beyond_chance(other, measure)
  ) > next.size
}

pub fn too_early(exercise: Exercise, later: [Measure], jump: Jump) -> Confidence? {
  claim (result is not none) == is_early(exercise, later, jump)
  claim (result == :sure) == is_surely_early(exercise, later, jump)

  // An exercise is never blamed unless something much easier follows it.
  claim if result is not none and exercise.place is :on_scale(measure) {
    any other in later { measure.difficulty - other.difficulty >= jump }
  }

  claim if exercise.passes == exercise.tries { result is none }

  next = later.first_items(lookahead)
  easier = next.count(other => harder_than(exercise, other, jump) is not none)
  surely_easier = next.count(other => harder_than(exercise, other, jump) == :sure)
  if 2 * easier <= next.size { return none }
  if 2 * surely_easier > next.size { :sure } else { :tentative }
}

// A climb from one exercise to a harder one. `learners` counts those whose skill is in between.
pub data Climb {
  from: Exercise,
  to: Exercise,
  low: Logits,
  high: Logits,
  learners: Size,
  confidence: Confidence,
}

pub fn Climb.rise(self) -> Logits { @high - @low }

fn climb(panel: Panel, from: Exercise, to: Exercise) -> Climb {
  (some(easier), some(harder)) = (from.measure(), to.measure()) else panic("both are on the scale")
  (low, high) = (easier.difficulty, harder.difficulty)
  learners = panel.learners.skills.count(skill => low < skill < high)
  Climb { from, to, low, high, learners, confidence: confidence(easier, harder) }
}

pub data Findings {
  gaps: List<Climb> = [],
  // Each rises by a jump from the hardest exercise so far, not counting those that came too early.
  steep_steps: List<Climb> = [],
  // The keys are positions in the course.
  too_early: Map<Size, Confidence> = Map(),
}

fn first_with(panel: Panel, difficulty: Logits) -> Exercise {
  panel.exercises.first_where(exercise => exercise.measure()?.difficulty == difficulty)
    else panic("the difficulty is an exercise's")
}

fn measures(exercises: [Exercise]) -> List<Measure> {
  exercises.filter_map(exercise => exercise.measure())
}

pub fn of(panel: Panel, jump: Jump) -> Findings {
  var found = Findings {}
  for gap in gaps(measures(panel.exercises).map(measure => measure.difficulty), jump) {
    found.gaps.push(climb(panel, first_with(panel, gap.low), first_with(panel, gap.high)))
  }

  var hardest: Exercise? = none
  for at, exercise in panel.exercises {
    verdict = too_early(exercise, measures(panel.exercises[at + 1..]), jump)
    if verdict is some(how_sure) { found.too_early[exercise.position] = how_sure }
    if exercise.measure() is none { continue }

    step = climb(panel, hardest else exercise, exercise)
    if step.rise() >= jump { found.steep_steps.push(step) }
    if step.rise() >= 0 and verdict is none { hardest = exercise }
  }

  found
}
