// Finds where a course is too steep. `jump` is the smallest difference that counts.
part findings/rules

import ./panels { Exercise, Logits, Measure, Outcome, Panel }

pub type Jump = Logits where it > 0, "must be more than 0"

pub data Gap { low: Logits, high: Logits }

// The stretches between exercises that have no exercise in them.
pub fn gaps(difficulties: [Logits], jump: Jump) -> List<Gap> {
  claim every gap in result {
    difficulties.has(gap.low)
      and difficulties.has(gap.high)
      and is_gap(gap.low, gap.high, difficulties, jump)
  }

  claim every low in difficulties {
    every high in difficulties {
      if is_gap(low, high, difficulties, jump) { result.has(Gap { low, high }) }
    }
  }

  claim result.all_distinct(gap => (gap.low, gap.high))

  var found = List<Gap>()
  for low in difficulties {
    high = difficulties.filter(other => other > low).min() else continue
    if high - low >= jump { found.push_unique(Gap { low, high }) }
  }

  found
}

// How many of the exercises that follow it on the ruler an exercise is compared with.
const lookahead = 5

// Between equally hard exercises, ten results all go a given way about once in 1,000 times.
const sure_fails = 10

// A finding is tentative if chance could explain it.
pub type Confidence = sure | tentative

// How sure it is that one thing is harder than another, when these learners failed it and passed
// the other, and nobody did the reverse.
pub fn when_one_way(learners: Int) -> Confidence {
  claim (result is :tentative) == (learners < 10)

  if learners >= sure_fails { :sure } else { :tentative }
}

fn confidence(easier: Measure, harder: Measure) -> Confidence {
  claim (result is :sure) == is_beyond_chance(easier, harder)

  doubt = min(easier.margin + harder.margin, harder.difference_margins.value[easier.index])
  if harder.difficulty - easier.difficulty > doubt { :sure } else { :tentative }
}

// Returns none unless the exercise is a jump harder than `other`.
fn harder_than(exercise: Exercise, other: Measure, jump: Jump) -> Confidence? {
  match exercise.place {
    :on_scale(measure) if measure.difficulty - other.difficulty >= jump =>
      confidence(other, measure)
    :everyone_failed | :unmeasured(:top) if exercise.passed_later > 0 =>
      when_one_way(exercise.passed_later)
    :on_scale(_) | :everyone_failed | :everyone_passed | :unmeasured(_) => none
  }
}

pub fn too_early(exercise: Exercise, later: [Measure], jump: Jump) -> Confidence? {
  claim (result is not none) == is_early(exercise, later, jump)
  claim (result == :sure) == is_surely_early(exercise, later, jump)

  // An exercise is never blamed unless something much easier follows it.
  claim if result is not none and exercise.place is :on_scale(measure) {
    any other in later { measure.difficulty - other.difficulty >= jump }
  }

  claim if exercise.passes == exercise.tries { result is none }

  next = later.first_items(lookahead)
  easier = next.count(other => harder_than(exercise, other, jump) is not none)
  surely_easier = next.count(other => harder_than(exercise, other, jump) == :sure)
  if 2 * easier <= next.size { return none }
  if 2 * surely_easier > next.size { :sure } else { :tentative }
}

// A climb from one exercise to a harder one. `learners` counts those whose skill is in between.
pub data Climb {
  from: Exercise,
  to: Exercise,
  low: Logits,
  high: Logits,
  learners: Size,
  confidence: Confidence,
}

pub fn Climb.rise(self) -> Logits { @high - @low }

fn climb(panel: Panel, from: Exercise, to: Exercise) -> Climb {
  claim result.from == from and result.to == to
  claim if panel.exercises.has(from) and panel.exercises.has(to) { result.is_true_to(panel) }

  (some(easier), some(harder)) = (from.measure(), to.measure()) else panic("both are on the scale")
  (low, high) = (easier.difficulty, harder.difficulty)
  learners = panel.learners.skills.count(skill => low < skill < high)
  Climb { from, to, low, high, learners, confidence: confidence(easier, harder) }
}

// An exercise with no difficulty that stops most of those who passed an earlier one, `after`.
// `tries` and `failures` count only those learners.
pub data Wall { after: Exercise, tries: Size, failures: Size }

pub fn Wall.confidence(self) -> Confidence {
  claim (result is :tentative) == (@failures < 10)

  if @failures >= sure_fails { :sure } else { :tentative }
}

pub data Findings {
  gaps: List<Climb> = [],
  // Each rises by a jump from the hardest exercise so far, not counting those that came too early.
  steep_steps: List<Climb> = [],
  // The keys of these two are positions in the course.
  too_early: Map<Size, Confidence> = Map(),
  walls: Map<Size, Wall> = Map(),
}

pub fn Findings.step_up_to(self, position: Size) -> Climb? {
  @steep_steps.first_where(step => step.to.position == position)
}

fn first_with(panel: Panel, difficulty: Logits) -> Exercise {
  panel.exercises.first_where(exercise => exercise.measure()?.difficulty == difficulty)
    else panic("the difficulty is an exercise's")
}

fn measures(exercises: [Exercise]) -> List<Measure> {
  claim result == measures_of(exercises)

  exercises.filter_map(exercise => exercise.measure())
}

fn find_gaps(panel: Panel, jump: Jump) -> List<Climb> {
  claim are_gaps_of(result, panel, jump)

  found = gaps(measures(panel.exercises).map(measure => measure.difficulty), jump)
  climbs = found.map(gap => climb(panel, first_with(panel, gap.low), first_with(panel, gap.high)))
  prove every at, gap in found { climbs[at].low == gap.low and climbs[at].high == gap.high }
  climbs
}

fn find_too_early(panel: Panel, jump: Jump) -> Map<Size, Confidence> {
  claim are_early_in(result, panel, jump)

  var found = Map<Size, Confidence>()
  for at, exercise in panel.exercises {
    invariant every position, _ in found {
      any done in 0..at { panel.exercises[done].position == position }
    }

    invariant every done in 0..at { has_verdict(found, panel, done, jump) }

    verdict = too_early(exercise, measures(panel.exercises[at + 1..]), jump)
    if verdict is some(how_sure) { found[exercise.position] = how_sure }
  }

  found
}

// Whether it takes over from `hardest`, as the course goes on.
fn is_new_hardest(exercise: Exercise, hardest: Exercise?, early: Map<Size, Confidence>) -> Bool {
  measure = exercise.measure() else return false
  top = hardest?.measure() else measure
  measure.difficulty >= top.difficulty and not early.has(exercise.position)
}

fn find_steep_steps(panel: Panel, early: Map<Size, Confidence>, jump: Jump) -> List<Climb> {
  claim are_steep_steps(result, panel, panel.exercises.size, early, jump)

  var found = List<Climb>(), hardest: Exercise? = none
  for at, exercise in panel.exercises {
    invariant are_steep_steps(found, panel, at, early, jump)
    invariant match hardest {
      some(top) => is_hardest(top, panel.exercises[..at], early)
      none => every done in panel.exercises[..at] { level_of(done, early) is none }
    }

    if exercise.measure() is none { continue }
    step = climb(panel, hardest else exercise, exercise)
    if step.rise() >= jump { found.push(step) }
    if is_new_hardest(exercise, hardest, early) { hardest = exercise }
  }

  found
}

// An exercise that a wall may go by, with the learners who passed it.
type Rung { exercise: Exercise, level: Logits, passers: Set<Size> }
  claim every learner: Size {
    @passers.has(learner) == @exercise.outcomes.value.has(Outcome { learner, passed: true })
  }

fn Rung.new(exercise: Exercise, level: Logits) -> Rung {
  claim result.exercise == exercise and result.level == level

  passes = exercise.outcomes.value.filter(outcome => outcome.passed)
  Rung { exercise, level, passers: Set.of(passes.map(outcome => outcome.learner)) }
}

fn Rung.tries_at(self, later: Exercise) -> List<Outcome> {
  claim result == tries_after(later, @exercise)

  later.outcomes.value.filter(outcome => @passers.has(outcome.learner))
}

// Whether enough of its passers tried the later one to show a wall beyond chance. Looking at its
// total first saves counting for each exercise that few tried.
fn Rung.has_enough_at(self, later: Exercise) -> Bool {
  @exercise.passes >= sure_fails and @tries_at(later).size >= sure_fails
}

fn ladder_of(panel: Panel, early: Map<Size, Confidence>) -> List<Rung> {
  claim is_ladder(result, panel, early)

  var rungs = List<Rung>()
  for at, exercise in panel.exercises {
    invariant every done in panel.exercises[..at] {
      level_of(done, early) is none or any rung in rungs { rung.exercise == done }
    }

    if exercise.measure() is some(measure) and not early.has(exercise.position) {
      rungs.push(Rung(exercise, measure.difficulty))
    }
  }

  rungs.sort_by(rung => (rung.level, rung.exercise.position))
  rungs
}

// Finds the rung that the exercise at `at` would go by as a wall.
fn find_footing(panel: Panel, at: Size, ladder: [Rung], early: Map<Size, Confidence>) -> Size? {
  proved require at < panel.exercises.size and is_ladder(ladder, panel, early)
  spec earlier = panel.exercises[..at]
  claim if result is some(found) {
    is_footing(ladder[found].exercise, panel.exercises[at], earlier, early)
  }

  claim every other in earlier {
    if is_footing(other, panel.exercises[at], earlier, early) {
      result is some(found) and ladder[found].exercise == other
    }
  }

  exercise = panel.exercises[at]
  ladder.find_last_where(
    rung => rung.exercise.position < exercise.position and rung.has_enough_at(exercise)
  ) else ladder.find_last_where(rung => rung.exercise.position < exercise.position)
}

fn could_be_wall(exercise: Exercise) -> Bool { exercise.beyond() is some(:top | :unknown) }

fn as_wall(exercise: Exercise, footing: Rung, early: Map<Size, Confidence>) -> Wall? {
  proved require could_be_wall(exercise)
  claim (result is not none) == is_wall(exercise, footing.exercise, early)
  claim if result is some(wall) {
    wall.after == footing.exercise and wall.has_counts_of(exercise)
  }

  tried = footing.tries_at(exercise)
  failures = tried.count(outcome => not outcome.passed)
  if tried.is_empty() or 4 * failures < 3 * tried.size { return none }
  wall = Wall { after: footing.exercise, tries: tried.size, failures }
  match (early.get(exercise.position), wall.confidence()) {
    (none, _) | (some(:tentative), :sure) => wall
    else => none
  }
}

fn find_walls(panel: Panel, early: Map<Size, Confidence>) -> Map<Size, Wall> {
  claim are_walls(result, panel, panel.exercises.size, early)

  var found = Map<Size, Wall>()
  if not panel.exercises.any(could_be_wall) { return found }
  ladder = ladder_of(panel, early)
  for at, exercise in panel.exercises {
    invariant are_walls(found, panel, at, early)

    if could_be_wall(exercise)
        and find_footing(panel, at, ladder, early) is some(footing)
        and as_wall(exercise, ladder[footing], early) is some(wall) {
      found[exercise.position] = wall
    }
  }

  found
}

pub fn of(panel: Panel, jump: Jump) -> Findings {
  claim are_gaps_of(result.gaps, panel, jump)
  claim are_steep_steps(result.steep_steps, panel, panel.exercises.size, result.too_early, jump)

  // What looks too early is too early, unless it's a wall.
  spec looks_early = find_too_early(panel, jump)
  claim are_early_in(looks_early, panel, jump)
  claim are_walls(result.walls, panel, panel.exercises.size, looks_early)
  claim every position: Size {
    result.too_early.get(position)
      == if result.walls.has(position) { none } else { looks_early.get(position) }
  }

  // A teacher is never told to fill a gap that already has an exercise in it.
  claim every gap in result.gaps {
    every exercise in panel.exercises {
      not (exercise.place is :on_scale(measure) and gap.low < measure.difficulty < gap.high)
    }
  }

  // A steep step always goes forward in the course, and up by a jump.
  claim every step in result.steep_steps {
    step.from.position < step.to.position and step.high - step.low >= jump
  }

  // A wall never has a difficulty or a second tag, and is never what everyone passed.
  claim every exercise in panel.exercises {
    if result.walls.has(exercise.position) {
      exercise.measure() is none
        and exercise.passes < exercise.tries
        and not result.too_early.has(exercise.position)
    }
  }

  // Whatever a few learners go on to do, what stops ten who were ready for it is found beyond
  // chance.
  claim every at, exercise in panel.exercises {
    every other in panel.exercises[..at] {
      if is_footing(other, exercise, panel.exercises[..at], looks_early)
          and stops_most(exercise, other)
          and failures_after(exercise, other) >= 10 {
        result.too_early.get(exercise.position) == :sure
          or (result.walls.get(exercise.position) is some(wall) and wall.failures >= 10)
      }
    }
  }

  var early = find_too_early(panel, jump)
  walls = find_walls(panel, early)
  early.retain((position, _) => not walls.has(position))
  Findings {
    gaps: find_gaps(panel, jump),
    steep_steps: find_steep_steps(panel, early, jump),
    walls,
    too_early: early,
  }
}
