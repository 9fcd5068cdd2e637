// Finds the exercises that have no difficulty, and stop most of those who were ready for them.
part of findings

// An exercise with no difficulty that stops most of those who passed an earlier one, `after`.
// `tries` and `failures` count only those learners.
pub data Wall { after: Exercise, tries: Size, failures: Size }

pub fn Wall.confidence(self) -> Confidence {
  claim (result is :tentative) == (@failures < 10)

  if @failures >= sure_fails { :sure } else { :tentative }
}

// An exercise that a wall may go by, with the learners who passed it.
type Rung { exercise: Exercise, level: Logits, passers: Set<Size> }
  claim every learner: Size {
    @passers.has(learner) == @exercise.outcomes.value.has(Outcome { learner, passed: true })
  }

fn Rung.new(exercise: Exercise, level: Logits) -> Rung {
  claim result.exercise == exercise and result.level == level

  passes = exercise.outcomes.value.filter(outcome => outcome.passed)
  Rung { exercise, level, passers: Set.of(passes.map(outcome => outcome.learner)) }
}

fn Rung.tries_at(self, later: Exercise) -> List<Outcome> {
  claim result == tries_after(later, @exercise)

  later.outcomes.value.filter(outcome => @passers.has(outcome.learner))
}

// Whether enough of its passers tried the later one to show a wall beyond chance. Looking at its
// total first saves counting for each exercise that few tried.
fn Rung.has_enough_at(self, later: Exercise) -> Bool {
  @exercise.passes >= sure_fails and @tries_at(later).size >= sure_fails
}

fn ladder_of(panel: Panel, early: Map<Size, Confidence>) -> List<Rung> {
  claim is_ladder(result, panel, early)

  var rungs = List<Rung>()
  for at, exercise in panel.exercises {
    invariant every done in panel.exercises[..at] {
      level_of(done, early) is none or any rung in rungs { rung.exercise == done }
    }

    if exercise.measure() is some(measure) and not early.has(exercise.position) {
      rungs.push(Rung(exercise, measure.difficulty))
    }
  }

  rungs.sort_by(rung => (rung.level, rung.exercise.position))
  rungs
}

// Finds the rung that the exercise at `at` would go by as a wall.
fn find_footing(panel: Panel, at: Size, ladder: [Rung], early: Map<Size, Confidence>) -> Size? {
  proved require at < panel.exercises.size and is_ladder(ladder, panel, early)
  spec earlier = panel.exercises[..at]
  claim if result is some(found) {
    is_footing(ladder[found].exercise, panel.exercises[at], earlier, early)
  }

  claim every other in earlier {
    if is_footing(other, panel.exercises[at], earlier, early) {
      result is some(found) and ladder[found].exercise == other
    }
  }

  exercise = panel.exercises[at]
  ladder.find_last_where(
    rung => rung.exercise.position < exercise.position and rung.has_enough_at(exercise)
  ) else ladder.find_last_where(rung => rung.exercise.position < exercise.position)
}

fn could_be_wall(exercise: Exercise) -> Bool { exercise.beyond() is some(:top | :unknown) }

fn as_wall(exercise: Exercise, footing: Rung, early: Map<Size, Confidence>) -> Wall? {
  proved require could_be_wall(exercise)
  claim (result is not none) == is_wall(exercise, footing.exercise, early)
  claim if result is some(wall) {
    wall.after == footing.exercise and wall.has_counts_of(exercise)
  }

  tried = footing.tries_at(exercise)
  failures = tried.count(outcome => not outcome.passed)
  if tried.is_empty() or 4 * failures < 3 * tried.size { return none }
  wall = Wall { after: footing.exercise, tries: tried.size, failures }
  match (early.get(exercise.position), wall.confidence()) {
    (none, _) | (some(:tentative), :sure) => wall
    else => none
  }
}

fn find_walls(panel: Panel, early: Map<Size, Confidence>) -> Map<Size, Wall> {
  claim are_walls(result, panel, panel.exercises.size, early)

  var found = Map<Size, Wall>()
  if not panel.exercises.any(could_be_wall) { return found }
  ladder = ladder_of(panel, early)
  for at, exercise in panel.exercises {
    invariant are_walls(found, panel, at, early)

    if could_be_wall(exercise)
        and find_footing(panel, at, ladder, early) is some(footing)
        and as_wall(exercise, ladder[footing], early) is some(wall) {
      found[exercise.position] = wall
    }
  }

  found
}
