// Finds the exercises that have no difficulty, and stop most of those who were ready for them.
part of findings

// A wall's footing is the earlier exercise that it goes by. Those who passed that were ready for
// the wall, and `tries` and `failures` count only them.
pub data Wall { footing: Exercise, tries: Size, failures: Size }

// Nobody passed the wall and failed its footing, or the wall would be on the ruler too.
pub fn Wall.confidence(self) -> Confidence {
  claim (result is :tentative) == (@failures < 10)

  when_one_way(@failures)
}

// An exercise that may be a wall's footing, with the learners who passed it.
type Footing { exercise: Exercise, level: Logits, passers: Set<Size> }
  claim every learner: Size {
    @passers.has(learner) == @exercise.outcomes.value.has(Outcome { learner, passed: true })
  }

fn Footing.new(exercise: Exercise, level: Logits) -> Footing {
  claim result.exercise == exercise and result.level == level

  passes = exercise.outcomes.value.filter(outcome => outcome.passed)
  Footing { exercise, level, passers: Set.of(passes.map(outcome => outcome.learner)) }
}

fn Footing.tries_at(self, later: Exercise) -> List<Outcome> {
  claim result == tries_by_passers(later, @exercise)

  later.outcomes.value.filter(outcome => @passers.has(outcome.learner))
}

// Whether enough of its passers tried the later one to show a wall beyond chance. Looking at its
// total first saves counting for each exercise that few tried.
fn Footing.has_enough_at(self, later: Exercise) -> Bool {
  @exercise.passes >= sure_fails and @tries_at(later).size >= sure_fails
}

// The easiest comes first, and ties are in the course's order.
fn possible_footings(panel: Panel, early_looking: Map<Size, Confidence>) -> List<Footing> {
  claim are_possible_footings(result, panel, early_looking)

  var footings = List<Footing>()
  for at, exercise in panel.exercises {
    invariant every done in panel.exercises[..at] {
      level_of(done, early_looking) is none or any footing in footings { footing.exercise == done }
    }

    if exercise.measure() is some(measure) and not early_looking.has(exercise.position) {
      footings.push(Footing(exercise, measure.difficulty))
    }
  }

  footings.sort_by(footing => (footing.level, footing.exercise.position))
  footings
}

// Finds which of `footings` the exercise at `at` would go by as a wall.
fn find_footing(
  panel: Panel,
  at: Size,
  footings: [Footing],
  early_looking: Map<Size, Confidence>,
) -> Size? {
  proved require at < panel.exercises.size and are_possible_footings(footings, panel, early_looking)
  spec earlier = panel.exercises[..at]
  claim if result is some(found) {
    is_footing(footings[found].exercise, panel.exercises[at], earlier, early_looking)
  }

  claim every other in earlier {
    if is_footing(other, panel.exercises[at], earlier, early_looking) {
      result is some(found) and footings[found].exercise == other
    }
  }

  exercise = panel.exercises[at]
  footings.find_last_where(
    footing => footing.exercise.position < exercise.position and footing.has_enough_at(exercise)
  ) else footings.find_last_where(footing => footing.exercise.position < exercise.position)
}

fn could_be_wall(exercise: Exercise) -> Bool { exercise.beyond() is some(:top | :unknown) }

fn as_wall(exercise: Exercise, footing: Footing, early_looking: Map<Size, Confidence>) -> Wall? {
  proved require could_be_wall(exercise)
  claim (result is not none) == is_wall(exercise, footing.exercise, early_looking)
  claim if result is some(wall) {
    wall.footing == footing.exercise and wall.has_counts_of(exercise)
  }

  tried = footing.tries_at(exercise)
  failures = tried.count(outcome => not outcome.passed)
  if tried.is_empty() or 4 * failures < 3 * tried.size { return none }
  wall = Wall { footing: footing.exercise, tries: tried.size, failures }
  match (early_looking.get(exercise.position), wall.confidence()) {
    (none, _) | (some(:tentative), :sure) => wall
    else => none
  }
}

fn find_walls(panel: Panel, early_looking: Map<Size, Confidence>) -> Map<Size, Wall> {
  claim are_walls(result, panel, panel.exercises.size, early_looking)

  var found = Map<Size, Wall>()
  if not panel.exercises.any(could_be_wall) { return found }
  footings = possible_footings(panel, early_looking)
  for at, exercise in panel.exercises {
    invariant are_walls(found, panel, at, early_looking)

    if could_be_wall(exercise)
        and find_footing(panel, at, footings, early_looking) is some(chosen)
        and as_wall(exercise, footings[chosen], early_looking) is some(wall) {
      found[exercise.position] = wall
    }
  }

  found
}
