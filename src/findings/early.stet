// Finds the exercises that look early, by being much harder than what follows them. Such an
// exercise is only said to be too early if it isn't a wall, which is judged afterward.
part of findings

// How many of the exercises that follow it on the ruler an exercise is compared with.
const lookahead = 5

// Returns none unless the exercise is a jump harder than `other`.
fn harder_than(exercise: Exercise, other: Measure, jump: Jump) -> Confidence? {
  match exercise.place {
    :on_scale(measure) if measure.difficulty - other.difficulty >= jump =>
      confidence(other, measure)
    :everyone_failed | :unmeasured(:top) if exercise.passed_later > 0 =>
      when_one_way(exercise.passed_later)
    :on_scale(_) | :everyone_failed | :everyone_passed | :unmeasured(_) => none
  }
}

// How sure it is that the exercise looks early, or none if it doesn't.
pub fn early_verdict(exercise: Exercise, later: [Measure], jump: Jump) -> Confidence? {
  claim (result is not none) == looks_early(exercise, later, jump)
  claim (result == :sure) == surely_looks_early(exercise, later, jump)

  // An exercise is never blamed unless something much easier follows it.
  claim if result is not none and exercise.place is :on_scale(measure) {
    any other in later { measure.difficulty - other.difficulty >= jump }
  }

  claim if exercise.passes == exercise.tries { result is none }

  next = later.first_items(lookahead)
  easier = next.count(other => harder_than(exercise, other, jump) is not none)
  surely_easier = next.count(other => harder_than(exercise, other, jump) == :sure)
  if 2 * easier <= next.size { return none }
  if 2 * surely_easier > next.size { :sure } else { :tentative }
}

fn find_early_looking(panel: Panel, jump: Jump) -> Map<Size, Confidence> {
  claim are_early_looking(result, panel, jump)

  var found = Map<Size, Confidence>()
  for at, exercise in panel.exercises {
    invariant every position, _ in found {
      any done in 0..at { panel.exercises[done].position == position }
    }

    invariant every done in 0..at { has_verdict(found, panel, done, jump) }

    verdict = early_verdict(exercise, measures(panel.exercises[at + 1..]), jump)
    if verdict is some(how_sure) { found[exercise.position] = how_sure }
  }

  found
}
