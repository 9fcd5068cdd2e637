// Finds where the course rises by a jump from the hardest exercise so far.
part of findings

// Whether it takes over from `hardest`, as the course goes on.
fn is_new_hardest(
  exercise: Exercise,
  hardest: Exercise?,
  too_early: Map<Size, Confidence>,
) -> Bool {
  measure = exercise.measure() else return false
  top = hardest?.measure() else measure
  measure.difficulty >= top.difficulty and not too_early.has(exercise.position)
}

fn find_steep_steps(panel: Panel, too_early: Map<Size, Confidence>, jump: Jump) -> List<Climb> {
  claim are_steep_steps(result, panel, panel.exercises.size, too_early, jump)

  var found = List<Climb>(), hardest: Exercise? = none
  for at, exercise in panel.exercises {
    invariant are_steep_steps(found, panel, at, too_early, jump)
    invariant match hardest {
      some(top) => is_hardest(top, panel.exercises[..at], too_early)
      none => every done in panel.exercises[..at] { level_of(done, too_early) is none }
    }

    if exercise.measure() is none { continue }
    step = climb(panel, hardest else exercise, exercise)
    if step.rise() >= jump { found.push(step) }
    if is_new_hardest(exercise, hardest, too_early) { hardest = exercise }
  }

  found
}
