// The rules that the findings are proved to follow. None of this runs. It repeats the code's
// numbers and tests on purpose, so that one slip can't change both a rule and the code that it
// checks.
part of findings

// ---- Chance and climbs ----

// Whether the difference is more than both margins together, or than its own chance limit.
spec fn is_beyond_chance(easier: Measure, harder: Measure) -> Bool {
  difference = harder.difficulty - easier.difficulty
  difference > easier.margin + harder.margin
    or (harder.chance_limits.value.get(easier.limit_index) is some(own) and difference > own)
}

// Whether its ends are on the panel's ruler, and all else in it agrees with them.
spec fn Climb.is_true_to(self, panel: Panel) -> Bool {
  panel.exercises.has(@from)
    and panel.exercises.has(@to)
    and @from.place is :on_scale(easier)
    and @to.place is :on_scale(harder)
    and @low == easier.difficulty
    and @high == harder.difficulty
    and @learners == panel.learners.skills.count(skill => @low < skill < @high)
    and (@confidence is :sure) == is_beyond_chance(easier, harder)
}

spec fn measures_of(exercises: [Exercise]) -> [Measure] {
  exercises.filter_map(exercise => if exercise.place is :on_scale(measure) {
    some(measure)
  } else {
    none
  })
}

// ---- Gaps ----

spec fn is_gap(low: Logits, high: Logits, difficulties: [Logits], jump: Jump) -> Bool {
  high - low >= jump and every other in difficulties { other <= low or other >= high }
}

// Whether these are the gaps on the panel's ruler, each once.
spec fn are_gaps_of(found: [Climb], panel: Panel, jump: Jump) -> Bool {
  difficulties = measures_of(panel.exercises).map(measure => measure.difficulty)
  found.all_distinct(gap => (gap.low, gap.high))
    and (every gap in found {
      gap.is_true_to(panel) and is_gap(gap.low, gap.high, difficulties, jump)
    })
    and every low in difficulties {
      every high in difficulties {
        if is_gap(low, high, difficulties, jump) {
          any gap in found { gap.low == low and gap.high == high }
        }
      }
    }
}

// ---- Early exercises ----

// An exercise looks early if it's a jump harder than most of the next five. Asking for most
// keeps one easy breather from making all that came before it look early. One that's beyond the top
// counts as harder than them all, if someone who failed it passed a later one. Its fails alone
// may only show who tried it.
spec fn looks_early(exercise: Exercise, later: [Measure], jump: Jump) -> Bool {
  next = later[..min(later.size, 5)]
  match exercise.place {
    :on_scale(measure) =>
      2 * next.count(other => measure.difficulty - other.difficulty >= jump) > next.size
    :everyone_failed | :unmeasured(:top) => later.size > 0 and exercise.passed_later > 0
    :everyone_passed | :unmeasured(_) => false
  }
}

// It could be chance, unless most of those differences are beyond chance too, or ten learners or
// more failed one beyond the top and passed a later one.
spec fn surely_looks_early(exercise: Exercise, later: [Measure], jump: Jump) -> Bool {
  next = later[..min(later.size, 5)]
  :on_scale(measure) =
    exercise.place else return looks_early(exercise, later, jump) and exercise.passed_later >= 10
  2 * next.count(
    other => measure.difficulty - other.difficulty >= jump and is_beyond_chance(other, measure)
  ) > next.size
}

// Whether it has just the exercises that look early, going by what follows each on its ruler.
spec fn are_early_looking(found: Map<Size, Confidence>, panel: Panel, jump: Jump) -> Bool {
  (every position, _ in found {
    any exercise in panel.exercises { exercise.position == position }
  }) and every at in 0..panel.exercises.size { has_verdict(found, panel, at, jump) }
}

spec fn has_verdict(found: Map<Size, Confidence>, panel: Panel, at: Int, jump: Jump) -> Bool {
  exercise = panel.exercises.get(at) else return false
  later = measures_of(panel.exercises[at + 1..])
  found.has(exercise.position) == looks_early(exercise, later, jump)
    and (found.get(exercise.position) == :sure) == surely_looks_early(exercise, later, jump)
}

// ---- Steep steps ----

// How far an exercise takes the course. One that's off the scale, or left out, doesn't count. Steep
// steps leave out what's too early, and walls leave out what looks early.
spec fn level_of(exercise: Exercise, left_out: Map<Size, Confidence>) -> Logits? {
  if exercise.place is :on_scale(measure) and not left_out.has(exercise.position) {
    measure.difficulty
  } else {
    none
  }
}

// Whether it's the hardest of these that count. Of two that tie, it's the later.
spec fn is_hardest(
  hardest: Exercise,
  exercises: [Exercise],
  left_out: Map<Size, Confidence>,
) -> Bool {
  exercises.has(hardest) and level_of(hardest, left_out) is some(top) and every other in exercises {
    if level_of(other, left_out) is some(level) {
      level < top or (level == top and other.position <= hardest.position)
    }
  }
}

// Whether the exercise at `at` is a jump above all that count before it, and there are some.
spec fn is_steep(panel: Panel, at: Int, too_early: Map<Size, Confidence>, jump: Jump) -> Bool {
  panel.exercises.get(at)?.place is some(:on_scale(measure))
    and (any earlier in panel.exercises[..at] { level_of(earlier, too_early) is not none })
    and every earlier in panel.exercises[..at] {
      if level_of(earlier, too_early) is some(level) { measure.difficulty - level >= jump }
    }
}

// Whether these are the steep steps up to the first `count` exercises, each once.
spec fn are_steep_steps(
  found: [Climb],
  panel: Panel,
  count: Int,
  too_early: Map<Size, Confidence>,
  jump: Jump,
) -> Bool {
  count <= panel.exercises.size
    and found.all_distinct(step => step.to.position)
    and (every step in found {
      step.is_true_to(panel) and any at in 0..count {
        step.to == panel.exercises[at]
          and is_steep(panel, at, too_early, jump)
          and is_hardest(step.from, panel.exercises[..at], too_early)
      }
    })
    and every at in 0..count {
      if is_steep(panel, at, too_early, jump) {
        any step in found { step.to == panel.exercises[at] }
      }
    }
}

// ---- Walls ----

// The attempts at an exercise by those who passed another.
spec fn tries_by_passers(exercise: Exercise, other: Exercise) -> [Outcome] {
  exercise.outcomes.value.filter(outcome => other.outcomes.value.has(Outcome {
    learner: outcome.learner,
    passed: true,
  }))
}

spec fn failures_by_passers(exercise: Exercise, other: Exercise) -> Int {
  tries_by_passers(exercise, other).count(outcome => not outcome.passed)
}

// Whether `footing` is what the exercise would go by as a wall: the hardest earlier one that ten of
// its learners passed, or if there's none, the hardest of all.
//
// `other.passes >= 10` adds nothing to the rule, since those ten learners each passed it. The code
// tests that total first, for speed, and Exercise has no claim that would show the prover that the
// test changes nothing.
spec fn is_footing(
  footing: Exercise,
  exercise: Exercise,
  earlier: [Exercise],
  early_looking: Map<Size, Confidence>,
) -> Bool {
  passed_by_ten =
    earlier.filter(other => other.passes >= 10 and tries_by_passers(exercise, other).size >= 10)
  if (any other in passed_by_ten { level_of(other, early_looking) is not none }) {
    is_hardest(footing, passed_by_ten, early_looking)
  } else {
    is_hardest(footing, earlier, early_looking)
  }
}

// Whether it has no difficulty, and was failed by three in four of those who passed the other.
spec fn stops_most(exercise: Exercise, other: Exercise) -> Bool {
  tries = tries_by_passers(exercise, other).size
  exercise.place is :everyone_failed | :unmeasured(:top) | :unmeasured(:unknown)
    and tries > 0
    and 4 * failures_by_passers(exercise, other) >= 3 * tries
}

// Whether it's a wall, going by `footing`. One that looks early is only a wall if that could be
// chance, and the wall couldn't.
spec fn is_wall(
  exercise: Exercise,
  footing: Exercise,
  early_looking: Map<Size, Confidence>,
) -> Bool {
  stops_most(exercise, footing) and match early_looking.get(exercise.position) {
    none => true
    some(:tentative) => failures_by_passers(exercise, footing) >= 10
    some(:sure) => false
  }
}

spec fn Wall.has_counts_of(self, exercise: Exercise) -> Bool {
  @tries == tries_by_passers(exercise, @footing).size
    and @failures == failures_by_passers(exercise, @footing)
}

// Whether the exercise at `at` is among `found` just if it's a wall, and with the right counts.
spec fn has_wall_verdict(
  found: Map<Size, Wall>,
  panel: Panel,
  at: Int,
  early_looking: Map<Size, Confidence>,
) -> Bool {
  exercise = panel.exercises.get(at) else return false
  earlier = panel.exercises[..at]
  match found.get(exercise.position) {
    some(wall) => is_footing(wall.footing, exercise, earlier, early_looking)
      and is_wall(exercise, wall.footing, early_looking)
      and wall.has_counts_of(exercise)
    none => every other in earlier {
      not (is_footing(other, exercise, earlier, early_looking)
        and is_wall(exercise, other, early_looking))
    }
  }
}

// Whether it has just the walls among the first `count` exercises.
spec fn are_walls(
  found: Map<Size, Wall>,
  panel: Panel,
  count: Int,
  early_looking: Map<Size, Confidence>,
) -> Bool {
  count <= panel.exercises.size
    and (every position, _ in found {
      any at in 0..count { panel.exercises[at].position == position }
    })
    and every at in 0..count { has_wall_verdict(found, panel, at, early_looking) }
}

// Whether these are the panel's exercises that count, easiest first, and then in the course's
// order.
spec fn are_possible_footings(
  footings: [Footing],
  panel: Panel,
  early_looking: Map<Size, Confidence>,
) -> Bool {
  (every footing in footings {
    panel.exercises.has(footing.exercise)
      and level_of(footing.exercise, early_looking) == footing.level
  })
    and (every exercise in panel.exercises {
      level_of(exercise, early_looking) is none
        or any footing in footings { footing.exercise == exercise }
    })
    and every at, footing in footings {
      every below in 0..at {
        (footings[below].level, footings[below].exercise.position)
          <= (footing.level, footing.exercise.position)
      }
    }
}
