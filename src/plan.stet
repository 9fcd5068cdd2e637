// Plans a gentler course: a better order, and what would be left to do. Each ruler is planned
// alone.
import ./course { Course }
import ./findings { Confidence, Findings, Jump }
import ./panels { Cliff, Exercise, Logits, Panel }

// Where a mover goes. `after` is today's position of an exercise that stays.
pub data Landing { after: Size, difficulty: Logits }

// The keys are the movers' positions today.
pub type Landings = Map<Size, Landing>

spec fn goes_later(landings: Landings) -> Bool {
  every position, landing in landings { position < landing.after }
}

spec fn stays_on_ruler(exercise: Exercise, early: Map<Size, Confidence>, kept: Set<Text>) -> Bool {
  exercise.place is :on_scale(_)
    and (early.get(exercise.position) is none | some(:tentative) or kept.has(exercise.name))
}

spec fn ends_search(other: Exercise, difficulty: Logits, early: Map<Size, Confidence>) -> Bool {
  other.place is :on_scale(measure)
    and difficulty <= measure.difficulty
    and early.get(other.position) is none
}

// Whether it's just after the last of `later` that stays on the ruler before the search ends.
spec fn is_landing_in(
  landing: Landing,
  later: [Exercise],
  early: Map<Size, Confidence>,
  kept: Set<Text>,
) -> Bool {
  any anchor in 0..later.size {
    later[anchor].position == landing.after
      and stays_on_ruler(later[anchor], early, kept)
      and (every at in 0..=anchor { not ends_search(later[at], landing.difficulty, early) })
      and every next in anchor + 1..later.size {
        if stays_on_ruler(later[next], early, kept) {
          any at in 0..=next { ends_search(later[at], landing.difficulty, early) }
        }
      }
  }
}

// Whether the exercise at `at` is among `landings` just if it moves, and goes to the right place.
spec fn has_move_verdict(
  landings: Landings,
  panel: Panel,
  at: Int,
  early: Map<Size, Confidence>,
  kept: Set<Text>,
) -> Bool {
  exercise = panel.exercises.get(at) else return false
  :on_scale(measure) = exercise.place else return not landings.has(exercise.position)
  landing = landings.get(exercise.position) else return stays_on_ruler(exercise, early, kept)
  not stays_on_ruler(exercise, early, kept)
    and landing.difficulty == measure.difficulty
    and is_landing_in(landing, panel.exercises[at + 1..], early, kept)
}

// Whether it has just the movers among the first `count` exercises.
spec fn are_landings(
  landings: Landings,
  panel: Panel,
  count: Int,
  early: Map<Size, Confidence>,
  kept: Set<Text>,
) -> Bool {
  count <= panel.exercises.size
    and (every position, _ in landings {
      any at in 0..count { panel.exercises[at].position == position }
    })
    and every at in 0..count { has_move_verdict(landings, panel, at, early, kept) }
}

fn is_mover(exercise: Exercise, early: Map<Size, Confidence>, kept: Set<Text>) -> Bool {
  exercise.measure() is not none
    and early.get(exercise.position) == :sure
    and not kept.has(exercise.name)
}

// Whether the course has come up to this difficulty with that exercise.
fn reaches(exercise: Exercise, difficulty: Logits, early: Map<Size, Confidence>) -> Bool {
  measure = exercise.measure() else return false
  measure.difficulty >= difficulty and not early.has(exercise.position)
}

// `later` has the panel's exercises that follow the mover.
fn land(
  difficulty: Logits,
  later: [Exercise],
  early: Map<Size, Confidence>,
  kept: Set<Text>,
) -> Landing {
  claim result.difficulty == difficulty and is_landing_in(result, later, early, kept)

  end = later.find_where(other => reaches(other, difficulty, early)) else later.size

  // If only movers lay before the end, the exercise there would be too early as well.
  anchor = later[..end].last_where(
    other => other.measure() is not none and not is_mover(other, early, kept)
  ) else panic("something stays between a mover and the end of its search")
  Landing { after: anchor.position, difficulty }
}

fn find_landings(panel: Panel, early: Map<Size, Confidence>, kept: Set<Text>) -> Landings {
  claim are_landings(result, panel, panel.exercises.size, early, kept)
  claim goes_later(result)

  var landings = Landings()
  for at, exercise in panel.exercises {
    invariant are_landings(landings, panel, at, early, kept) and goes_later(landings)

    if exercise.measure() is some(measure) and is_mover(exercise, early, kept) {
      landings[exercise.position] = land(measure.difficulty, panel.exercises[at + 1..], early, kept)
    }
  }

  landings
}

// Sorting today's positions by this gives the new order.
fn rank(position: Size, landings: Landings) -> (Size, Bool, Logits, Size) {
  match landings.get(position) {
    some(landing) => (landing.after, true, landing.difficulty, position)
    none => (position, false, 0, position)
  }
}

// Whether there's one for each whole jump, and they split the rise evenly, rounded down.
spec fn are_targets(levels: [Logits], low: Logits, high: Logits, jump: Jump) -> Bool {
  rise = high.units - low.units
  parts = levels.size + 1
  levels.size * jump.units <= rise < parts * jump.units and every at, level in levels {
    up = level.units - low.units
    up * parts <= rise * (at + 1) < (up + 1) * parts
  }
}

// The difficulties of the exercises to add on a steep step, which split it evenly.
fn targets(low: Logits, high: Logits, jump: Jump) -> List<Logits> {
  claim if low <= high { are_targets(result, low, high, jump) }

  // None is outside the step, and with them no part of it rises by more than a jump.
  claim if high - low >= jump {
    last = result.size - 1
    (every level in result { low <= level < high })
      and result[0] - low <= jump
      and high - result[last] <= jump
      and every at in 0..last { result[at + 1] - result[at] <= jump }
  }

  rise = (high - low).units
  count = rise / jump.units
  List.filled_by(count, at => low + Logits.units(rise * (at + 1) / (count + 1)))
}

// What would be left to do about an exercise in the new order.
pub type Remedy = review_wall | review_early | add_before(List<Logits>)

spec fn is_surely_found(position: Int, found: Findings) -> Bool {
  (found.walls.get(position) is some(wall) and wall.failures >= 10)
    or found.too_early.get(position) is some(:sure)
    or any step in found.steep_steps { step.to.position == position and step.confidence is :sure }
}

// Whether there's a remedy just if something is found there beyond chance, and it's the first that
// applies.
spec fn is_remedy_at(remedy: Remedy?, position: Int, found: Findings, jump: Jump) -> Bool {
  chosen = remedy else return not is_surely_found(position, found)
  is_surely_found(position, found) and match chosen {
    :review_wall => found.walls.has(position)
    :review_early => found.too_early.has(position) and not found.walls.has(position)
    :add_before(levels) => not found.walls.has(position)
      and not found.too_early.has(position)
      and any step in found.steep_steps {
        step.to.position == position and are_targets(levels, step.low, step.high, jump)
      }
  }
}

fn remedy_at(position: Size, found: Findings, jump: Jump) -> Remedy? {
  proved require found.steep_steps.all_distinct(step => step.to.position)
  proved require every step in found.steep_steps { step.low <= step.high }
  claim is_remedy_at(result, position, found, jump)

  wall = found.walls.get(position)?.confidence()
  early = found.too_early.get(position)
  step = found.step_up_to(position)
  if wall != :sure and early != :sure and step?.confidence != :sure { return none }
  if wall is not none { return :review_wall }
  if early is not none { return :review_early }
  step.map(climb => Remedy.add_before(targets(climb.low, climb.high, jump)))
}

// An exercise in the new order. It keeps today's position, which is the number that's shown.
pub data Stop { exercise: Exercise, remedy: Remedy? }

// Whether these are to be added on the way up from one exercise's difficulty to another's.
spec fn lead_up(levels: [Logits], from: Exercise, to: Exercise, jump: Jump) -> Bool {
  from.place is :on_scale(easier)
    and to.place is :on_scale(harder)
    and are_targets(levels, easier.difficulty, harder.difficulty, jump)
}

// `order` has the panel's exercises in the new order.
fn find_stops(panel: Panel, order: [Exercise], jump: Jump) -> List<Stop> {
  claim result.size == order.size
  claim every at, stop in result {
    stop.exercise == order[at]
      and is_remedy_at(stop.remedy, at + 1, findings.of(panel.reordered(order), jump), jump)
  }

  claim every at, stop in result {
    if stop.remedy is some(:add_before(levels)) {
      any from in 0..at { lead_up(levels, order[from], order[at], jump) }
    }
  }

  remaining = findings.of(panel.reordered(order), jump)
  List.filled_by(order.size, at => Stop {
    exercise: order[at],
    remedy: remedy_at(at + 1, remaining, jump),
  })
}

// The plan for one panel. `cliffs` has those that need a bridge.
pub type Plan {
  pub readonly landings: Landings,
  pub readonly stops: List<Stop>,
  pub readonly cliffs: List<Cliff>,
}
  claim goes_later(@landings)

pub fn Plan.moves(self, exercise: Exercise) -> Bool { @landings.has(exercise.position) }

// `kept` names the exercises that have to stay.
pub fn of(panel: Panel, jump: Jump, kept: Set<Text>) -> Plan {
  claim are_landings(
    result.landings,
    panel,
    panel.exercises.size,
    findings.of(panel, jump).too_early,
    kept,
  )

  // Each of the panel's exercises is a stop, with the remedy that the stops' order calls for.
  claim is_permutation(result.stops.map(stop => stop.exercise), panel.exercises)
  claim every at, stop in result.stops {
    replanned = panel.reordered(result.stops.map(other => other.exercise))
    is_remedy_at(stop.remedy, at + 1, findings.of(replanned, jump), jump)
  }

  // Targets only come from two difficulties on this ruler.
  claim every at, stop in result.stops {
    if stop.remedy is some(:add_before(levels)) {
      any from in 0..at {
        lead_up(levels, result.stops[from].exercise, stop.exercise, jump)
      }
    }
  }

  claim result.cliffs == panel.cliffs.filter(cliff => cliff.learners >= 10)

  landings = find_landings(panel, findings.of(panel, jump).too_early, kept)
  order = panel.exercises.sorted_by(exercise => rank(exercise.position, landings))
  cliffs = panel.cliffs.filter(cliff => findings.when_one_way(cliff.learners) is :sure)
  Plan { landings, stops: find_stops(panel, order, jump), cliffs }
}

// Today's positions in the new order.
fn planned_positions(count: Size, landings: Landings) -> List<Size> {
  proved require goes_later(landings)
  claim result.size == count and result.all_distinct(position => position)
  claim every position in result { 1 <= position <= count }
  claim every position in 1..=count { result.has(position) }

  // Nothing gets ahead of one that stays.
  claim every at, position in result {
    landings.has(position) or every ahead in result[..at] { ahead < position }
  }

  List.filled_by(count, at => Size(at + 1)).sorted_by(position => rank(position, landings))
}

// The whole course in the new order.
pub fn names(order: Course, plans: [Plan]) -> List<Text> {
  // It has every name exactly once.
  claim result.size == order.names.size and result.all_distinct(name => name)
  claim every name in order.names { result.has(name) }

  // Nothing gets ahead of a name that no plan moves.
  claim every today, name in order.names {
    if (every plan in plans { not plan.landings.has(today + 1) }) {
      every at in 0..result.size {
        if result[at] == name {
          every ahead in result[..at] { order.names[..today].has(ahead) }
        }
      }
    }
  }

  var landings = Landings()
  for at, plan in plans {
    invariant every position, _ in landings {
      any done in plans[..at] { done.landings.has(position) }
    }

    for position, landing in plan.landings { landings[position] = landing }
  }

  planned_positions(order.names.size, landings).map(position => order.names[position - 1])
}
