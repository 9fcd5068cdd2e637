// Plans a gentler course: a better order, and what would be left to do. Each ruler is planned
// alone.
import ./course { Course }
import ./findings { Confidence, Findings, Jump }
import ./panels { Cliff, Exercise, Logits, Panel }

// Where a mover goes. `after` is today's position of an exercise that stays.
pub data Landing { after: Size, difficulty: Logits }

// The keys are the movers' positions today.
pub type Landings = Map<Size, Landing>

fn is_mover(exercise: Exercise, early: Map<Size, Confidence>, kept: Set<Text>) -> Bool {
  exercise.measure() is not none
    and early.get(exercise.position) == :sure
    and not kept.has(exercise.name)
}

// Whether the course has come up to this difficulty with that exercise.
fn reaches(exercise: Exercise, difficulty: Logits, early: Map<Size, Confidence>) -> Bool {
  measure = exercise.measure() else return false
  measure.difficulty >= difficulty and not early.has(exercise.position)
}

// `later` has the panel's exercises that follow the mover.
fn land(
  difficulty: Logits,
  later: [Exercise],
  early: Map<Size, Confidence>,
  kept: Set<Text>,
) -> Landing {
  end = later.find_where(other => reaches(other, difficulty, early)) else later.size

  // If only movers lay before the end, the exercise there would be too early as well.
  anchor = later[..end].last_where(
    other => other.measure() is not none and not is_mover(other, early, kept)
  ) else panic("something stays between a mover and the end of its search")
  Landing { after: anchor.position, difficulty }
}

fn find_landings(panel: Panel, early: Map<Size, Confidence>, kept: Set<Text>) -> Landings {
  var landings = Landings()
  for at, exercise in panel.exercises {
    if exercise.measure() is some(measure) and is_mover(exercise, early, kept) {
      landings[exercise.position] = land(measure.difficulty, panel.exercises[at + 1..], early, kept)
    }
  }

  landings
}

// Sorting today's positions by this gives the new order.
fn rank(position: Size, landings: Landings) -> (Size, Bool, Logits, Size) {
  match landings.get(position) {
    some(landing) => (landing.after, true, landing.difficulty, position)
    none => (position, false, 0, position)
  }
}

// The difficulties of the exercises to add on a steep step, which split it evenly.
fn targets(low: Logits, high: Logits, jump: Jump) -> List<Logits> {
  rise = (high - low).units
  count = rise / jump.units
  List.filled_by(count, at => low + Logits.units(rise * (at + 1) / (count + 1)))
}

// What would be left to do about an exercise in the new order.
pub type Remedy = review_wall | review_early | add_before(List<Logits>)

fn remedy_at(position: Size, found: Findings, jump: Jump) -> Remedy? {
  wall = found.walls.get(position)?.confidence()
  early = found.too_early.get(position)
  step = found.step_up_to(position)
  if wall != :sure and early != :sure and step?.confidence != :sure { return none }
  if wall is not none { return :review_wall }
  if early is not none { return :review_early }
  step.map(climb => Remedy.add_before(targets(climb.low, climb.high, jump)))
}

// An exercise in the new order. It keeps today's position, which is the number that's shown.
pub data Stop { exercise: Exercise, remedy: Remedy? }

// The plan for one panel. `cliffs` has those that need a bridge.
pub data Plan { landings: Landings, stops: List<Stop>, cliffs: List<Cliff> }

pub fn Plan.moves(self, exercise: Exercise) -> Bool { @landings.has(exercise.position) }

// `kept` names the exercises that have to stay.
pub fn of(panel: Panel, jump: Jump, kept: Set<Text>) -> Plan {
  landings = find_landings(panel, findings.of(panel, jump).too_early, kept)
  order = panel.exercises.sorted_by(exercise => rank(exercise.position, landings))
  remaining = findings.of(panel.reordered(order), jump)
  stops = List.filled_by(order.size, at => Stop {
    exercise: order[at],
    remedy: remedy_at(at + 1, remaining, jump),
  })

  cliffs = panel.cliffs.filter(cliff => findings.when_one_way(cliff.learners) is :sure)
  Plan { landings, stops, cliffs }
}

// The whole course in the new order.
pub fn names(order: Course, plans: [Plan]) -> List<Text> {
  var landings = Landings()
  for plan in plans {
    for position, landing in plan.landings { landings[position] = landing }
  }

  positions = List.filled_by(order.names.size, at => Size(at + 1))
  positions
    .sorted_by(position => rank(position, landings))
    .map(position => order.names[position - 1])
}
