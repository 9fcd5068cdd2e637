// Finds where a course is too steep. `jump` is the smallest difference that counts.
// Each kind of finding has a part of its own, and findings/rules has the terms of their claims.
part findings/gaps, findings/early, findings/steep_steps, findings/walls
part findings/chance, findings/rules

import ./panels { Exercise, Logits, Measure, Outcome, Panel }

pub type Jump = Logits where it > 0, "must be more than 0"

// A climb from one exercise to a harder one. `learners` counts those whose skill is in between.
pub data Climb {
  from: Exercise,
  to: Exercise,
  low: Logits,
  high: Logits,
  learners: Size,
  confidence: Confidence,
}

pub fn Climb.rise(self) -> Logits { @high - @low }

fn climb(panel: Panel, from: Exercise, to: Exercise) -> Climb {
  claim result.from == from and result.to == to
  claim if panel.exercises.has(from) and panel.exercises.has(to) { result.is_true_to(panel) }

  (some(easier), some(harder)) = (from.measure(), to.measure()) else panic("both are on the scale")
  (low, high) = (easier.difficulty, harder.difficulty)
  learners = panel.learners.skills.count(skill => low < skill < high)
  Climb { from, to, low, high, learners, confidence: confidence(easier, harder) }
}

pub data Findings {
  gaps: List<Climb> = [],
  // Each rises by a jump from the hardest exercise so far, not counting those that came too early.
  steep_steps: List<Climb> = [],
  // The keys of these two are positions in the course.
  too_early: Map<Size, Confidence> = Map(),
  walls: Map<Size, Wall> = Map(),
}

pub fn Findings.step_up_to(self, position: Size) -> Climb? {
  @steep_steps.first_where(step => step.to.position == position)
}

fn measures(exercises: [Exercise]) -> List<Measure> {
  claim result == measures_of(exercises)

  exercises.filter_map(exercise => exercise.measure())
}

pub fn of(panel: Panel, jump: Jump) -> Findings {
  claim are_gaps_of(result.gaps, panel, jump)
  claim are_steep_steps(result.steep_steps, panel, panel.exercises.size, result.too_early, jump)

  // What looks early is too early, unless it's a wall.
  spec early_looking = find_early_looking(panel, jump)
  claim are_early_looking(early_looking, panel, jump)
  claim are_walls(result.walls, panel, panel.exercises.size, early_looking)
  claim every position: Size {
    result.too_early.get(position)
      == if result.walls.has(position) { none } else { early_looking.get(position) }
  }

  // A teacher is never told to fill a gap that already has an exercise in it.
  claim every gap in result.gaps {
    every exercise in panel.exercises {
      not (exercise.place is :on_scale(measure) and gap.low < measure.difficulty < gap.high)
    }
  }

  // A steep step always goes forward in the course, and up by a jump.
  claim every step in result.steep_steps {
    step.from.position < step.to.position and step.high - step.low >= jump
  }

  // A wall never has a difficulty or a second tag, and is never what everyone passed.
  claim every exercise in panel.exercises {
    if result.walls.has(exercise.position) {
      exercise.measure() is none
        and exercise.passes < exercise.tries
        and not result.too_early.has(exercise.position)
    }
  }

  // Whatever a few learners go on to do, what stops ten who were ready for it is found beyond
  // chance.
  claim every at, exercise in panel.exercises {
    every other in panel.exercises[..at] {
      if is_footing(other, exercise, panel.exercises[..at], early_looking)
          and stops_most(exercise, other)
          and failures_by_passers(exercise, other) >= 10 {
        result.too_early.get(exercise.position) == :sure
          or (result.walls.get(exercise.position) is some(wall) and wall.failures >= 10)
      }
    }
  }

  early_looking = find_early_looking(panel, jump)
  walls = find_walls(panel, early_looking)
  too_early = early_looking.filter((position, _) => not walls.has(position))
  Findings {
    gaps: find_gaps(panel, jump),
    steep_steps: find_steep_steps(panel, too_early, jump),
    too_early,
    walls,
  }
}
