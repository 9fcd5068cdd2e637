// Finds the stretches of a ruler that have no exercise.
part of findings

pub data Gap { low: Logits, high: Logits }

// The stretches between exercises that have no exercise in them.
pub fn gaps(difficulties: [Logits], jump: Jump) -> List<Gap> {
  claim every gap in result {
    difficulties.has(gap.low)
      and difficulties.has(gap.high)
      and is_gap(gap.low, gap.high, difficulties, jump)
  }

  claim every low in difficulties {
    every high in difficulties {
      if is_gap(low, high, difficulties, jump) { result.has(Gap { low, high }) }
    }
  }

  claim result.all_distinct(gap => (gap.low, gap.high))

  var found = List<Gap>()
  for low in difficulties {
    high = difficulties.filter(other => other > low).min() else continue
    if high - low >= jump { found.push_unique(Gap { low, high }) }
  }

  found
}

fn first_with(panel: Panel, difficulty: Logits) -> Exercise {
  panel.exercises.first_where(exercise => exercise.measure()?.difficulty == difficulty)
    else panic("the difficulty is an exercise's")
}

fn find_gaps(panel: Panel, jump: Jump) -> List<Climb> {
  claim are_gaps_of(result, panel, jump)

  found = gaps(measures(panel.exercises).map(measure => measure.difficulty), jump)
  climbs = found.map(gap => climb(panel, first_with(panel, gap.low), first_with(panel, gap.high)))
  prove every at, gap in found { climbs[at].low == gap.low and climbs[at].high == gap.high }
  climbs
}
