// What the Rasch model says about one learner, given the difficulties of the exercises they tried.

pub fn pass_chance(skill: F64, difficulty: F64) -> F64 { 1.0 / (1.0 + (difficulty - skill).exp()) }

// The most likely skill for a learner who passed `score` of these exercises, which is the one at
// which they'd be expected to pass that many.
pub fn skill_for(difficulties: [F64], score: Size) -> F64 {
  require 0 < score < difficulties.size

  log_odds = (F64(score) / F64(difficulties.size - score)).ln()
  var low = F64.infinity(), high = -F64.infinity()
  for difficulty in difficulties {
    low = min(low, difficulty + log_odds)
    high = max(high, difficulty + log_odds)
  }

  // This is Newton's method, which bisects whenever a step would leave the bracket.
  var skill = (low + high) / 2.0
  while high - low > 1e-9 {
    var surplus = -F64(score), slope = 0.0
    for difficulty in difficulties {
      chance = pass_chance(skill, difficulty)
      surplus += chance
      slope += chance * (1.0 - chance)
    }

    if surplus.abs() < 1e-10 { break }
    if surplus > 0.0 { high = skill } else { low = skill }
    next = skill - surplus / slope
    skill = if low < next < high { next } else { (low + high) / 2.0 }
  }

  skill
}

// What follows from a learner's score alone, whatever their skill.
pub data GivenScore {
  // The chance that each exercise is among those that they passed.
  chances: List<F64>,
  // The log of the sum, over every way to get that score, of exp(-the passed difficulties).
  log_total: F64,
}

pub fn given_score(difficulties: [F64], score: Size) -> GivenScore {
  require 0 < score < difficulties.size

  // Skill cancels out of the result. At the most likely one, the score's chance can't underflow.
  skill = skill_for(difficulties, score)
  passes = difficulties.map(difficulty => pass_chance(skill, difficulty))

  // before[at][n] is the chance of passing n of the exercises before `at`.
  var none_tried = List.filled(score + 1, 0.0)
  none_tried[0] = 1.0
  var before: List<List<F64>> = [none_tried]
  for at, pass in passes { before.push(with_one_more(before[at], pass)) }
  score_chance = before[passes.size][score]

  var chances = List.filled(passes.size, 0.0), after = none_tried
  for at, pass in reverse passes {
    var rest_chance = 0.0
    for count, chance in before[at][..score] { rest_chance += chance * after[score - 1 - count] }
    chances[at] = pass * rest_chance / score_chance
    after = with_one_more(after, pass)
  }

  log_scale = difficulties.sum(difficulty => log_one_plus_exp(skill - difficulty))
  GivenScore { chances, log_total: score_chance.ln() - F64(score) * skill + log_scale }
}

// Updates the chance of each score for one more exercise.
fn with_one_more(scores: [F64], pass: F64) -> List<F64> {
  var next = scores.map(chance => chance * (1.0 - pass))
  for count in 1..next.size { next[count] += scores[count - 1] * pass }
  next
}

fn log_one_plus_exp(x: F64) -> F64 { max(x, 0.0) + (-x.abs()).exp().log1p() }
