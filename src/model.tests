import random

expect pass_chance(1.5, 1.5) == 0.5
expect pass_chance(0.0, 1.0).is_near(0.2689, 1e-4)
expect skill_for([2.0, 2.0, 2.0, 2.0], 3).is_near(2.0 + F64(3).ln(), 1e-9)

// Two to eight difficulties, and a score that's neither none nor all of them.
fn random_learner(seed: u32) -> (List<F64>, Size) {
  var rng = random.new(seed)
  size = 2 + rng.below(7)
  difficulties = List.filled_by(size, _ => 3.0 * rng.normal())
  (difficulties, 1 + rng.below(size - 1))
}

test "a learner is expected to get the score that gave their skill" (seed: u32) {
  (difficulties, score) = random_learner(seed)
  skill = skill_for(difficulties, score)
  expect difficulties.sum(difficulty => pass_chance(skill, difficulty)).is_near(F64(score), 1e-8)
}

test "agrees with listing every way to get the score" (seed: u32) {
  (difficulties, score) = random_learner(seed)
  var total = 0.0, shares = List.filled(difficulties.size, 0.0)
  for way in 0..(1 << difficulties.size) {
    passed = List.filled_by(difficulties.size, at => at).filter(at => ((way >> at) & 1) == 1)
    if passed.size != score { continue }
    weight = (-passed.sum(at => difficulties[at])).exp()
    total += weight
    for at in passed { shares[at] += weight }
  }

  given = given_score(difficulties, score)
  expect given.log_total.is_near(total.ln(), 1e-8)
  for at, share in shares { expect given.chances[at].is_near(share / total, 1e-8) }
}

test "a long, wide course doesn't overflow" {
  score = each(1, 300, 599)
  given = given_score(List.filled_by(600, at => F64(3 * at - 900)), score)
  expect given.log_total.is_finite()
  expect given.chances.sum().is_near(F64(score), 1e-6)
}
