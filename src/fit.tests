import random
import ./gradebook
import ./groups
import ./samples { csv_of, grid, random_rows }

test "two exercises are as far apart as the log odds of passing one and not the other" {
  fit = of(grid("10 ".repeat(30) + "01 ".repeat(10)).attempts)
  expect fit.exercises[0].difficulty.is_near(-F64(3).ln() / 2.0, 1e-4)
  expect fit.exercises[1].difficulty.is_near(F64(3).ln() / 2.0, 1e-4)
  expect fit.exercises[0].standard_error.is_near((1.0 / 30.0 + 1.0 / 10.0).sqrt() / 2.0, 1e-4)
  expect fit.skills[0].is_near(0.0, 1e-4)
}

fn Fit.error_between(self, first: Size, second: Size) -> F64 {
  @exercises[first].difference_errors[@exercises.position(second) else panic("it's fitted")]
}

test "the error of a difference doesn't depend on the ruler's average" {
  rows = "10. ".repeat(4000) + "01. ".repeat(1000) + each("", "110 101")
  fit = of(grid(rows).attempts)
  expect fit.error_between(0, 1).is_near(0.03535, 1e-4)
}

test "every core has a fit, centered on 0, whatever the order of its rows" (seed: u32) {
  for group in groups.split(gradebook.read(csv_of(random_rows(seed)))) {
    fit = of(group.core)
    backward = of(group.core.reversed())
    expect fit.exercises.values().sum(estimate => estimate.difficulty).is_near(0.0, 1e-6)
    for exercise, estimate in fit.exercises {
      expect estimate.standard_error > 0.0
      expect estimate.difficulty.is_near(backward.exercises[exercise].difficulty, 1e-3)
      for number, _ in fit.exercises {
        error = fit.error_between(exercise, number)
        reversed = backward.error_between(number, exercise)
        expect (error > 0.0) == (number != exercise) and error.is_near(reversed, 1e-3)
      }
    }
  }
}

const true_difficulties: List<F64> = [-0.7, -0.5, -0.3, -0.1, 0.1, 0.3, 0.5, 0.7]

// Each exercise is harder than the last, and is reached only by stronger learners.
fn course_with_dropouts(seed: Int, learner_count: Size) -> gradebook.Gradebook {
  var rng = random.new(seed), rows = ""
  for _ in 0..learner_count {
    skill = 1.5 * rng.normal()
    for at, difficulty in true_difficulties {
      reaches = at < 2 or skill > 0.7 * F64(at - 5)
      rows += if not reaches {
        "."
      } else if rng.chance(1.0 / (1.0 + (difficulty - skill).exp())) {
        "1"
      } else {
        "0"
      }
    }

    rows += " "
  }

  grid(rows)
}

fn pass_rate(book: gradebook.Gradebook, exercise: Size) -> F64 {
  tried = book.attempts.filter(attempt => attempt.exercise == exercise)
  F64(tried.count(attempt => attempt.passed)) / F64(tried.size)
}

test "true difficulties are found, though the hardest exercise has the better pass rate" {
  book = course_with_dropouts(1, 20_000)
  expect pass_rate(book, 7) > pass_rate(book, 0) + 0.1
  fit = of(groups.split(book)[0].core)
  for at, difficulty in true_difficulties {
    expect fit.exercises[at].difficulty.is_near(difficulty, 0.1)
  }
}

// Quitting because of a fail is outside the model, and README.md says what it does to the ruler.
test "if learners quit after a fail, the ruler stretches a little and keeps its order" {
  var rng = random.new(1), rows = ""
  for _ in 0..20_000 {
    skill = 1.5 * rng.normal()
    for at in 0..12 {
      passed = rng.chance(1.0 / (1.0 + (0.4 * F64(at) - 2.2 - skill).exp()))
      rows += if passed { "1" } else { "0" }
      if not passed and rng.chance(0.1) { break }
    }

    rows += " "
  }

  fit = of(groups.split(grid("111111111111 {rows}"))[0].core)
  for at in 1..12 {
    expect fit.exercises[at - 1].difficulty < fit.exercises[at].difficulty
  }

  expect 1.0 < (fit.exercises[11].difficulty - fit.exercises[0].difficulty) / 4.4 < 1.15
}

// So is a pass mark for going on. All ten exercises here are equally hard.
test "if a lesson is unlocked by passing four of five, it looks about a logit too hard" {
  var rng = random.new(1), rows = ""
  for _ in 0..10_000 {
    chance = 1.0 / (1.0 + (-1.5 * rng.normal()).exp())
    row = List.filled_by(10, _ => "{Int(rng.chance(chance))}").join("")
    rows += if row[..5].count("1") >= 4 { "{row} " } else { "{row[..5]} " }
  }

  fit = of(groups.split(grid("1111111111 {rows}"))[0].core)
  for at, estimate in fit.exercises {
    expect estimate.difficulty.is_near(if at < 5 { -0.5 } else { 0.5 }, 0.15)
  }
}

test "the truth is within two standard errors about 95 times in 100" {
  var hits = 0
  for seed in 0..125 {
    fit = of(groups.split(course_with_dropouts(seed, 400))[0].core)
    for at, estimate in fit.exercises {
      if estimate.difficulty.is_near(true_difficulties[at], 2.0 * estimate.standard_error) {
        hits += 1
      }
    }
  }

  expect 930 <= hits <= 975
}

test "a true difference is within two of its standard errors about 95 times in 100" {
  var hits = 0
  for seed in 0..125 {
    fit = of(groups.split(course_with_dropouts(seed, 400))[0].core)
    for a, first in fit.exercises {
      for b, second in fit.exercises {
        truth = true_difficulties[a] - true_difficulties[b]
        margin = 2.0 * fit.error_between(a, b)
        if a < b and truth.is_near(first.difficulty - second.difficulty, margin) { hits += 1 }
      }
    }
  }

  expect 930 <= 1000 * hits / (125 * 28) <= 975
}

// Fifty learners put each exercise above the one before it, and one learner closes the ring.
test "a ruler that's hundreds of logits long still settles" {
  var attempts = List<Attempt>()
  for exercise in 0..100 {
    for _ in 0..(if exercise == 99 { 1 } else { 50 }) {
      learner = attempts.size / 2
      attempts.push(Attempt { learner, exercise, passed: true })
      attempts.push(Attempt { learner, exercise: (exercise + 1) % 100, passed: false })
    }
  }

  expect of(attempts).exercises[99].difficulty.is_near(49.5 * F64(49).ln(), 0.01)
}
