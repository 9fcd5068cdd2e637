// Fits the Rasch model by conditional maximum likelihood.
//
// Given how many exercises a learner passed, which ones they were doesn't depend on their skill. So
// the difficulties are fitted with no assumption about who reached each exercise, and skills are
// worked out afterward. Fitting both at once would stretch a short course's ruler, and its gaps.
import ./attempts { Attempt }
import ./cholesky { Triangle }
import ./model

pub data Estimate {
  difficulty: F64,
  // How far it may be off, measured from the mean difficulty.
  standard_error: F64,
  // The standard error of its difference from each of the fit's exercises, in their order.
  difference_errors: List<F64>,
}

// The keys are the exercises' and the learners' numbers. The mean difficulty is 0.
pub data Fit { exercises: Map<Size, Estimate>, skills: Map<Size, F64> }

pub data DidNotSettle {}

// A fit usually takes under ten rounds, so this only stops one that rounding has sent in circles.
const max_rounds = 1000

// In logits. A longer step could land where the likelihood is too flat to steer by.
const max_step = 4.0

// Keeps the equations solvable when the data says next to nothing about an exercise. It changes the
// steps, and not the point that they lead to.
const ridge = 1e-9

// All that the model needs of a learner: what they tried, as positions in the list of difficulties,
// and how many they passed. In a course with a fixed order, most learners share a profile.
data Profile { tried: List<Size> = [], score: Size = 0 }

data Evidence { passes: List<Int>, learners_with: Map<Profile, Int> }

// The log likelihood at some difficulties, with its slope and its approximate curvature there.
data Point { difficulties: List<F64>, likelihood: F64, slope: List<F64>, curvature: Triangle }

// Adds the covariance of `count` learners' results, by Hájek's approximation. It's scaled to have
// the right total variance, which makes it exact for two exercises.
fn add_curvature(edit curvature: Triangle, tried: [Size], chances: [F64], count: F64) {
  variances = chances.map(chance => (chance * (1.0 - chance)).abs())
  var total = 0.0, products = 0.0
  for variance in variances {
    products += variance * total
    total += variance
  }

  if products < ridge * ridge { return }
  scale = count * total / (2.0 * products)
  for at, row in tried {
    for earlier, column in tried[..at] {
      curvature[row][column] -= scale * variances[at] * variances[earlier]
    }

    curvature[row][row] += scale * variances[at] * (total - variances[at])
  }
}

fn Evidence.at(self, take difficulties: List<F64>) -> Point {
  var likelihood = 0.0, slope = @passes.map(passes => -F64(passes))

  // Shifting every difficulty changes nothing. The 1 in each cell holds their mean at 0.
  var curvature = cholesky.filled_triangle(difficulties.size, 1.0)
  for at, difficulty in difficulties {
    likelihood -= F64(@passes[at]) * difficulty
    curvature[at][at] += ridge
  }

  for profile, count in @learners_with {
    given = model.given_score(profile.tried.map(at => difficulties[at]), profile.score)
    likelihood -= F64(count) * given.log_total
    for index, at in profile.tried { slope[at] += F64(count) * given.chances[index] }
    add_curvature(edit curvature, profile.tried, given.chances, F64(count))
  }

  Point { difficulties, likelihood, slope, curvature }
}

// Takes as much of the step as raises the likelihood.
fn Evidence.climb(self, from: Point, step: [F64]) -> Point {
  var share = 1.0
  for change in step {
    if change.abs() * share > max_step { share = max_step / change.abs() }
  }

  promised = cholesky.dot(from.slope, step)
  while share > 0.0 {
    next = @at(List.filled_by(step.size, at => from.difficulties[at] + share * step[at]))

    // Near the top, rounding hides the gain. But the likelihood is concave, so it has risen if it's
    // still rising.
    has_gained = next.likelihood - from.likelihood > 0.25 * share * promised
    if has_gained or cholesky.dot(next.slope, step) >= 0.0 { return next }
    share /= 2.0
  }

  fail DidNotSettle {}
}

// The weights that measure one of `count` difficulties from their mean.
fn from_mean(at: Size, count: Size) -> List<F64> {
  var weights = List.filled(count, -1.0 / F64(count))
  weights[at] += 1.0
  weights
}

fn with_errors(difficulties: [F64], curvature: cholesky.Factor) -> List<Estimate> {
  count = difficulties.size
  covariance = List.filled_by(count, at => curvature.solve(from_mean(at, count)))
  List.filled_by(count, at => Estimate {
    difficulty: difficulties[at],
    standard_error: cholesky.dot(from_mean(at, count), covariance[at]).sqrt(),
    difference_errors: List.filled_by(count, other => difference_error(covariance, at, other)),
  })
}

// Any doubt about the mean is the same for both, and so it cancels.
fn difference_error(covariance: [List<F64>], a: Size, b: Size) -> F64 {
  ((covariance[a][a] - covariance[a][b]) + (covariance[b][b] - covariance[b][a])).sqrt()
}

// Finds the most likely difficulties by Newton's method.
fn Evidence.estimates(self) -> List<Estimate> {
  var point = @at(List.filled(@passes.size, 0.0))
  for _ in 0..max_rounds {
    curvature = cholesky.factor(point.curvature) else fail DidNotSettle {}
    step = curvature.solve(point.slope)

    // What's left is under a ten-thousandth of a standard error.
    if cholesky.dot(point.slope, step) < 1e-8 { return with_errors(point.difficulties, curvature) }

    point = @climb(point, step)
  }

  fail DidNotSettle {}
}

// The attempts have to be a group's core, since only that has a finite fit.
pub fn of(core: [Attempt]) -> Fit {
  claim if succeeds {
    every attempt in core { result.exercises.has(attempt.exercise) }
  }

  var passes = List<Int>(), profiles = Map<Size, Profile>()
  by_exercise = core.group_by(attempt => attempt.exercise)
  for _, attempts in by_exercise {
    for attempt in attempts {
      edit profile = profiles.get_or_insert(attempt.learner, Profile {})
      profile.tried.push(passes.size)
      if attempt.passed { profile.score += 1 }
    }

    passes.push(attempts.count(attempt => attempt.passed))
  }

  var learners_with = Map<Profile, Int>()
  for _, profile in profiles { learners_with.increment(profile) }
  estimates = Evidence { passes, learners_with }.estimates()

  var fit = Fit { exercises: Map(), skills: Map() }
  for at, exercise in by_exercise.keys() {
    invariant every earlier in by_exercise.keys()[..at] { fit.exercises.has(earlier) }

    fit.exercises[exercise] = estimates[at]
  }

  for learner, profile in profiles {
    fit.skills[learner] =
      model.skill_for(profile.tried.map(at => estimates[at].difficulty), profile.score)
  }

  fit
}
