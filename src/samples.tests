// Gradebooks for the other tests.
import random
import ./attempts { Attempt, Stamp }
import ./course { Course }
import ./gradebook { Gradebook }
import ./panels { Beyond, Exercise, Learners, Logits, Measure, Outcome, Panel }

// Each row is a learner, and each column an exercise: A, B and so on. 1 is a pass, 0 a fail, and a
// dot is no attempt.
pub fn grid(rows: Str) -> Gradebook {
  learners = rows.words().list()
  if learners.any(row => row.size > learners[0].size) { panic("the first row has every column") }
  var attempts = List<Attempt>()
  for learner, row in learners {
    for exercise, mark in row.bytes {
      if mark == '.' { continue }
      stamp = Stamp { line: attempts.size }
      attempts.push(Attempt { learner, exercise, passed: mark == '1', stamp })
    }
  }

  exercises = List.filled_by(learners[0].size, at => "{Char(u8(65 + at))}")
  Gradebook(exercises, learners.size, attempts)
}

// There are few learners and exercises, so that generated rows often overlap.
pub type Few = Int where 0 <= it < 6
pub data Row { learner: Few, exercise: Few, passed: Bool }

pub fn csv_of(rows: [Row]) -> Text {
  lines = rows.map(row => "kid-{row.learner},Task {row.exercise},{row.passed}\n")
  "learner,exercise,passed\n" + lines.join("")
}

// A sparse, untidy file of 1 to 40 rows, with retries.
pub fn random_rows(seed: u32) -> List<Row> {
  var rng = random.new(seed), rows = List<Row>()
  for _ in 0..=rng.below(40) {
    rows.push(Row { learner: rng.below(6), exercise: rng.below(6), passed: rng.chance(0.5) })
  }

  rows
}

// Two or three classes with three exercises each. A learner now and then tries another class's, and
// most try one of two more, so there are often several rulers, cliffs and exercises beyond them.
pub fn random_classes_with_cliffs(seed: u32) -> Gradebook {
  var rng = random.new(seed), text = "learner,exercise,passed\n"
  classes = 2 + rng.below(2)
  for learner in 0..=rng.below(24) {
    class = rng.below(classes)
    for exercise in 0..3 * classes {
      if exercise / 3 == class or rng.chance(0.04) {
        text += "{learner},Task {exercise},{rng.chance(0.5)}\n"
      }
    }

    if rng.chance(0.5) { text += "{learner},Easy,{rng.chance(0.95)}\n" }
    if rng.chance(0.5) { text += "{learner},Hard,{rng.chance(0.05)}\n" }
  }

  gradebook.read(text)
}

// Gives each result to the next learner.
pub fn outcomes(results: [Bool]) -> List<Outcome> {
  List.filled_by(results.size, learner => Outcome { learner, passed: results[learner] })
}

// A ruler with 2 to 31 exercises of every kind, which may be crowded, tied or far apart.
pub fn random_panel(seed: u32) -> Panel {
  var rng = random.new(seed), exercises = List<Exercise>()
  reach = [2, 150, 400, 3000][rng.below(4)]
  for number in 0..2 + rng.below(30) {
    var results: List<Bool> = [true, false, false]
    var measure: Measure? = Measure {
      difficulty: Logits.units(rng.below(2 * reach) - reach),
      margin: Logits.units(rng.below(reach)),
      chance_limits: Frozen.of(List.filled_by(31, _ => Logits.units(rng.below(3 * reach)))),
      limit_index: number,
    }

    if number >= 2 and rng.chance(0.2) {
      measure = none
      if rng.chance(0.5) { results = List.filled(8 + rng.below(4), rng.chance(0.5)) }
    }

    beyond = Beyond.all[rng.below(3)]
    passed_later = rng.below(results.count(passed => not passed) + 1)
    exercise = Exercise(number, "Task {number}", 2 * number + 1, outcomes(results), measure, beyond)
    exercises.push(exercise.with_passed_later(passed_later))
  }

  skills = List.filled_by(2 + rng.below(20), _ => Logits.units(rng.below(2 * reach) - reach))
  Panel(exercises, Learners { skills })
}

// A course of eight exercises, in the order of their numbers. Some are skipped, some are failed by
// most or all, and some are only open to those who have failed nothing yet.
pub fn random_course_with_walls(seed: u32) -> Gradebook {
  var rng = random.new(seed), text = "learner,exercise,passed\n"
  chances = List.filled_by(8, at => [0.9, 0.7, 0.7, 0.2, 0.0][rng.below(min(2 + at, 5))])
  are_locked = List.filled_by(8, at => rng.chance(0.1 * F64(at)))
  for learner in 0..=rng.below(60) {
    var has_failed = false
    for exercise, chance in chances {
      if exercise > 0 and (rng.chance(0.1) or (are_locked[exercise] and has_failed)) { continue }
      passed = rng.chance(chance)
      if not passed { has_failed = true }
      text += "{learner},Task {exercise},{passed}\n"
    }
  }

  gradebook.read(text)
}

// A course of seven exercises, in the order of their numbers. Many learners take its main line, and
// a few also try the extras. Some exercises are failed by all.
pub fn random_course_with_extras(seed: u32) -> Gradebook {
  var rng = random.new(seed), text = "learner,exercise,passed\n"
  chances = List.filled_by(7, at => [0.8, 0.5, 0.3, 0.0][rng.below(min(2 + at, 4))])
  are_extra = List.filled_by(7, at => at > 1 and rng.chance(0.5))
  keen = 2 + rng.below(20)
  for learner in 0..20 + rng.below(40) {
    for exercise, chance in chances {
      if (if learner < keen { rng.chance(0.3) } else { are_extra[exercise] }) { continue }
      text += "{learner},Task {exercise},{rng.chance(chance)}\n"
    }
  }

  gradebook.read(text)
}

// A course with these difficulties, in this order. Its exercises are A, B and so on.
pub fn course_of(difficulties: [Logits], margin: Logits = 0.2) -> Panel {
  exercises = List.filled_by(
    difficulties.size,
    at => Exercise(at, "{Char(u8(65 + at))}", at + 1, outcomes([true, false]), Measure {
      difficulty: difficulties[at],
      margin,
      chance_limits: Frozen.of(List.filled(difficulties.size, margin * 2)),
      limit_index: at,
    }),
  )

  Panel(exercises, Learners { skills: [0.0, 0.5, 0.7, 1.0] })
}

// Two classes whose bumpy courses are shuffled together, with names that nobody tried. Some
// exercises are failed by all, and some learners pass in one class and then fail in the other.
pub fn random_course_to_plan(seed: u32) -> (Gradebook, Course) {
  var rng = random.new(seed), text = "learner,exercise,passed\n", list = ""
  chances = List.filled_by(14, _ => [0.9, 0.9, 0.8, 0.5, 0.15, 0.1, 0.0][rng.below(7)])
  classes = List.filled_by(14, at => Int(at > 0 and rng.chance(0.3)))
  for learner in 0..5 + rng.below(90) {
    for exercise, chance in chances {
      if classes[exercise] != learner % 2 or (exercise > 0 and rng.chance(0.1)) { continue }
      text += "{learner},Task {exercise},{rng.chance(chance)}\n"
    }
  }

  for learner in 0..rng.below(15) {
    text += "both-{learner},Task 0,1\nboth-{learner},Task {classes.find(1) else 1},0\n"
  }

  for exercise in 0..14 {
    list += "Task {exercise}\n"
    if rng.chance(0.2) { list += "Video {exercise}\n" }
  }

  book = gradebook.read(text)
  (book, course.from_list(book.exercises, list))
}
