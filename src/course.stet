// The order of the course's exercises.
import unicode
import ./gradebook { Gradebook }

// `positions` has each exercise's place in the course, counting from 1.
pub data Course { positions: List<Size>, is_guessed: Bool }

// Only an exercise's name is quoted. Any other line could hold a learner's id, if it's the wrong
// file.
pub type ListError = repeated(Text) | repeated_line(Int) | left_out(Text)

// Reads a teacher's list, which has a name on each line. It may name exercises that nobody tried.
pub fn from_list(exercises: [Text], list: Str) -> Course {
  var listed = Map<Text, Size>()
  for at, line in list.trim_prefix("\u{feff}").lines() {
    name = unicode.trim(line)
    if name.is_empty() { continue }
    if listed.has(name) {
      fail if exercises.has(name) {
        ListError.repeated(name)
      } else {
        ListError.repeated_line(at + 1)
      }
    }

    listed[name] = listed.size + 1
  }

  positions = exercises.map(name => listed.get(name) else fail ListError.left_out(name))
  Course { positions, is_guessed: false }
}

// How learners arrived at an exercise, and where they went next.
data Traffic { learners: Int = 0, from_unplaced: Int = 0, onward: Map<Size, Int> = Map() }

// Guesses the order from the paths that learners took. The next exercise is always the one that the
// smallest share of its learners came to from an exercise that's still unplaced, so a few who skip
// or go back don't upset it. Ties go to the one that was tried first.
pub fn guess(book: Gradebook) -> Course {
  var traffic = Map<Size, Traffic>(), latest = Map<Size, Size>()
  for attempt in book.attempts.sorted_by(attempt => attempt.when) {
    traffic.get_or_insert(attempt.exercise, Traffic {}).learners += 1
    if latest.get(attempt.learner) is some(previous) {
      traffic[attempt.exercise].from_unplaced += 1
      traffic[previous].onward.increment(attempt.exercise)
    }

    latest[attempt.learner] = attempt.exercise
  }

  var positions = List.filled(book.exercises.size, Size(0)), waiting = traffic.keys()
  for position in 1..=positions.size {
    best = waiting.find_min_by(
      exercise => F64(traffic[exercise].from_unplaced) / F64(traffic[exercise].learners)
    )
    next = waiting.remove(best else panic("every exercise was tried"))
    positions[next] = position
    for later, count in copy traffic[next].onward { traffic[later].from_unplaced -= count }
  }

  Course { positions, is_guessed: true }
}
