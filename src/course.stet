// The order of the course's exercises.
import unicode
import ./gradebook { Gradebook }

// `positions` has each exercise's place in the course, counting from 1.
pub type Course { pub readonly positions: List<Size>, pub readonly is_guessed: Bool }
  // No two exercises share a place, so a finding can name one by its position.
  claim @positions.all_distinct(position => position)

// Only an exercise's name is quoted. Any other line could hold a learner's id, if it's the wrong
// file.
pub type ListError = repeated(Text) | repeated_line(Int) | left_out(Text)

// Reads a teacher's list, which has a name on each line. It may name exercises that nobody tried.
pub fn from_list(exercises: [Text], list: Str) -> Course {
  proved require exercises.all_distinct(name => name)
  claim if succeeds { result.positions.size == exercises.size }

  var listed = Map<Text, Size>()
  for at, line in list.trim_prefix("\u{feff}").lines() {
    invariant every index, entry in listed.entry_list() { entry.value == index + 1 }

    name = unicode.trim(line)
    if name.is_empty() { continue }
    if listed.has(name) {
      fail if exercises.has(name) {
        ListError.repeated(name)
      } else {
        ListError.repeated_line(at + 1)
      }
    }

    listed[name] = listed.size + 1
  }

  positions = exercises.map(name => listed.get(name) else fail ListError.left_out(name))
  Course { positions, is_guessed: false }
}

// How learners arrived at an exercise, and where they went next.
data Traffic { learners: Int = 0, from_unplaced: Int = 0, onward: Map<Size, Int> = Map() }

// Guesses the order from the paths that learners took. The next exercise is always the one that the
// smallest share of its learners came to from an exercise that's still unplaced, so a few who skip
// or go back don't upset it. Ties go to the one that was tried first.
pub fn guess(book: Gradebook) -> Course {
  claim result.positions.size == book.exercises.size

  var traffic = Map<Size, Traffic>(), latest = Map<Size, Size>()
  for attempt in book.attempts.sorted_by(attempt => attempt.when) {
    traffic.get_or_insert(attempt.exercise, Traffic {}).learners += 1
    if latest.get(attempt.learner) is some(previous) {
      traffic[attempt.exercise].from_unplaced += 1
      traffic[previous].onward.increment(attempt.exercise)
    }

    latest[attempt.learner] = attempt.exercise
  }

  var positions = List.filled(book.exercises.size, Size(0)), waiting = traffic.keys()
  for position in 1..positions.size + 1 {
    invariant positions.size == book.exercises.size and waiting.all_distinct(exercise => exercise)
    invariant every exercise in waiting { exercise >= positions.size or positions[exercise] == 0 }
    invariant positions.count(given => given > 0) == position - 1
    invariant every a, given in positions {
      given < position and every b in 0..a { given == 0 or given != positions[b] }
    }

    best = waiting.find_min_by(
      exercise => F64(traffic[exercise].from_unplaced) / F64(traffic[exercise].learners)
    )
    next = waiting.remove(best else panic("every exercise was tried"))
    positions[next] = position
    for later, count in copy traffic[next].onward { traffic[later].from_unplaced -= count }
  }

  Course { positions, is_guessed: true }
}
