// The order of the course's exercises.
import graph
import unicode
import ./attempts { Attempt }
import ./gradebook { Gradebook }

pub type Course {
  // The whole course in order, including what nobody tried.
  pub readonly names: List<Text>,
  // Each exercise's place among those, counting from 1.
  pub readonly positions: List<Size>,
  pub readonly is_guessed: Bool,
}
  // No two exercises share a place, so a finding can name one by its position.
  claim @positions.all_distinct(position => position)
  // No name is listed twice.
  claim @names.all_distinct(name => name)

// Whether each of these exercises has its own name at its position.
spec fn Course.lists(self, exercises: [Text]) -> Bool {
  @positions.size == exercises.size
    and every at, position in @positions { @names.get(position - 1) == exercises[at] }
}

// Only an exercise's name is quoted. Any other line could hold a learner's id, if it's the wrong
// file.
pub type ListError = repeated(Text) | repeated_line(Int) | left_out(Text)

const byte_order_mark = "\u{feff}"

// Reads a teacher's list, which has a name on each line. It may name exercises that nobody tried.
pub fn from_list(exercises: [Text], list: Str) -> Course {
  proved require exercises.all_distinct(name => name)
  claim if succeeds { result.lists(exercises) }

  var listed = Map<Text, Size>()
  for at, line in list.trim_prefix(byte_order_mark).lines() {
    invariant every index, entry in listed.entry_list() { entry.value == index + 1 }

    name = unicode.trim(line)
    if name.is_empty() { continue }
    if listed.has(name) {
      fail if exercises.has(name) {
        ListError.repeated(name)
      } else {
        ListError.repeated_line(at + 1)
      }
    }

    listed[name] = listed.size + 1
  }

  positions = exercises.map(name => listed.get(name) else fail ListError.left_out(name))
  Course { names: listed.keys(), positions, is_guessed: false }
}

// Writes a list that `from_list` reads back.
pub fn to_list(names: [Text]) -> Text {
  list = names.map(name => "{name}\n").join("")

  // Reading drops a mark at the very start, so a blank line protects a name that begins with one.
  if list.starts_with(byte_order_mark) { "\n{list}" } else { list }
}

// An exercise that most of those who tried both came to after another, and by how many learners.
data Follower { exercise: Size, majority: Int }

// Lists each exercise's followers. The attempts have to be in the order that they were made.
fn find_followers(in_order: [Attempt], book: Gradebook) -> List<List<Follower>> {
  var own_paths = List.filled(book.learner_count, List<Size>())
  for attempt in in_order { own_paths[attempt.learner].push(attempt.exercise) }

  // Most learners share a path, which then only has to be walked once.
  var learners_on = Map<List<Size>, Int>()
  for path in own_paths { learners_on.increment(path) }
  paths = learners_on.entry_list()

  var visits = List.filled(book.exercises.size, List<(Size, Size)>())
  for index, path in paths {
    for step, exercise in path.key { visits[exercise].push((index, step)) }
  }

  visits.map(own => {
    var leads = List.filled(book.exercises.size, 0)
    for (index, step) in own {
      path = paths[index]
      for earlier in path.key[..step] { leads[earlier] -= path.value }
      for later in path.key[step + 1..] { leads[later] += path.value }
    }

    var followers = List<Follower>()
    for exercise, majority in leads {
      if majority > 0 { followers.push(Follower { exercise, majority }) }
    }

    followers
  })
}

// The majorities by which an exercise follows those that are still unplaced. A majority is disputed
// if others lead back around in a circle, so that no order can suit them all.
data Objections { undisputed: Int = 0, disputed: Int = 0 }

Objections is Ordered

fn Objections.add(edit self, majority: Int, is_disputed: Bool) {
  if is_disputed { @disputed += majority } else { @undisputed += majority }
}

// Guesses the order from the paths that learners took. The next exercise is always the one with the
// least objections, so only a disputed majority is ever overruled. Ties go to the one that was
// tried first.
pub fn guess(book: Gradebook) -> Course {
  claim result.lists(book.exercises)

  in_order = book.attempts.sorted_by(attempt => attempt.stamp)
  followers = find_followers(in_order, book)
  successors = followers.map(own => own.map(follower => Int(follower.exercise)))
  circles = graph.Graph.of_lists(successors).strongly_connected_components().labels

  var objections = List.filled(followers.size, Objections {})
  for leader, own in followers {
    for Follower { exercise, majority } in own {
      objections[exercise].add(majority, circles[leader] == circles[exercise])
    }
  }

  var names = List<Text>(), positions = List.filled(book.exercises.size, Size(0))
  var waiting = Set.of(in_order.map(attempt => attempt.exercise)).keys()
  for position in 1..positions.size + 1 {
    invariant positions.size == book.exercises.size and waiting.all_distinct(exercise => exercise)
    invariant positions.count(given => given > 0) == position - 1
    invariant every a, given in positions {
      given < position and every b in 0..a { given == 0 or given != positions[b] }
    }

    invariant names.size == position - 1 and names.all_distinct(name => name)
    invariant every at, given in positions { given == 0 or names[given - 1] == book.exercises[at] }
    invariant every exercise in waiting {
      exercise >= positions.size or not names.has(book.exercises[exercise])
    }

    best = waiting.find_min_by(exercise => objections[exercise])
    next = waiting.remove(best else panic("every exercise was tried"))
    names.push(book.exercises[next])
    positions[next] = position
    for Follower { exercise, majority } in followers[next] {
      objections[exercise].add(-majority, circles[next] == circles[exercise])
    }
  }

  Course { names, positions, is_guessed: true }
}
