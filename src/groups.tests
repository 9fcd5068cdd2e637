import ./samples { csv_of, grid, random_rows, random_classes_with_cliffs }

fn exercises_by_group(rows: Str) -> List<List<Size>> {
  split(grid(rows)).map(group => group.exercises)
}

test "classes with no exercise in common are apart" {
  expect exercises_by_group("10.. 01.. ..10 ..01") == [[0, 1], [2, 3]]
}

test "one shared exercise links two classes" {
  expect exercises_by_group("10. 01. .10 .01") == [[0, 1, 2]]
}

test "an exercise that everyone passed links nothing, and goes with most of its learners" {
  expect exercises_by_group("110.. 101.. 1..10 1..01 1..01") == [[0, 3, 4], [1, 2]]
}

test "a link that only says which side is harder, and not by how much, isn't enough" {
  expect exercises_by_group("10.. 01.. ..10 ..01 .10.") == [[0, 1], [2, 3]]
  expect exercises_by_group("10.. 01.. ..10 ..01 .10. .01.") == [[0, 1, 2, 3]]
}

// Whether a chain leads from one exercise to another, where each step is a learner who passed one
// and failed the next.
fn leads_to(attempts: [Attempt], from: Size, to: Size) -> Bool {
  var reached = Set<Size>()
  for _ in Set.of(attempts.map(attempt => attempt.exercise)) {
    for pass in attempts.filter(a => a.passed and (a.exercise == from or reached.has(a.exercise))) {
      for other in attempts {
        if other.learner == pass.learner and not other.passed { reached.add(other.exercise) }
      }
    }
  }

  reached.has(to)
}

test "exercises share a core just when chains of learners lead both ways" (seed: u32) {
  book = each(gradebook.read(csv_of(random_rows(seed))), random_classes_with_cliffs(seed))
  groups = split(book)
  for a in 0..book.exercises.size {
    for b in 0..=a {
      share_core = groups.any(
        group => [a, b].all(wanted => group.core.any(attempt => attempt.exercise == wanted))
      )
      expect share_core == (leads_to(book.attempts, a, b) and leads_to(book.attempts, b, a))
    }
  }
}

test "everyone and everything is in one group" (seed: u32) {
  book = gradebook.read(csv_of(random_rows(seed)))
  groups = split(book)
  expect groups.flat_map(group => group.exercises).sorted()
    == List.filled_by(book.exercises.size, n => Size(n))
  expect groups.flat_map(group => group.learners).sorted()
    == List.filled_by(book.learner_count, n => Size(n))
}
