// The terms and lemmas that only the proofs in groups.stet use.
part of groups

spec fn are_edges_of(edges: [Edge], book: Gradebook) -> Bool {
  edges.size == book.attempts.size and every at, attempt in book.attempts {
    (winner, loser) = edges[at]
    learner = book.exercises.size + attempt.learner
    if attempt.passed {
      winner == learner and loser == attempt.exercise
    } else {
      winner == attempt.exercise and loser == learner
    }
  }
}

spec fn has_node(class: Class, node: Int, exercise_count: Int) -> Bool {
  if node < exercise_count {
    class.exercises.has(node)
  } else {
    class.learners.has(node - exercise_count)
  }
}

// Whether the group has each node with this label once, and no other.
spec fn has_just(group: Group, label: Int, labels: [Size], exercise_count: Int) -> Bool {
  group.exercises.all_distinct(exercise => exercise)
    and group.learners.all_distinct(learner => learner)
    and (every exercise: Size {
      group.exercises.has(exercise) == (exercise < exercise_count and labels.get(exercise) == label)
    })
    and every learner: Size {
      group.learners.has(learner) == (labels.get(exercise_count + learner) == label)
    }
}

// Whether the attempt's learner and its exercise have the same label.
spec fn ends_agree<T: Exact>(labels: [T], attempt: Attempt, book: Gradebook) -> Bool {
  labels.get(attempt.exercise) is some(label) and is_within(label, labels, attempt, book)
}

// Whether the attempt's edge leads to a label that's no higher.
spec fn never_rises(labels: [u32], attempt: Attempt, book: Gradebook) -> Bool {
  labels.get(book.exercises.size + attempt.learner) is some(learner)
    and labels.get(attempt.exercise) is some(exercise)
    and if attempt.passed { learner >= exercise } else { exercise >= learner }
}

// Whether the attempt's learner and its exercise both have this label.
spec fn is_within<T: Exact>(label: T, labels: [T], attempt: Attempt, book: Gradebook) -> Bool {
  labels.get(book.exercises.size + attempt.learner) == some(label)
    and labels.get(attempt.exercise) == some(label)
}

// Labels that never rise can't fall on the way around a circle either.
proof fn circle_is_level(circle: [Attempt], book: Gradebook, labels: [u32]) {
  require is_circle(circle, book)
  require every attempt in book.attempts { never_rises(labels, attempt, book) }
  claim every attempt in circle { is_within(labels[circle[0].exercise], labels, attempt, book) }

  spec starts = circle.map(
    attempt => labels.get(
      if attempt.passed { book.exercises.size + attempt.learner } else { attempt.exercise }
    ) else 0
  )
  prove every at in 1..starts.size { starts[at - 1] >= starts[at] }
  prove starts[starts.size - 1] >= starts[0]
  prove every start in starts { start == starts[0] }
}

proof fn circle_has_one_label(circle: [Attempt], book: Gradebook, labels: [Size]) {
  require is_circle(circle, book), book.exercises.size <= labels.size
  require every attempt in circle { ends_agree(labels, attempt, book) }

  claim every at in 0..circle.size { labels[circle[at].exercise] == labels[circle[0].exercise] }
}
