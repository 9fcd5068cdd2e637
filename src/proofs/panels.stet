// The terms and lemmas that only the proofs in panels.stet use.
part of panels

spec fn has_mixed_results(number: Int, book: Gradebook) -> Bool {
  (any attempt in book.attempts { attempt.exercise == number and attempt.passed })
    and any attempt in book.attempts { attempt.exercise == number and not attempt.passed }
}

spec fn is_panel_of(panel: Panel, group: Group, book: Gradebook, order: Course) -> Bool {
  (every shown in panel.exercises {
    group.exercises.has(shown.book_number) and is_true_to(shown, book, order)
  })
    and (every number in group.exercises { panel.shows(number) })
    and every attempt in group.core {
      if has_mixed_results(attempt.exercise, book) { panel.measures(attempt.exercise) }
    }
}

// In a circle, each pass is followed by a fail of the same exercise.
proof fn circle_has_mixed_results(circle: [Attempt], book: Gradebook) {
  require groups.is_circle(circle, book)
  claim every at in 0..circle.size { has_mixed_results(circle[at].exercise, book) }
}
