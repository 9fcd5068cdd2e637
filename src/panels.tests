import ./samples { csv_of, grid, random_rows }

fn panels_of(book: Gradebook) -> List<Panel> { of(book, course.guess(book)) }

test "what everyone passed or failed is beyond the scale, and moves nothing on it" {
  [panel] = panels_of(grid("1100 1100 1100 1010 1110 1000 1...")) else panic("one group")
  expect panel.exercises.map(exercise => exercise.place) == [
    :everyone_passed,
    :on_scale(Measure { difficulty: -0.55, margin: 1.15 }),
    :on_scale(Measure { difficulty: 0.55, margin: 1.15 }),
    :everyone_failed,
  ]
  expect panel.learners
    == Learners { skills: [0.0, 0.0, 0.0, 0.0], passed_all: 1, failed_all: 1, tried_none: 1 }
}

test "an exercise that only a perfect learner passed is beyond the top, with no difficulty" {
  expect panels_of(grid("100 010 111"))[0].exercises[2].place == :unmeasured(:top)
  expect panels_of(grid("101 011 000"))[0].exercises[2].place == :unmeasured(:bottom)
  expect panels_of(grid("10. 01. 111 000"))[0].exercises[2].place == :unmeasured(:unknown)
}

test "a jump that splits a course in two is a cliff" {
  [easy, hard] = panels_of(grid("1000 0100 1100 1110 1101 1111")) else panic("two groups")
  expect easy.cliffs.is_empty()
  expect hard.cliffs == [Cliff { easier_panel: 0, learners: 5 }]
}

test "one learner is too few for a scale" {
  [panel] = panels_of(grid("101")) else panic("one group")
  expect panel.exercises.all(exercise => exercise.measure() is none)
  expect panel.learners == Learners { tried_none: 1 }
}

test "retries change nothing" (seed: u32) {
  rows = random_rows(seed)
  retries = rows.reversed().map(row => samples.Row { ..row, passed: not row.passed })
  expect panels_of(gradebook.read(csv_of(rows + retries)))
    == panels_of(gradebook.read(csv_of(rows)))
}

test "an unlinked class gets a panel of its own, and changes no other" (seed: u32) {
  text = csv_of(random_rows(seed))
  list = "Task 0\nTask 1\nTask 2\nTask 3\nTask 4\nTask 5\nX\nY"
  alone = gradebook.read(text)
  both = gradebook.read(text + "a,X,1\na,Y,0\nb,X,0\nb,Y,1\n")
  var panels = of(both, course.from_list(both.exercises, list))
  added = panels.pop() else panic("there's a panel")
  expect added.exercises.map(exercise => exercise.name) == ["X", "Y"]
  expect added.learners.count() == 2
  expect panels == of(alone, course.from_list(alone.exercises, list))
  expect panels.sum(panel => panel.learners.count()) == alone.learner_count
}
