expect from_list(["b", "a"], "\u{feff}a\r\n\r\nuntried\r\n b \r\n").positions == [3, 1]
expect from_list(["a", "b"], "a\n") fails :left_out("b")
expect from_list(["a"], "a\na\n") fails :repeated("a")

// Each word is the path that one learner took, with a letter for each exercise.
fn guessed_order(paths: Str) -> Text {
  var text = "learner,exercise,passed\n"
  for learner, path in paths.words().list() {
    for exercise in path.chars { text += "{learner},{exercise},1\n" }
  }

  book = gradebook.read(text)
  var names = List.filled(book.exercises.size, "")
  for exercise, position in guess(book).positions { names[position - 1] = book.exercises[exercise] }
  names.join("")
}

test "the first learner may skip an exercise, or join late" {
  expect guessed_order("abd abcd") == "abcd"
  expect guessed_order("cde abc") == "abcde"
}

test "most learners outvote one who went out of order" {
  expect guessed_order("adcb abcd abcd abc") == "abcd"
}

test "one learner who goes back doesn't move an exercise that few tried" {
  expect guessed_order("abcde ".repeat(9) + "abde ".repeat(100) + "abdec") == "abcde"
  expect guessed_order("abcde ".repeat(50) + "abdce acdebf") == "abcdef"
}

test "paths follow the times, and not the rows" {
  expect guess(gradebook.read("learner,exercise,passed,time\na,late,1,2\na,early,1,1\n")).positions
    == [2, 1]
}
