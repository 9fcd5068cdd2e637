import random

expect from_list(["b", "a"], "\u{feff}a\r\n\r\nuntried\r\n b \r\n").positions == [3, 1]
expect from_list(["a", "b"], "a\n") fails :left_out("b")
expect from_list(["a"], "a\na\n") fails :repeated("a")

expect from_list(["b", "a"], "a\r\n\r\nuntried\r\n b \r\n").names == ["a", "untried", "b"]
expect to_list(["a", "b c"]) == "a\nb c\n"

test "a written list is read back, whatever its names hold" (other: Text) {
  odd: Text = each("\u{feff}a", "\u{feff}", "\"a\", b", "a\tb\u{1}", "a\u{2028}b", "a\rb", "# a")
  names = [odd] + from_list([], "x{other.replace("\n", " ")}").names
  expect from_list(names, to_list(names)).names == names
}

// Each word is the path that one learner took, with a letter for each exercise.
fn guessed_order(paths: Str) -> Text {
  var text = "learner,exercise,passed\n"
  for learner, path in paths.words().list() {
    for exercise in path.chars { text += "{learner},{exercise},1\n" }
  }

  book = gradebook.read(text)
  var names = List<Text>.filled(book.exercises.size, "")
  order = guess(book)
  for exercise, position in order.positions { names[position - 1] = book.exercises[exercise] }
  expect order.names == names
  names.join("")
}

test "the first learner may skip an exercise, or join late" {
  expect guessed_order("abd abcd") == "abcd"
  expect guessed_order("cde abc") == "abcde"
}

test "most learners outvote one who went out of order" {
  expect guessed_order("adcb abcd abcd abc") == "abcd"
}

test "one learner who goes back doesn't move an exercise that few tried" {
  expect guessed_order("abcde ".repeat(9) + "abde ".repeat(100) + "abdec") == "abcde"
  expect guessed_order("abcde ".repeat(50) + "abdce acdebf") == "abcdef"
}

test "a circle is broken at its smallest majority, and what follows it stays behind it" {
  expect guessed_order("cab ".repeat(20) + "bca ".repeat(30) + "abc ".repeat(40) + "abcd") == "abcd"
}

test "paths follow the times, and not the rows" {
  expect guess(gradebook.read("learner,exercise,passed,time\na,late,1,2\na,early,1,1\n")).positions
    == [2, 1]
}

// Some exercises are seldom tried, and some learners put one off until the end.
fn random_paths(seed: u32) -> List<Text> {
  var rng = random.new(seed), paths = List<Text>()
  shares = List.filled_by(6, _ => [0.1, 0.5, 1.0][rng.below(3)])
  for _ in 0..=rng.below(30) {
    var path: List<Text> = ["a"]
    for at, share in shares {
      if rng.chance(share) { path.push("bcdefg"[at..at + 1]) }
    }

    while rng.chance(0.5) {
      put_off = path.remove(rng.below(path.size))
      path.push(put_off)
    }

    paths.push(path.join(""))
  }

  paths
}

fn count_in_order(paths: [Text], a: u8, b: u8) -> Size {
  paths.count(path => path.bytes.cut(a).1?.has(b) == true)
}

test "most of those who tried two exercises settle their order, unless majorities form a circle" (
  seed: u32,
) {
  paths = random_paths(seed)
  order = guessed_order(paths.join(" "))
  var majorities = List<(u8, u8)>()
  for a in order.bytes {
    for b in order.bytes {
      if count_in_order(paths, a, b) > count_in_order(paths, b, a) { majorities.push((a, b)) }
    }
  }

  for (first, second) in majorities {
    var reached = Set.of([second])
    for _ in order.bytes {
      for (a, b) in majorities {
        if reached.has(a) { reached.add(b) }
      }
    }

    expect count_in_order([order], first, second) == 1 or reached.has(first)
  }
}
