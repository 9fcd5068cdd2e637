import random
import ./samples { Few, Row, random_rows }

fn results(text: Str) -> List<Bool> { read(text).attempts.map(attempt => attempt.passed) }

test "columns are found by name, as a spreadsheet writes them" {
  book = read("\u{feff}Passed; Exercise ;note;LEARNER\r\nYes;\"Loops; 2\";;a\r\nFAIL; If ;x; a\r\n")
  expect book.exercises == ["Loops; 2", "If"]
  expect book.learner_count == 1
  expect book.attempts.map(attempt => attempt.passed) == [true, false]
}

test "the first header can only have a byte-order mark at the very start" {
  header = each("\u{feff}\u{feff}learner,exercise,passed", "learner,\u{feff}exercise,passed")
  expect read("{header}\na,x,1\n") fails Invalid { line: 1, mistake: :missing_column }
}

test "the separator is the header's, even if a cell has many lines with another" {
  code = "move(10);\n".repeat(30)
  expect results("learner,exercise,passed,code\na,x,1,\"{code}\"\n") == [true]
}

test "with no times, the first row is the first attempt" {
  expect results("learner,exercise,passed\na,x,0\nb,x,1\na,x,1\nb,x,0\n") == [false, true]
}

test "the earliest time is the first attempt, wherever its row is" {
  (column, earlier) = each(("time", 9), ("timestamp", 9), ("attempt", 1))
  expect results("learner,exercise,passed,{column}\na,x,1,10\na,x,0,{earlier}\n") == [false]
}

test "a heading is trimmed as a cell is" {
  heading = each("time", "timestamp", "attempt") + each(" ", "\u{a0}", "\u{3000}")
  expect results("learner,exercise,passed,{heading}\na,x,1,10\na,x,0,1\n") == [false]
}

test "dates are compared as moments" {
  earlier =
    each("2027-01-07", "2027-01-07 08:59", "2027-01-07 08:59:59", "2027-01-07T10:00:00+02:00")
  expect results("learner,exercise,passed,time\na,x,1,2027-01-07T09:00:00Z\na,x,0,{earlier}\n")
    == [false]
}

test "equal times go by the attempt's number, and then by the row" {
  expect results("learner,exercise,passed,time,attempt\na,x,1,5,2\na,x,0,5,1\na,x,1,5,1\n")
    == [false]
}

test "attempts may be numbered afresh when a learner starts the course again" {
  expect results("learner,exercise,passed,time,attempt\na,x,0,1,1\na,x,1,2,2\na,x,1,3,1\n")
    == [false]
}

test "0 and 1 can both number a first attempt" {
  book = read("learner,exercise,passed,attempt\na,x,1,1\na,x,0,0\nb,x,1,1\nc,x,0,2\n")
  expect book.attempts.map(attempt => attempt.passed) == [false, true]
  expect book.doubts.retries_left_out == 1
}

test "rows that are left out settle no result" {
  book = read("learner,exercise,passed,attempt\na,x,1,1\nb,x,0,2\nb,x,1,2\n")
  expect book.doubts == Doubts { retries_left_out: 2, settled_by_order: 0 }
}

test "rows that would be left out are refused like any others" {
  good = "learner,exercise,passed,time,attempt\na,x,1,1,1\n"
  expect read(good + "b,y,maybe,1,2\n") fails Invalid { line: 3, mistake: :bad_result }
  expect read(good + "b,y,1,2027-01-08,2\n") fails Invalid { line: 3, mistake: :mixed_times }
  expect read(good + "b,y,1,1,3\nb,y,1,2,2\n") fails Invalid { line: 3, mistake: :early_retry }
  expect read(good + "b,y,1,1,2\nb,y,1,2,1\n") fails Invalid { line: 3, mistake: :early_retry }
}

test "a bad row is refused with its line" {
  (row, mistake) = each(
    (" ,x,1,1,1", Mistake.blank_learner),
    ("a,,1,1,1", Mistake.blank_exercise),
    ("a,x,,1,1", Mistake.bad_result),
    ("a,x,0.5,1,1", Mistake.bad_result),
    ("a,x,1,,1", Mistake.bad_time),
    ("a,x,1,2027-02-30,1", Mistake.bad_time),
    ("a,x,1,2027-02-03,1", Mistake.mixed_times),
    ("a,x,1,1,first", Mistake.bad_attempt),
  )
  _ = read("learner,exercise,passed,time,attempt\na,x,1,1,1\n{row}\n") catch Invalid(e) {
    expect e == Invalid { line: 3, mistake }
    return
  }

  panic("the row was accepted")
}

expect read("a,x,1\n") fails Invalid { mistake: :missing_column, .. }
expect read("learner,exercise,passed\n") fails Invalid { mistake: :no_attempts, .. }

data TimedRow { row: Row, day: Few, number: Few }

test "a row counts just when it's its learner's earliest at that exercise, and no retry by its number" (
  drawn: [TimedRow],
) {
  if drawn.is_empty() { return }

  // With 6, the numbers always agree with the days. From -40, none of them reaches 2.
  (per_day, lowest) = (each(0, 6), each(0, -40))
  rows = drawn.map(timed => (timed.row, timed.day, lowest + per_day * timed.day + timed.number))
  var text = "attempt,passed,exercise,time,learner\n"
  for (row, day, number) in rows {
    text += "{number},{row.passed},Task {row.exercise},2027-01-1{day},kid-{row.learner}\n"
  }

  var first_lines = List<Int>(), contradicted = List<Int>()
  for at, (row, day, number) in rows {
    var is_first = true, is_numbered_first = true
    for other_at, (other, other_day, other_number) in rows {
      if other.learner != row.learner or other.exercise != row.exercise { continue }
      if (other_day, other_number, other_at) < (day, number, at) { is_first = false }
      if other_number < number { is_numbered_first = false }
    }

    if is_first and number < 2 { first_lines.push(at + 2) }
    if is_first and not is_numbered_first { contradicted.push(at + 2) }
  }

  book = read(text) catch Invalid(e) {
    if contradicted.is_empty() {
      expect first_lines.is_empty() and e.mistake.message.contains("no first attempts")
    } else {
      expect e.mistake == :early_retry and contradicted.has(e.line)
    }

    return
  }

  counted = first_lines.map(line => drawn[line - 2].row)
  expect contradicted.is_empty() and not counted.is_empty()
  expect book.learner_count == Set.of(counted.map(row => row.learner)).size
  expect book.exercises.size == Set.of(counted.map(row => row.exercise)).size
  expect book.doubts.retries_left_out == drawn.count(
    timed => not counted.any(
      row => (row.learner, row.exercise) == (timed.row.learner, timed.row.exercise)
    )
  )
  expect book.attempts.map(attempt => attempt.stamp.line).sorted() == first_lines
  for attempt in book.attempts {
    row = drawn[attempt.stamp.line - 2].row
    expect book.exercises[attempt.exercise] == "Task {row.exercise}"
    expect attempt.passed == row.passed
  }
}

test "wherever a pair of quotes goes, and however rows end, no id gets into a name" (seed: u32) {
  var rng = random.new(seed), text = "learner,exercise,passed\n"
  (opened, closed) = (each(0..9), each(0..9))
  for at in 0..9 {
    if at == opened { text += "\"" }
    text += ["kid", "Task", "1"][at % 3]
    if at == closed { text += "\"" }
    text += if at % 3 < 2 { "," } else { ["\n", "\r\n", "\r"][rng.below(3)] }
  }

  book = read(text) catch _ { return }
  expect book.exercises == ["Task"]
}

// A header and a few rows, in any of the ways that an export may be written.
fn random_export(edit rng: random.Rng, separator: Str, width: Size) -> Text {
  var others: List<(Text, Text)> = [("time", "5"), ("attempt", "1"), ("note", "x"), ("", "")]
  rng.shuffle(edit others)
  var columns: List<(Text, Text)> = [("learner", "kid"), ("exercise", "Task"), ("passed", "1")]
  columns.extend(others[..width - 3])
  rng.shuffle(edit columns)
  quote = if rng.chance(0.2) { "\"" } else { "" }
  headings = columns.map(((name, _)) => {
    padding = ["", " ", "\u{a0}"][rng.below(3)]
    "{quote}{padding}{if rng.chance(0.3) { name.upper_ascii() } else { name }}{padding}{quote}"
  })

  mark = if rng.chance(0.5) { "\u{feff}" } else { "" }
  ending = if rng.chance(0.5) { "\r\n" } else { "\n" }
  row = columns.map(((_, value)) => value).join(separator) + ending
  "{mark}{headings.join(separator)}{ending}{row.repeat(1 + rng.below(4))}"
}

test "exports that are each accepted are refused at the second's header when joined" (seed: u32) {
  var rng = random.new(seed)
  separators = [",", ";", "\t", "|"]
  (separator, width) = (separators[rng.below(4)], 3 + rng.below(3))
  first = random_export(edit rng, separator, width)
  second = random_export(edit rng, each(separator, separators[rng.below(4)]), each(width, 4))
  expect read(first).exercises == ["Task"] and read(second).exercises == ["Task"]
  _ = read(first + second) catch e {
    line: Int = match e {
      Invalid(invalid) => invalid.line
      csv.ParseError(error) => error.line
      SinceMistake(_) => panic("no time was given")
    }

    expect line == first.count("\n") + 1
    return
  }

  panic("the second header was accepted")
}

test "a row with only some of a header's words is an attempt" {
  row = each("learner,exercise,1", "learner,x,passed", "a,exercise,passed")
  expect results("learner,exercise,passed\n{row}\n") == [true]
}

// All that the later steps can see of a gradebook. Lines only matter by their order.
fn view_of(text: Str) -> (List<Text>, Size, List<Attempt>) {
  book = read(text)
  lines = book.attempts.map(attempt => attempt.stamp.line).sorted()
  ranked = book.attempts.map(attempt => Attempt {
    ..attempt,
    stamp: Stamp { ..attempt.stamp, line: lines.count(line => line < attempt.stamp.line) },
  })

  (book.exercises, book.learner_count, ranked)
}

test "rows that don't count leave no trace, wherever they are in the file" (seed: u32) {
  var rng = random.new(seed), counted = random_rows(seed)
  counted.sort_by(row => (row.learner, row.exercise))
  counted.dedup_by(row => (row.learner, row.exercise))
  rng.shuffle(edit counted)
  header = "learner,exercise,passed,time,attempt\n"
  var lines = counted.map(row => "{row.learner},{row.exercise},{row.passed},1,1\n")
  plain = header + lines.join("")

  // These are later by their time or their number. The numbered ones needn't have a first attempt.
  for _ in 0..=rng.below(10) {
    row = counted[rng.below(counted.size)]
    retry = if rng.chance(0.5) {
      "{row.learner},{row.exercise},{rng.chance(0.5)},2,1\n"
    } else {
      "{rng.below(8)},{rng.below(8)},{rng.chance(0.5)},{1 + rng.below(2)},2\n"
    }

    lines.insert(rng.below(lines.size + 1), retry)
  }

  expect view_of(header + lines.join("")) == view_of(plain)
}

fn read_since(when: Str, rows: Str) -> Gradebook {
  since = times.parse(when) else panic("it's a time")
  read("learner,exercise,passed,time,attempt\n{rows}", since)
}

test "an attempt just at the start counts, and one just before it leaves no trace" {
  (before, start) = each(("9", "10"), ("-1", "0"), ("2027-01-03 23:59:59.999999", "2027-01-04"))
  book = read_since(start, "a,Retired,0,{before},1\nb,x,1,{start},1\n")
  expect book.exercises == ["x"] and book.learner_count == 1
  expect book.doubts == Doubts { earlier_rows: 1 }
}

test "a retry doesn't count when its first attempt is before the start, however it's numbered" {
  book = read_since("10", "a,x,1,11,{each(1, 2)}\na,x,0,9,1\na,y,1,12,1\n")
  expect book.exercises == ["y"]
  expect book.doubts == Doubts { earlier_rows: 1 }
}

test "rows before the start add to no other doubt" {
  book = read_since("10", "a,x,1,9,1\na,x,0,9,1\nb,x,0,9,2\nb,x,1,10,3\nc,x,1,10,1\n")
  expect book.doubts == Doubts { earlier_rows: 3, retries_left_out: 1 }
}

test "rows before the start are refused like any others" {
  good = "a,x,1,10,1\n"
  expect read_since("10", good + "b,y,maybe,1,1\n") fails Invalid { line: 3, mistake: :bad_result }
  expect read_since("10", good + "b,y,1,1,2\nb,y,1,2,1\n") fails Invalid {
    line: 3,
    mistake: :early_retry,
  }
}

test "from any start, what counts and what's in doubt match a plain model" (seed: u32) {
  var rng = random.new(seed)
  (start, days_per_number) = (each(0..=6), each(2, 6))
  rows = random_rows(seed).map(row => {
    day = rng.below(6)
    TimedRow { row: Row { ..row, learner: row.learner % 3 }, day, number: day / days_per_number }
  })

  var text = "", lines = List<Int>(), doubts = Doubts {}
  for at, TimedRow { row, day, number } in rows {
    text += "{row.learner},Task {row.exercise},{row.passed},{day},{number}\n"
    var is_first = true, has_first = false, is_disputed = false
    for other_at, other in rows {
      if other.row.learner != row.learner or other.row.exercise != row.exercise { continue }
      if (other.day, other_at) < (day, at) { is_first = false }
      if other.number < 2 { has_first = true }
      if other.day == day and other.row.passed != row.passed { is_disputed = true }
    }

    if day < start {
      doubts.earlier_rows += 1
    } else if not has_first {
      doubts.retries_left_out += 1
    } else if is_first {
      lines.push(at + 2)
      if is_disputed { doubts.settled_by_order += 1 }
    }
  }

  if lines.is_empty() {
    expect read_since("{start}", text) fails SinceMistake.nothing_left
    return
  }

  book = read_since("{start}", text)
  expect book.attempts.map(attempt => attempt.stamp.line) == lines
  expect book.doubts == doubts
}
