// Turns one row of the file into an attempt.
part of gradebook

table parse_result(word: Str) -> Bool? {
  "1" or "true" or "yes" or "pass" or "passed" => true
  "0" or "false" or "no" or "fail" or "failed" => false
  else                                         => none
}

// Reads the times of one file, which have to be all dates or all numbers.
type TimeColumn { are_numbers: Bool? = none }

fn TimeColumn.read(edit self, cell: Str) -> Int {
  Time { value, is_number } = times.parse(cell) else fail Mistake.bad_time
  if @are_numbers is some(earlier) and earlier != is_number { fail Mistake.mixed_times }
  @are_numbers = is_number
  value
}

fn TimeColumn.check_comparable(self, since: Time) {
  are_numbers = @are_numbers else fail SinceMistake.no_times
  if are_numbers and not since.is_number { fail SinceMistake.needs_number }
  if since.is_number and not are_numbers { fail SinceMistake.needs_date }
}

// Numbers names from 0, in the order in which they're first seen.
type Numbering { numbers: Map<Text, Size> = Map() }
  claim every at, entry in @numbers.entry_list() { entry.value == at }

fn Numbering.number_of(edit self, name: Str) -> Size {
  // The number leads back to the name, and earlier names keep theirs.
  claim result < @numbers.size and @numbers.keys()[result] == name
  claim (old @numbers).keys().is_prefix_of(@numbers.keys())

  next = @numbers.size
  @numbers.get_or_insert(name, next)
}

fn cell(row: csv.Reader, column: Str) -> Str? { unicode.trim(try row.get(column)) }

fn has_line_break(name: Str) -> Bool { name.has('\n') or name.has('\r') }

type Parser {
  learners: Numbering = Numbering {},
  exercises: Numbering = Numbering {},
  time_column: TimeColumn = TimeColumn {},
}

fn Parser.read_row(edit self, row: csv.Reader) -> Attempt {
  if is_header(row.row, allows_marks: true) { fail Mistake.second_header }
  learner = cell(row, "learner") else panic("the header was checked")
  exercise = cell(row, "exercise") else panic("the header was checked")
  outcome = cell(row, "passed") else panic("the header was checked")
  if learner.is_empty() { fail Mistake.blank_learner }
  if exercise.is_empty() { fail Mistake.blank_exercise }

  // A pair of stray quotes makes one cell of the rows between them, with their learners' ids.
  if has_line_break(learner) or has_line_break(exercise) { fail Mistake.broken_name }
  passed = parse_result(outcome.lower_ascii()) else fail Mistake.bad_result

  var moment = 0, number = 0
  if (cell(row, "time") else cell(row, "timestamp")) is some(text) {
    moment = @time_column.read(text)
  }

  if cell(row, "attempt") is some(text) { number = text.to_int() else fail Mistake.bad_attempt }

  Attempt {
    learner: @learners.number_of(learner),
    exercise: @exercises.number_of(exercise),
    passed,
    stamp: Stamp { time: moment, number, line: row.line },
  }
}
