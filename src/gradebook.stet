// Reads a CSV file of attempts. Learners' ids are replaced by numbers, and never leave this module.
import csv
import time
import unicode
import ./attempts { Attempt }

// First attempts, with the exercises' names in the order of their numbers.
pub data Gradebook { exercises: List<Text>, learner_count: Size, attempts: List<Attempt> }

// No message quotes a cell, since in a damaged row any cell could be a learner's id.
pub table Mistake | message: Str {
  missing_column  | "the header needs the columns learner, exercise and passed"
  no_attempts     | "there are no attempts below the header"
  blank_learner   | "the learner is blank"
  blank_exercise  | "the exercise is blank"
  bad_result      | "passed should be 1 or 0, true or false, yes or no, or pass or fail"
  bad_time        | "the time should be like 2027-01-07 09:30:00, or a whole number"
  mixed_times     | "some times are dates and some are numbers, so they can't be compared"
  bad_attempt     | "the attempt should be a whole number"
}

pub data Invalid { line: Int, mistake: Mistake }

table parse_result(word: Str) -> Bool? {
  "1" or "true" or "yes" or "pass" or "passed" => true
  "0" or "false" or "no" or "fail" or "failed" => false
  else                                         => none
}

// A time with no zone is read as UTC.
fn parse_moment(text: Str) -> Moment? {
  stamp = text.replace(" ", "T")
  for ending in ["", "Z", ":00Z", "T00:00:00Z"] {
    if time.parse(stamp + ending) is some(moment) { return moment }
  }

  none
}

// Reads the times of one file, which have to be all dates or all numbers.
type Times { are_numbers: Bool? = none }

fn Times.read(edit self, cell: Str) -> Int {
  number = cell.to_int()
  value = number else parse_moment(cell).map(moment => moment.micros()) else fail Mistake.bad_time
  is_number = number is not none
  if @are_numbers is some(earlier) and earlier != is_number { fail Mistake.mixed_times }
  @are_numbers = is_number
  value
}

// Numbers names from 0, in the order in which they're first seen.
fn number_of(edit numbers: Map<Text, Size>, name: Str) -> Size {
  next = numbers.size
  numbers.get_or_insert(name, next)
}

fn cell(row: csv.Reader, column: Str) -> Str? { unicode.trim(try row.get(column)) }

type Parser {
  learners: Map<Text, Size> = Map(),
  exercises: Map<Text, Size> = Map(),
  times: Times = Times {},
}

fn Parser.read_row(edit self, row: csv.Reader) -> Attempt {
  learner = cell(row, "learner") else panic("the header was checked")
  exercise = cell(row, "exercise") else panic("the header was checked")
  outcome = cell(row, "passed") else panic("the header was checked")
  if learner.is_empty() { fail Mistake.blank_learner }
  if exercise.is_empty() { fail Mistake.blank_exercise }
  passed = parse_result(outcome.lower_ascii()) else fail Mistake.bad_result

  var moment = 0, number = 0
  if (cell(row, "time") else cell(row, "timestamp")) is some(text) { moment = @times.read(text) }
  if cell(row, "attempt") is some(text) { number = text.to_int() else fail Mistake.bad_attempt }

  Attempt {
    learner: number_of(edit @learners, learner),
    exercise: number_of(edit @exercises, exercise),
    passed,
    when: (moment, number, row.line),
  }
}

pub fn read(text: Str) -> Gradebook {
  var rows = csv.named_reader(text, csv.guess_separator(text))
  rows.rename_columns(name => name.trim().lower_ascii())
  if not ["learner", "exercise", "passed"].all(column => rows.names.has(column)) {
    fail Invalid { line: 1, mistake: :missing_column }
  }

  var parser = Parser {}, all = List<Attempt>()
  while rows.next() {
    all.push(parser.read_row(rows) catch mistake { fail Invalid { line: rows.line, mistake } })
  }

  if all.is_empty() { fail Invalid { line: 1, mistake: :no_attempts } }
  Gradebook {
    exercises: parser.exercises.keys(),
    learner_count: parser.learners.size,
    attempts: attempts.firsts(all),
  }
}
