// Reads a CSV file of attempts. Learners' ids are replaced by numbers, and never leave this module.
// This file chooses what counts, and its parts do the steps before and after that.
part gradebook/header, gradebook/rows, gradebook/renumbering

import csv
import unicode
import ./attempts { Attempt, Stamp }
import ./times { Time }

// What was left out of the file's rows, and what they left unclear about which attempts were first.
pub data Doubts {
  // The rows before `--since`, whatever their numbers.
  earlier_rows: Size = 0,
  // The other rows whose learner has nothing but numbered retries at that exercise.
  retries_left_out: Size = 0,
  // The counted attempts that have a row with the opposite result, and the same time and number.
  settled_by_order: Size = 0,
}

// First attempts, with the exercises' names in the order of their numbers.
pub type Gradebook {
  pub readonly exercises: List<Text>,
  pub readonly learner_count: Size,
  pub readonly attempts: List<Attempt>,
  pub readonly doubts: Doubts,
}
  // Nobody is counted twice at one exercise.
  claim attempts.has_no_retry(@attempts)
  // A row that's numbered as a retry never counts.
  claim every attempt in @attempts { not attempt.is_numbered_retry() }
  // Each attempt is by one of its learners, at one of its exercises.
  claim every attempt in @attempts {
    attempt.learner < @learner_count and attempt.exercise < @exercises.size
  }
  // No two exercises have the same name.
  claim @exercises.all_distinct(name => name)

// Keeps the first attempts among `all`, but for those before `since`. Fails if times and numbers
// disagree about which are first.
pub fn Gradebook.new(
  take exercises: List<Text>,
  learner_count: Size,
  all: [Attempt],
  since: Int? = none,
) -> Gradebook {
  proved require exercises.all_distinct(name => name)
  proved require every attempt in all {
    attempt.learner < learner_count and attempt.exercise < exercises.size
  }

  claim if succeeds {
    result.exercises == old exercises and result.learner_count == learner_count
  }

  // This is where attempts before `since` are left out. `parse` and `read` pass that claim on.
  claim if succeeds {
    every kept in result.attempts {
      all.has(kept)
        and not kept.is_before(since)
        and every other in all { not attempts.is_numbered_after(kept, other) }
    }
  }

  claim if succeeds {
    every attempt in all {
      attempts.is_covered(attempt, result.attempts)
        or attempts.lacks_first(attempt, all)
        or attempts.was_tried_before(attempt, all, since)
    }
  }

  // What counts is its learner's earliest at that exercise. This keeps the same proof in `parse`
  // short.
  claim if succeeds {
    every kept in result.attempts {
      every other in all {
        not attempts.is_same_pair(kept, other) or kept.stamp <= other.stamp
      }
    }
  }

  claim if succeeds {
    result.doubts.earlier_rows == all.count(attempt => attempt.is_before(since))
      and result.doubts.retries_left_out
        == all.count(attempt => not attempt.is_before(since) and attempts.lacks_first(attempt, all))
      and result.doubts.settled_by_order
        == result.attempts.count(kept => attempts.is_disputed(kept, all))
  }

  // Only a row that's strictly before `since` can make it leave anything out.
  claim if succeeds and every attempt in all {
    if since is some(start) { attempt.stamp.time >= start }
  } {
    result.doubts.earlier_rows == 0 and every attempt in all {
      attempts.is_covered(attempt, result.attempts) or attempts.lacks_first(attempt, all)
    }
  }

  // The rows before `since` take part in this, or their retries would pass for first attempts.
  var firsts = attempts.firsts(all)
  if attempts.find_numbered_retry(firsts.attempts, all) is some(retry) {
    fail Invalid { line: retry.stamp.line, mistake: :early_retry }
  }

  earlier_rows = all.count(attempt => attempt.is_before(since))
  retries_left_out = attempts.count_lacking_first(firsts.attempts, all, since)
  firsts.attempts.retain(
    attempt => not attempt.is_numbered_retry() and not attempt.is_before(since)
  )
  settled_by_order = firsts.attempts.count(attempt => firsts.disputed.has(attempt.pair()))
  doubts = Doubts { earlier_rows, retries_left_out, settled_by_order }
  Gradebook { exercises, learner_count, attempts: firsts.attempts, doubts }
}

// No message quotes a cell, since in a damaged row any cell could be a learner's id.
pub table Mistake | message: Str {
  missing_column  | "the header needs the columns learner, exercise and passed"
  two_times       | "of time and timestamp, keep just the column that says when it was tried"
  no_attempts     | "there are no attempts below the header"
  only_retries    | "there are no first attempts, since every row is numbered 2 or more"
  second_header   | "this is a second header, and a file can only have one"
  blank_learner   | "the learner is blank"
  blank_exercise  | "the exercise is blank"
  broken_name     | "a name runs over several lines, so check its quotes"
  bad_result      | "passed should be 1 or 0, true or false, yes or no, or pass or fail"
  bad_time        | "the time should be like 2027-01-07 09:30:00, or a whole number"
  mixed_times     | "some times are dates and some are numbers, so they can't be compared"
  bad_attempt     | "the attempt should be a whole number"
  early_retry     | "this is a first attempt by its time, but a retry by its number"
}

pub data Invalid { line: Int, mistake: Mistake }

pub table SinceMistake | message: Str {
  no_times             | "--since needs a column named time or timestamp"
  needs_number         | "--since is a date, but the file's times are numbers"
  needs_date           | "--since is a number, but the file's times are dates"
  nothing_left         | "there are no first attempts at or after --since"
}

// Its learners and exercises are those of every row, even if none of their rows counts.
fn parse(text: Str, since: Time?) -> Gradebook {
  // What counts was read from a row, and no row has an earlier attempt by that learner at that
  // exercise. Splitting the text into rows, and reading their cells, are only tested.
  claim if succeeds {
    every kept in result.attempts {
      any Parser.read_row returned attempt { attempt == kept }
    }
  }

  claim if succeeds {
    every Parser.read_row returned attempt {
      attempts.is_covered(attempt, result.attempts)
        or every Parser.read_row returned other {
          not attempts.is_same_pair(attempt, other) or other.is_numbered_retry()
        }
        or any Parser.read_row returned other {
          attempts.is_same_pair(attempt, other) and other.is_before(since?.value)
        }
    }
  }

  // Leaving out an earlier row never lets its retry count.
  claim if succeeds {
    every kept in result.attempts {
      every Parser.read_row returned other {
        not attempts.is_same_pair(kept, other) or kept.stamp <= other.stamp
      }
    }
  }

  claim if succeeds { result.attempts.size > 0 }

  // This repeats what Gradebook.new claims. Without it, the same claim on `read` has to be proved
  // through this whole function, which takes most of a minute.
  claim if succeeds {
    every kept in result.attempts { not kept.is_before(since?.value) }
  }

  // Whatever the times say, a row that's numbered as a retry of another row never counts.
  claim if succeeds {
    every kept in result.attempts {
      every Parser.read_row returned attempt { not attempts.is_numbered_after(kept, attempt) }
    }
  }

  // A bad row is never skipped.
  claim if succeeds { Parser.read_row never failed }

  var rows = read_header(text), parser = Parser {}, all = List<Attempt>()
  while rows.next() {
    invariant every kept in all {
      any Parser.read_row returned attempt { attempt == kept }
    }

    invariant every Parser.read_row returned attempt { all.has(attempt) }

    all.push(parser.read_row(rows) catch mistake { fail Invalid { line: rows.line, mistake } })
  }

  if all.is_empty() { fail Invalid { line: 1, mistake: :no_attempts } }
  if since is some(start) { parser.time_column.check_comparable(start) }
  book = Gradebook(parser.exercises.numbers.keys(), parser.learners.numbers.size, all, since?.value)
  if book.attempts.is_empty() {
    if since is not none { fail SinceMistake.nothing_left }
    fail Invalid { line: 1, mistake: :only_retries }
  }

  book
}

pub fn read(text: Str, since: Time? = none) -> Gradebook {
  claim if succeeds {
    last parse returned parsed and result.is_renumbering_of(parsed)
  }

  // No attempt made before `since` counts. Callers rely on this one, which holds after renumbering
  // too. It doesn't use `is_before`, so that it checks that as well.
  claim if succeeds and since is some(start) {
    every kept in result.attempts { kept.stamp.time >= start.value }
  }

  parse(text, since).renumbered()
}
