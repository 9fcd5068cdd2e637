// The command: reads the files that it's given, and prints or saves the result.
import cli
import csv
import file_details
import io
import system
import unicode
import ./chart
import ./course
import ./findings
import ./fit
import ./gradebook
import ./panels
import ./plan
import ./report
import ./times

// Places exercise difficulty and learner skill on one ruler.
data Options {
  attempts: cli.FileOrDash,  // a CSV file with the columns learner, exercise and passed
  out: cli.File?,            // save the SVG here, and print a report in its place
  course: cli.File?,         // the exercises in order, with a name on each line
  since: times.Time?,        // leave out attempts made before this date or number
  jump: findings.Jump = 1,   // highlight differences of at least this many logits
  plan: cli.File?,           // save a gentler order here, and say what's left to do
  keep: List<Text>,          // an exercise that the plan mustn't move
} where keep.is_empty() or plan is not none, "--keep needs --plan"

Options is cli.Cli {
  attempts as "ATTEMPTS",
  out as "-o --out",
  since as "--since WHEN",
  jump as "--jump LOGITS",
  plan as "--plan PATH",
  keep as "--keep NAME"
}

// A mistake in what the command was given, as a message for the user.
type BadInput { message: Text }

fn read_gradebook(bytes: [u8], since: times.Time?) -> gradebook.Gradebook {
  text = bytes.utf8() else fail BadInput { message: "the attempts aren't UTF-8 text" }
  gradebook.read(text, since) catch e {
    message: Text = match e {
      gradebook.Invalid(invalid) => "line {invalid.line}: {invalid.mistake.message}"
      gradebook.SinceMistake(mistake) => mistake.message
      csv.ParseError(error) => "line {error.line}: {error.kind.message()}"
    }

    fail BadInput { message }
  }
}

fn read_course(file: cli.File, book: gradebook.Gradebook, options: Options) -> course.Course {
  list = io.read_text(file.path())
  check_outputs(options, file.path(), list)
  course.from_list(book.exercises, list) catch e {
    message: Text = match e {
      :repeated(name) => "the course lists {report.quoted(name)} twice"
      :repeated_line(line) => "line {line} of the course repeats an earlier line"
      :left_out(name) => "the course doesn't list {report.quoted(name)}"
    }

    fail BadInput { message }
  }
}

fn is_file_of(path: Path, bytes: [u8]) -> Bool {
  stat = io.stat(path) else return false
  stat.kind is :file and stat.size == bytes.size and io.read(path) == bytes
}

// Whether it's anything but an ordinary file. A shell may pass a removed file in place of a pipe.
fn is_piped(source: Path?) -> Bool {
  path = source else return true
  found = file_details.metadata(path, follow: true) else return true
  found.kind is not :file or found.links == 0
}

fn would_overwrite_input(
  output: cli.File?,
  options: Options,
  source: Path?,
  contents: [u8],
) -> Bool {
  out = output else return false

  // A pipe doesn't say which file it came from, so that's known by its contents.
  if is_piped(source) and is_file_of(out.path(), contents) { return true }
  inputs = [options.attempts.path(), options.course?.path()]
  inputs.any(input => input is some(path) and io.is_same_file(path, out.path()))
}

fn is_same_output(first: Path, second: Path) -> Bool {
  if io.stat(first) is not none or io.stat(second) is not none {
    return io.is_same_file(first, second)
  }

  // A file that isn't there yet is known by its full path, even if a link leads to it.
  a = file_details.resolve_link(first)
  b = file_details.resolve_link(second)
  io.is_within(a, b) and io.is_within(b, a)
}

// Call this with each input, once its contents have been read.
fn check_outputs(options: Options, source: Path?, contents: [u8]) {
  if would_overwrite_input(options.out, options, source, contents) {
    fail BadInput { message: "--out is one of the inputs" }
  }

  if would_overwrite_input(options.plan, options, source, contents) {
    fail BadInput { message: "--plan is one of the inputs" }
  }

  if options.plan is some(list)
      and options.out is some(out)
      and is_same_output(list.path(), out.path()) {
    fail BadInput { message: "--plan is the same file as --out" }
  }
}

// A wrong name isn't quoted, since it could be a learner's id.
fn read_kept(given: [Text], book: gradebook.Gradebook) -> Set<Text> {
  var kept = Set<Text>()
  for at, untrimmed in given {
    name = unicode.trim(untrimmed)
    if not book.exercises.has(name) {
      which: Text = if given.size > 1 { " {at + 1} of {given.size}" } else { "" }
      fail BadInput { message: "--keep{which} names no exercise that's shown" }
    }

    kept.add(name)
  }

  kept
}

fn run(options: Options) {
  // The chart and the report are of the panels that were fitted to what was read, so the claims on
  // those reach them. Drawing and wording are only tested.
  claim before panels.of(fitted, _) {
    last gradebook.read returned read and identical(read, fitted)
  }

  claim before chart.draw(drawn, _, doubts, jump, _) {
    jump == options.jump
      and last panels.of returned made
      and identical(made, drawn)
      and last gradebook.read returned read
      and doubts == read.doubts
  }

  claim before report.text(listed, _, doubts, jump, _) {
    jump == options.jump
      and last panels.of returned made
      and identical(made, listed)
      and last gradebook.read returned read
      and doubts == read.doubts
  }

  claim before gradebook.read(_, since) { since == options.since }

  // Neither input is used until the outputs have been checked against it.
  claim before read_gradebook(bytes, _) { check_outputs(contents: bytes) returned _ }
  claim before course.from_list(_, list) { check_outputs(contents: list.bytes) returned _ }

  // A refusal saves nothing.
  claim before io.save_or_print(_, _) {
    check_outputs returned _
      and check_outputs never failed
      and gradebook.read returned _
      and read_kept returned _
  }

  attempts = io.reader_or_stdin(options.attempts.path()).read_all()
  check_outputs(options, options.attempts.path(), attempts)
  book = read_gradebook(attempts, options.since)
  order = if options.course is some(file) {
    read_course(file, book, options)
  } else {
    course.guess(book)
  }

  kept = read_kept(options.keep, book)
  all = panels.of(book, order)
  var plans = List<plan.Plan>()
  if options.plan is some(file) {
    plans = all.map(panel => plan.of(panel, options.jump, kept))
    io.save_or_print(file.path(), add => add(course.to_list(plan.names(order, plans))))
  }

  picture = chart.draw(all, order, book.doubts, options.jump, plans)
  io.save_or_print(options.out?.path(), add => add(picture))
  if options.out is not none {
    io.write_stdout(report.text(all, order, book.doubts, options.jump, plans))
  }
}

fn main() -> u8 {
  options = cli.read<Options>("ruler") catch e { return cli.report(e) }
  run(options) catch e {
    return match e {
      BadInput(bad) => io.report(1, "ruler: {system.unquoted_line(bad.message)}")
      fit.DidNotSettle(_) => io.report(1, "ruler: the model didn't settle on a fit")
      io.Error(error) => io.report(2, "ruler: {error}")
    }
  }

  0
}
