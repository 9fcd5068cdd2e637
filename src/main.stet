// The command: reads the files that it's given, and prints or saves the result.
import cli
import csv
import io
import system
import unicode
import ./chart
import ./course
import ./findings
import ./fit
import ./gradebook
import ./overwrite { Files }
import ./panels
import ./plan
import ./report
import ./times

// Places exercise difficulty and learner skill on one ruler.
data Options {
  attempts: cli.FileOrDash,  // a CSV file with the columns learner, exercise and passed
  out: cli.File?,            // save the SVG here, and print a report in its place
  course: cli.File?,         // the exercises in order, with a name on each line
  since: times.Time?,        // leave out attempts made before this date or number
  jump: findings.Jump = 1,   // highlight differences of at least this many logits
  plan: cli.File?,           // save a gentler order here, and say what's left to do
  keep: List<Text>,          // an exercise that the plan mustn't move
} where keep.is_empty() or plan is not none, "--keep needs --plan"

Options is cli.Cli {
  attempts as "ATTEMPTS",
  out as "-o --out",
  since as "--since WHEN",
  jump as "--jump LOGITS",
  plan as "--plan PATH",
  keep as "--keep NAME"
}

fn Options.files(self) -> Files {
  Files {
    attempts: @attempts.path(),
    course: @course?.path(),
    out: @out?.path(),
    plan: @plan?.path(),
  }
}

// A mistake in what the command was given, as a message for the user.
type BadInput { message: Text }

fn read_gradebook(bytes: [u8], since: times.Time?) -> gradebook.Gradebook {
  text = bytes.utf8() else fail BadInput { message: "the attempts aren't UTF-8 text" }
  gradebook.read(text, since) catch e {
    message: Text = match e {
      gradebook.Invalid(invalid) => "line {invalid.line}: {invalid.mistake.message}"
      gradebook.SinceMistake(mistake) => mistake.message
      csv.ParseError(error) => "line {error.line}: {error.kind.message()}"
    }

    fail BadInput { message }
  }
}

fn read_course(file: cli.File, book: gradebook.Gradebook, files: Files) -> course.Course {
  list = io.read_text(file.path())
  files.check_piped_course(list)
  course.from_list(book.exercises, list) catch e {
    message: Text = match e {
      :repeated(name) => "the course lists {report.quoted(name)} twice"
      :repeated_line(line) => "line {line} of the course repeats an earlier line"
      :left_out(name) => "the course doesn't list {report.quoted(name)}"
    }

    fail BadInput { message }
  }
}

// A wrong name isn't quoted, since it could be a learner's id.
fn read_kept(given: [Text], book: gradebook.Gradebook) -> Set<Text> {
  var kept = Set<Text>()
  for at, untrimmed in given {
    name = unicode.trim(untrimmed)
    if not book.exercises.has(name) {
      which: Text = if given.size > 1 { " {at + 1} of {given.size}" } else { "" }
      fail BadInput { message: "--keep{which} names no exercise that's shown" }
    }

    kept.add(name)
  }

  kept
}

fn run(options: Options) {
  // The chart and the report are of the panels that were fitted to what was read, so the claims on
  // those reach them. Drawing and wording are only tested.
  claim before panels.of(fitted, _) {
    last gradebook.read returned read and identical(read, fitted)
  }

  claim before chart.draw(drawn, _, doubts, jump, _) {
    jump == options.jump
      and last panels.of returned made
      and identical(made, drawn)
      and last gradebook.read returned read
      and doubts == read.doubts
  }

  claim before report.text(listed, _, doubts, jump, _) {
    jump == options.jump
      and last panels.of returned made
      and identical(made, listed)
      and last gradebook.read returned read
      and doubts == read.doubts
  }

  claim before gradebook.read(_, since) { since == options.since }

  // Neither input is used until the outputs have been checked against it.
  claim before read_gradebook(bytes, _) { Files.check_outputs(contents: bytes) returned _ }
  claim before course.from_list(_, list) {
    Files.check_outputs returned _ and Files.check_piped_course(contents: list.bytes) returned _
  }

  // A refusal saves nothing.
  claim before io.save_or_print(_, _) {
    Files.check_outputs returned _
      and Files.check_outputs never failed
      and Files.check_piped_course never failed
      and gradebook.read returned _
      and read_kept returned _
  }

  files = options.files()
  attempts = io.reader_or_stdin(options.attempts.path()).read_all()
  files.check_outputs(attempts)
  book = read_gradebook(attempts, options.since)
  order = if options.course is some(file) {
    read_course(file, book, files)
  } else {
    course.guess(book)
  }

  kept = read_kept(options.keep, book)
  all = panels.of(book, order)
  var plans = List<plan.Plan>()
  if options.plan is some(file) {
    plans = all.map(panel => plan.of(panel, options.jump, kept))
    io.save_or_print(file.path(), add => add(course.to_list(plan.names(order, plans))))
  }

  picture = chart.draw(all, order, book.doubts, options.jump, plans)
  io.save_or_print(options.out?.path(), add => add(picture))
  if options.out is not none {
    io.write_stdout(report.text(all, order, book.doubts, options.jump, plans))
  }
}

fn main() -> u8 {
  options = cli.read<Options>("ruler") catch e { return cli.report(e) }
  run(options) catch e {
    return match e {
      BadInput(bad) => io.report(1, "ruler: {system.unquoted_line(bad.message)}")
      overwrite.Clash(clash) => io.report(1, "ruler: {system.unquoted_line(clash.message)}")
      fit.DidNotSettle(_) => io.report(1, "ruler: the model didn't settle on a fit")
      io.Error(error) => io.report(2, "ruler: {error}")
    }
  }

  0
}
