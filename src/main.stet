// The command: reads the files that it's given, and prints or saves the result.
import cli
import csv
import io
import system
import ./gradebook

// Places exercise difficulty and learner skill on one ruler.
data Options {
  attempts: cli.FileOrDash,  // a CSV file with the columns learner, exercise and passed
}

Options is cli.Cli { attempts as "ATTEMPTS" }

// A mistake in what a file holds, as a message for the user.
type BadInput { message: Text }

fn read_gradebook(file: cli.FileOrDash) -> gradebook.Gradebook {
  bytes = io.reader_or_stdin(file.path()).read_all()
  text = bytes.utf8() else fail BadInput { message: "the attempts aren't UTF-8 text" }
  gradebook.read(text) catch e {
    message: Text = match e {
      gradebook.Invalid(invalid) => "line {invalid.line}: {invalid.mistake.message}"
      csv.ParseError(error) => "line {error.line}: {error.kind.message()}"
    }

    fail BadInput { message }
  }
}

fn run(options: Options) {
  book = read_gradebook(options.attempts)
  Console.print(book.attempts.size.with_noun("first attempt", "first attempts"))
}

fn main() -> u8 {
  options = cli.read<Options>("ruler") catch e { return cli.report(e) }
  run(options) catch e {
    return match e {
      BadInput(bad) => io.report(1, "ruler: {system.unquoted_line(bad.message)}")
      io.Error(error) => io.report(2, "ruler: {error}")
    }
  }

  0
}
