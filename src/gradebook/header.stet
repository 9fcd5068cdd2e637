// Recognizes headers, and finds the file's separator by its first.
part of gradebook

const needed_columns: List<Text> = ["learner", "exercise", "passed"]

// Whether the row names every column that's needed. With `allows_marks`, a name may follow a
// byte-order mark, as it does where one export was joined to another.
fn is_header(row: [Text], allows_marks: Bool) -> Bool {
  needed_columns.all(column => row.any(written => {
    name = if allows_marks { written.trim_prefix("\u{feff}") } else { written[..] }
    unicode.trim(name).equals_no_case_ascii(column)
  }))
}

fn starts_with_header(text: Str, separator: csv.Separator) -> Bool {
  var rows = csv.reader(text, separator)
  (rows.next() catch csv.ParseError(_) { false }) and is_header(rows.row, allows_marks: true)
}

// A guess goes by the later rows too, and those may be another export's.
fn find_separator(text: Str) -> csv.Separator {
  guess = csv.guess_separator(text)
  [guess, ',', ';', '\t', '|'].first_where(separator => starts_with_header(text, separator))
    else guess
}

// Returns a reader for the rows below the header, whose columns are named in lower case.
fn read_header(text: Str) -> csv.Reader {
  var rows = csv.named_reader(text, find_separator(text))
  rows.rename_columns(name => unicode.trim(name).lower_ascii())

  // The reader has dropped the file's own mark. A column that still had one couldn't be looked up.
  if not is_header(rows.names, allows_marks: false) {
    fail Invalid { line: 1, mistake: :missing_column }
  }

  if rows.names.has("time") and rows.names.has("timestamp") {
    fail Invalid { line: 1, mistake: :two_times }
  }

  rows
}
