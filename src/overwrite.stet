// Keeps the command's outputs from replacing its inputs, or each other.
import file_details
import io

// The files that the command line names. `attempts` is none for standard input, and any other is
// none if it wasn't given.
pub data Files { attempts: Path?, course: Path?, out: Path?, plan: Path? }

pub table Clash | message: Str {
  out_is_input  | "--out is one of the inputs"
  plan_is_input | "--plan is one of the inputs"
  plan_is_out   | "--plan is the same file as --out"
}

fn has_contents(path: Path, bytes: [u8]) -> Bool {
  stat = io.stat(path) else return false
  stat.kind is :file and stat.size == bytes.size and io.read(path) == bytes
}

// Whether it's anything but an ordinary file. A shell may pass a removed file in place of a pipe.
fn is_piped(source: Path?) -> Bool {
  path = source else return true
  found = file_details.metadata(path, follow: true) else return true
  found.kind is not :file or found.links == 0
}

// A pipe doesn't say which file it came from, so that's known by its contents.
fn holds_piped_input(output: Path, source: Path?, contents: [u8]) -> Bool {
  is_piped(source) and has_contents(output, contents)
}

fn Files.is_named_input(self, output: Path) -> Bool {
  [@attempts, @course].any(input => input is some(path) and io.is_same_file(path, output))
}

fn is_same_output(first: Path, second: Path) -> Bool {
  if io.stat(first) is not none or io.stat(second) is not none {
    return io.is_same_file(first, second)
  }

  // A file that isn't there yet is known by its full path, even if a link leads to it.
  a = file_details.resolve_link(first)
  b = file_details.resolve_link(second)
  io.is_within(a, b) and io.is_within(b, a)
}

fn Files.refuse_inputs<E>(self, is_input: fn(Path) -> Bool fails E) {
  if @out is some(path) and is_input(path) { fail Clash.out_is_input }
  if @plan is some(path) and is_input(path) { fail Clash.plan_is_input }
}

// Checks all that can be known before the course list is read. Call it once, with the attempts'
// contents.
pub fn Files.check_outputs(self, contents: [u8]) {
  @refuse_inputs(
    output => holds_piped_input(output, @attempts, contents) or @is_named_input(output)
  )
  if @plan is some(plan) and @out is some(out) and is_same_output(plan, out) {
    fail Clash.plan_is_out
  }
}

// Does the one check that has to wait for the course list's contents.
pub fn Files.check_piped_course(self, contents: [u8]) {
  @refuse_inputs(output => holds_piped_input(output, @course, contents))
}
