// Where things go on the chart. Lengths are in pixels, and y grows downward.
import unicode
import unicode/wrapping
import ./panels { Logits }

pub const row_height = 20
const min_ruler_height = 320
const min_bin_height = 34
const max_bins = 40

// A ruler's range, cut into bins that each hold their lower end. `low` and `bin_size` are in
// hundredths of a logit.
pub data Scale { low: Int, bin_size: Int, bin_count: Size, bin_height: Int }

// A scale that covers the values with a bin to spare at each end, and has room for `rows` labels.
pub fn Scale.covering(values: [Logits], rows: Size) -> Scale {
  (some(least), some(most)) = (values.min(), values.max()) else panic("a ruler has something on it")
  var bin_size = 50
  while most.units - least.units > max_bins * bin_size { bin_size *= 2 }
  first = least.units.floor_div(bin_size) - 1
  bin_count = most.units.floor_div(bin_size) + 2 - first

  // With half as much room again, most labels can stay near their marks.
  height = max(min_ruler_height, (rows + 2) * row_height * 3 / 2)
  Scale {
    low: first * bin_size,
    bin_size,
    bin_count,
    bin_height: max(min_bin_height, height.ceil_div(bin_count)),
  }
}

pub fn Scale.height(self) -> Int { @bin_count * @bin_height }

// How far below the top of the ruler a skill or a difficulty is.
pub fn Scale.y(self, value: Logits) -> Int {
  @height() - (value.units - @low) * @bin_height / @bin_size
}

pub fn Scale.bin_start(self, bin: Int) -> Logits { Logits.units(@low + bin * @bin_size) }

pub fn Scale.histogram(self, values: [Logits]) -> List<Int> {
  claim result.sum() == values.size

  var counts = List.filled(@bin_count, 0)
  for value in values { counts[(value.units - @low).floor_div(@bin_size)] += 1 }
  counts
}

// Moves rows of text apart, keeping their order. `wanted` goes from the top down. Each row ends up
// halfway between where pushing down and pushing up would leave it, which centers a crowd.
pub fn spread(wanted: [Int], top: Int, bottom: Int) -> List<Int> {
  require (wanted.size - 1) * row_height <= bottom - top

  claim result.size == wanted.size
  claim every y in result { top <= y <= bottom }
  claim every at in 1..result.size { result[at] - result[at - 1] >= row_height }

  down = pushed_down(wanted, top, bottom)
  last = wanted.size - 1
  mirrored = pushed_down(wanted.reversed().map(y => -y), -bottom, -top)
  List.filled_by(wanted.size, at => (down[at] - mirrored[last - at]).floor_div(2))
}

fn pushed_down(wanted: [Int], top: Int, bottom: Int) -> List<Int> {
  require (wanted.size - 1) * row_height <= bottom - top

  claim result.size == wanted.size
  claim every y in result { top <= y <= bottom }
  claim every at in 1..result.size { result[at] - result[at - 1] >= row_height }

  var placed = List<Int>(), highest = top
  for at, y in wanted {
    invariant placed.size == at and top <= highest <= bottom - (wanted.size - 1 - at) * row_height
    invariant if at > 0 { highest == placed[at - 1] + row_height }

    lowest = bottom - (wanted.size - 1 - at) * row_height
    placed.push(y.clamp(highest, lowest))
    highest = placed[at] + row_height
  }

  placed
}

// A generous guess, since the font is the viewer's.
pub fn text_width(text: Str, font_size: Int) -> F64 {
  var ems = 0.0
  for letter in text.chars {
    ems += match letter {
      ' ' | '.' | ',' | 'f' | 'i' | 'j' | 'l' | 'r' | 't' | 'I' => 0.35
      'm' | 'w' | 'M' | 'W' | '@' | '%' | '…' | '—' => 1.0
      'A'..='Z' | '&' => 0.76
      '!'..='~' => 0.58
      else => 0.7 * F64(unicode.char_width(letter))
    }
  }

  ems * F64(font_size)
}

// Cuts the text short, with an ellipsis, if it's wider than `room`.
pub fn shortened(text: Str, font_size: Int, room: Int) -> Text {
  if text_width(text, font_size) <= F64(room) { return text }
  var kept = "", width = text_width("…", font_size)
  for letter in unicode.graphemes(text) {
    width += text_width(letter, font_size)
    if width > F64(room) { break }
    kept += letter
  }

  "{kept}…"
}

// Breaks the text into rows that fit in `room`. A word is only broken if it's too wide by itself.
pub fn wrapped(text: Str, font_size: Int, room: Int) -> List<Text> {
  var rows = List<Text>()
  for words in wrapping.at_spaces(text, F64(room), word => text_width(word, font_size)) {
    var row = "", width = 0.0
    for letter in unicode.graphemes(words) {
      letter_width = text_width(letter, font_size)
      if width + letter_width > F64(room) {
        rows.push(replace(edit row, ""))
        width = 0.0
      }

      row += letter
      width += letter_width
    }

    rows.push(row)
  }

  rows
}
