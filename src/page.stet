// What every part of the chart shares: the page's size, its styles and its plain text.
import markup
import ./layout { row_height }
import ./report
import ./svg { Block, Font }

pub const page_width = 1280
pub const margin = 28
pub const small = Font { size: 12, color: :muted }

// A kind of finding has the same color wherever it's marked or named.
pub table color_of(kind: report.Kind) -> svg.Color {
  :cliff or :gap => :gap_ink
  :steep_step    => :steep
  :too_early     => :early
  :wall          => :wall
}

pub fn line_of_text(words: Str, font: Font) -> Block {
  Block { height: font.size + 8, shapes: [svg.text(margin, font.size / 2, words, font)] }
}

// How far below a paragraph's top its first row is centered.
pub const first_row_y = 14

// Wraps the words at the right margin. The first row starts at `first_x`, and the rest at `rest_x`,
// which mustn't be to the left of it.
pub fn paragraph(words: Str, font: Font, first_x: Int, rest_x: Int) -> Block {
  rows = layout.wrapped(words, font.size, page_width - margin - rest_x)
  var shapes = List<Html>()
  for at, row in rows {
    x = if at == 0 { first_x } else { rest_x }
    shapes.push(svg.text(x, first_row_y + at * row_height, row, font))
  }

  Block { height: rows.size * row_height + 2, shapes }
}
