// What every part of the chart shares: the page's size, its styles and its plain text.
import ./svg { Block, Font }

pub const page_width = 1280
pub const margin = 28
pub const small = Font { size: 12, color: :muted }

pub fn line_of_text(words: Str, font: Font) -> Block {
  Block { height: font.size + 8, shapes: [svg.text(margin, font.size / 2, words, font)] }
}
