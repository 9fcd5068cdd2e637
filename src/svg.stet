// The shapes that the chart is made of.
import markup
import printf

pub table Color  | code: Str {
  ink            | "#1f2a37"
  muted          | "#5d6877"
  faint          | "#a9b2be"
  grid           | "#e8ebef"
  shelf          | "#f2f4f7"
  paper          | "#ffffff"
  learner        | "#3f8fc0"
  learner_beyond | "#a8cce3"
  wood           | "#f6d98b"
  wood_mark      | "#6b4f12"
  gap            | "#ece4f9"
  gap_ink        | "#6a3fb5"
  early          | "#c62f3e"
  steep          | "#b85c00"
  wall           | "#8f1d6b"
  plan           | "#0b7466"
}

pub data Font { size: Int = 13, color: Color = :ink, is_bold: Bool = false }
pub type Anchor = start | middle | end
pub type Point = (Int, Int)

// The text is centered on y.
pub fn text(x: Int, y: Int, words: Str, font: Font = Font {}, anchor: Anchor = :start) -> Html {
  weight = if font.is_bold { "bold" } else { "normal" }
  baseline = y + font.size * 7 / 20
  shown = printf.replace_control_chars(words)
  "<text x='{x}' y='{baseline}' font-size='{font.size}' font-weight='{weight}' fill='{font.color.code}' text-anchor='{anchor.name}'>{shown}</text>\n"
}

pub fn rect(x: Int, y: Int, width: Int, height: Int, color: Color, radius: Int = 0) -> Html {
  "<rect x='{x}' y='{y}' width='{width}' height='{height}' rx='{radius}' fill='{color.code}'/>\n"
}

pub fn line(from: Point, to: Point, color: Color, width: Int = 1) -> Html {
  "<line x1='{from.0}' y1='{from.1}' x2='{to.0}' y2='{to.1}' stroke='{color.code}' stroke-width='{width}'/>\n"
}

pub fn dot(center: Point, radius: Int, color: Color) -> Html {
  "<circle cx='{center.0}' cy='{center.1}' r='{radius}' fill='{color.code}'/>\n"
}

pub fn ring(center: Point, radius: Int, color: Color) -> Html {
  "<circle cx='{center.0}' cy='{center.1}' r='{radius}' fill='{Color.paper.code}' stroke='{color.code}' stroke-width='2'/>\n"
}

pub fn polygon(corners: [Point], color: Color) -> Html {
  points = corners.map(((x, y)) => "{x},{y}").join(" ")
  "<polygon points='{points}' fill='{color.code}'/>\n"
}

pub fn with_tooltip(tip: Str, shapes: List<Html>) -> Html {
  "<g><title>{printf.replace_control_chars(tip)}</title>\n{shapes}</g>\n"
}

// A strip of the page, drawn as if its top were at 0.
pub data Block { height: Int, shapes: List<Html> = [] }

pub fn stack(blocks: [Block]) -> Block {
  var whole = Block { height: 0 }
  for block in blocks {
    if not block.shapes.is_empty() {
      whole.shapes.push("<g transform='translate(0 {whole.height})'>\n{block.shapes}</g>\n")
    }

    whole.height += block.height
  }

  whole
}

pub fn document(title: Str, width: Int, page: Block) -> Text {
  image: Html = """
    <svg xmlns='http://www.w3.org/2000/svg' width='{width}' height='{page.height}' viewBox='0 0 {width} {page.height}' font-family='Helvetica, Arial, sans-serif'>
    <title>{title}</title>
    {rect(0, 0, width, page.height, :paper)}{page.shapes}</svg>

    """
  image.xml()
}
