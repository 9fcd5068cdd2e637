// Draws one ruler, with its learners on the left and its exercises on the right.
import markup
import ./layout { Scale, row_height }
import ./panels { Exercise, Logits, Measure, Panel }
import ./report
import ./svg { Block, Color, Font }

// The page's columns, from left to right.
pub const margin = 28
const longest_bar = 190
pub const bars_x = 280
const ruler_left = 284
const ruler_right = 340
pub const labels_x = 384
const names_x = 412
const name_room = 250
const measures_x = 830
pub const page_width = 1200

pub const small = Font { size: 12, color: :muted }

// A bar of the histogram, which grows leftward from the ruler.
pub fn bar(top: Int, height: Int, count: Int, tallest: Int, color: Color) -> List<Html> {
  length = (count * longest_bar).ceil_div(tallest)
  [
    svg.rect(bars_x - length, top, length, height, color, radius: 2),
    svg.text(bars_x - length - 6, top + height / 2, count.with_commas(), small, :end),
  ]
}

pub fn label(exercise: Exercise, y: Int) -> Html {
  font = Font {}
  shapes: List<Html> = [
    svg.text(names_x - 8, y, "{exercise.position}", small, :end),
    svg.text(names_x, y, layout.shortened(exercise.name, font.size, name_room), font),
    svg.text(measures_x, y, report.place(exercise), small, :end),
  ]
  svg.with_tooltip("{exercise.name}: {report.passes(exercise)} passed", shapes)
}

// An exercise that's on the scale.
data Mark { exercise: Exercise, measure: Measure }

pub type Ruler { scale: Scale, bars: List<Int>, marks: List<Mark> }

pub fn Ruler.new(panel: Panel) -> Ruler {
  marks = panel.exercises.filter_map(exercise => exercise.measure()
    .map(measure => Mark { exercise, measure }))
  skills = panel.learners.skills
  scale = Scale.covering(skills + marks.map(mark => mark.measure.difficulty), marks.size)
  Ruler { scale, bars: scale.histogram(skills), marks }
}

pub fn Ruler.tallest_bar(self) -> Int { @bars.max() else panic("a scale has bins") }

fn Ruler.stick(self) -> List<Html> {
  var shapes: List<Html> = [
    svg.rect(ruler_left, 0, ruler_right - ruler_left, @scale.height(), :wood, radius: 5),
  ]
  for bin in 1..@scale.bin_count {
    value = @scale.bin_start(bin)
    y = @scale.y(value)
    is_numbered = value.units % (2 * @scale.bin_size) == 0
    length = if is_numbered { 13 } else { 7 }
    shapes.push(svg.line((ruler_left, y), (ruler_left + length, y), :wood_mark))
    shapes.push(svg.line((ruler_right - length, y), (ruler_right, y), :wood_mark))
    if is_numbered {
      number = report.signed(value)
      font = Font { size: 12, color: :wood_mark, is_bold: true }
      shapes.push(
        svg.text((ruler_left + ruler_right) / 2, y, number.trim_suffix(".00"), font, :middle)
      )
    }
  }

  shapes
}

fn Ruler.histogram(self, tallest: Int) -> List<Html> {
  var shapes = List<Html>()
  for bin, count in @bars {
    top = @scale.y(@scale.bin_start(bin + 1))
    if count > 0 {
      shapes += bar(top + 1, @scale.bin_height - 2, count, tallest, :learner)
    }
  }

  shapes
}

fn Ruler.labels(self) -> List<Html> {
  marks = @marks.sorted_by(mark => -mark.measure.difficulty)
  wanted = marks.map(mark => @scale.y(mark.measure.difficulty))
  var shapes = List<Html>()
  for at, y in layout.spread(wanted, row_height / 2, @scale.height() - row_height / 2) {
    shapes.push(svg.line((ruler_right, wanted[at]), (labels_x - 4, y), :faint))
    shapes.push(svg.dot((ruler_right, wanted[at]), 4, :ink))
    shapes.push(label(marks[at].exercise, y))
  }

  shapes
}

fn headings() -> Block {
  font = Font { is_bold: true }
  Block {
    height: 26,
    shapes: [
      svg.text(bars_x, 12, "Learners, by skill", font, :end),
      svg.text((ruler_left + ruler_right) / 2, 12, "logits", small, :middle),
      svg.text(labels_x, 12, "Exercises, by difficulty", font),
      svg.text(measures_x, 12, "with 95% margin", small, :end),
    ],
  }
}

// `tallest` is the number of learners that fills the longest bar.
pub fn Ruler.draw(self, tallest: Int) -> Block {
  shapes = @stick() + @histogram(tallest) + @labels()
  svg.stack([headings(), Block { height: @scale.height() + 10, shapes }])
}
