// Draws one ruler, with its learners on the left, and its exercises and their order on the right.
import markup
import ./findings { Climb, Confidence, Findings }
import ./layout { Scale, row_height }
import ./page { color_of, margin, page_width, small }
import ./panels { Exercise, Logits, Measure, Panel }
import ./report
import ./svg { Block, Color, Font }

// A ruler's columns, from left to right.
const longest_bar = 190
pub const bars_x = 280
const ruler_left = 284
const ruler_right = 340
pub const labels_x = 384
const names_x = 412
const name_room = 230
const tags_x = 646
const tag_width = 70
const measures_x = 815
const passes_x = 925
const path_left = 965
const path_width = 275

// A bar of the histogram, which grows leftward from the ruler.
pub fn bar(top: Int, height: Int, count: Int, tallest: Int, color: Color) -> List<Html> {
  length = (count * longest_bar).ceil_div(tallest)
  [
    svg.rect(bars_x - length, top, length, height, color, radius: 2),
    svg.text(bars_x - length - 6, top + height / 2, count.with_commas(), small, :end),
  ]
}

fn hedged(words: Str, confidence: Confidence) -> Text {
  if confidence is :sure { words } else { "{words}?" }
}

// What's written beside the name of an exercise that's a finding.
data Tag { kind: report.Kind, words: Text }

fn Tag.color(self) -> Color { color_of(@kind) }

fn tag_of(exercise: Exercise, found: Findings) -> Tag? {
  if found.too_early.get(exercise.position) is some(confidence) {
    return Tag { kind: :too_early, words: hedged("too early", confidence) }
  }

  if found.walls.get(exercise.position) is some(wall) {
    return Tag { kind: :wall, words: hedged("wall", wall.confidence()) }
  }

  step = try found.step_up_to(exercise.position)
  Tag { kind: :steep_step, words: hedged("steep", step.confidence) }
}

pub fn label(exercise: Exercise, found: Findings, y: Int) -> Html {
  tagged = tag_of(exercise, found)
  font = if tagged is some(tag) { Font { color: tag.color(), is_bold: true } } else { Font {} }
  var shapes: List<Html> = [
    svg.text(names_x - 8, y, "{exercise.position}", small, :end),
    svg.text(names_x, y, layout.shortened(exercise.name, font.size, name_room), font),
    svg.text(measures_x, y, report.place(exercise), small, :end),
    svg.text(passes_x, y, report.passes(exercise), small, :end),
  ]
  if tagged is some(tag) {
    tag_font = Font { size: 11, color: :paper, is_bold: true }
    shapes.push(svg.rect(tags_x, y - 9, tag_width, 17, tag.color(), radius: 8))
    shapes.push(svg.text(tags_x + tag_width / 2, y, tag.words, tag_font, :middle))
  }

  svg.with_tooltip(exercise.name, shapes)
}

// An exercise that's on the scale.
data Mark { exercise: Exercise, measure: Measure }

// A line of text beside the ruler.
type Row = mark(Mark) | gap(Climb)

fn Row.level(self) -> Logits {
  match self {
    :mark(mark) => mark.measure.difficulty
    :gap(gap) => gap.low + gap.rise().div(2, :down)
  }
}

pub type Ruler { scale: Scale, bars: List<Int>, marks: List<Mark>, found: Findings }

pub fn Ruler.new(panel: Panel, found: Findings) -> Ruler {
  marks = panel.exercises.filter_map(exercise => exercise.measure()
    .map(measure => Mark { exercise, measure }))
  skills = panel.learners.skills
  scale = Scale.covering(
    skills + marks.map(mark => mark.measure.difficulty),
    marks.size + found.gaps.size,
  )
  Ruler { scale, bars: scale.histogram(skills), marks, found }
}

pub fn Ruler.tallest_bar(self) -> Int { @bars.max() else panic("a scale has bins") }

fn Ruler.stick(self) -> List<Html> {
  var shapes: List<Html> = [
    svg.rect(ruler_left, 0, ruler_right - ruler_left, @scale.height(), :wood, radius: 5),
  ]
  for bin in 1..@scale.bin_count {
    value = @scale.bin_start(bin)
    y = @scale.y(value)
    is_numbered = value.units % (2 * @scale.bin_size) == 0
    length = if is_numbered { 13 } else { 7 }
    shapes.push(svg.line((ruler_left, y), (ruler_left + length, y), :wood_mark))
    shapes.push(svg.line((ruler_right - length, y), (ruler_right, y), :wood_mark))
    if is_numbered {
      number = report.signed(value)
      font = Font { size: 12, color: :wood_mark, is_bold: true }
      shapes.push(
        svg.text((ruler_left + ruler_right) / 2, y, number.trim_suffix(".00"), font, :middle)
      )
    }
  }

  shapes
}

fn Ruler.histogram(self, tallest: Int) -> List<Html> {
  var shapes = List<Html>()
  for bin, count in @bars {
    top = @scale.y(@scale.bin_start(bin + 1))
    if count > 0 {
      shapes += bar(top + 1, @scale.bin_height - 2, count, tallest, :learner)
    }
  }

  shapes
}

// Shades a gap across the page. Among the labels it narrows to the room from `top` to `bottom`, so
// that no name seems to be inside it.
fn Ruler.band(self, gap: Climb, top: Int, bottom: Int) -> Html {
  upper = band_edge(@scale.y(gap.high), top)
  lower = band_edge(@scale.y(gap.low), bottom)
  svg.polygon(upper + lower.reversed(), :gap)
}

fn band_edge(y: Int, among_labels: Int) -> List<svg.Point> {
  [
    (margin, y),
    (ruler_right, y),
    (labels_x - 4, among_labels),
    (passes_x + 4, among_labels),
    (passes_x + 30, y),
    (page_width - margin, y),
  ]
}

// A dot on the stick at `mark_y`, and a line from it to the exercise's label. Of the findings, only
// being too early colors these.
fn Ruler.pointer(self, mark: Mark, mark_y: Int, label_y: Int) -> List<Html> {
  is_early = @found.too_early.has(mark.exercise.position)
  line_color: Color = if is_early { color_of(:too_early) } else { :faint }
  dot_color: Color = if is_early { color_of(:too_early) } else { :ink }
  [
    svg.line((ruler_right, mark_y), (labels_x - 4, label_y), line_color),
    svg.dot((ruler_right, mark_y), 4, dot_color),
  ]
}

// The gaps' bands, the stick and the labels, from back to front.
fn Ruler.labeled_stick(self) -> List<Html> {
  // Gaps come first, since the narrowest is level with the exercise below it.
  var rows = @found.gaps.map(gap => Row.gap(gap)) + @marks.map(mark => Row.mark(mark))
  rows.sort_by(row => -row.level())
  half = row_height / 2
  wanted = rows.map(row => @scale.y(row.level()))
  placed = layout.spread(wanted, half, @scale.height() - half)

  var bands = List<Html>(), labels = List<Html>()
  for at, y in placed {
    match rows[at] {
      :mark(mark) => {
        labels += @pointer(mark, wanted[at], y)
        labels.push(label(mark.exercise, @found, y))
      }
      :gap(gap) => {
        top = @scale.y(gap.high).clamp(placed[at - 1] + half, y - half)
        bottom = @scale.y(gap.low).clamp(y + half, placed[at + 1] - half)
        bands.push(@band(gap, top, bottom))
        caption =
          "{hedged("Gap", gap.confidence)} · {gap.rise()} logits · {report.learners(gap.learners)}"
        labels.push(svg.text(names_x, y, caption, Font { color: color_of(:gap), is_bold: true }))
      }
    }
  }

  bands + @stick() + labels
}

fn Ruler.path_point(self, at: Size) -> svg.Point {
  (path_left + at * path_width / (@marks.size - 1), @scale.y(@marks[at].measure.difficulty))
}

// The exercises in the course's order, on the same scale, so that a steep step looks steep.
fn Ruler.path(self) -> List<Html> {
  has_room_for_numbers = @marks.size <= 20
  var lines = List<Html>(), dots = List<Html>(), numbered = List<Html>()
  for at, mark in @marks {
    point = @path_point(at)
    position = mark.exercise.position
    if at > 0 { lines.push(svg.line(@path_point(at - 1), point, :faint, 2)) }
    if @found.step_up_to(position) is some(step) {
      from = @marks.find_where(other => other.exercise.position == step.from.position)
        else panic("a step starts on the ruler")
      lines.push(svg.line(@path_point(from), point, color_of(:steep_step), 4))
    }

    tag = tag_of(mark.exercise, @found)
    color: Color = tag?.color() else :ink
    if has_room_for_numbers or tag is not none {
      number = svg.text(
        point.0,
        point.1,
        "{position}",
        Font { size: 10, color: :paper, is_bold: true },
        :middle,
      )
      numbered.push(svg.with_tooltip(mark.exercise.name, [svg.dot(point, 9, color), number]))
    } else {
      dots.push(svg.with_tooltip(mark.exercise.name, [svg.dot(point, 3, color)]))
    }
  }

  lines + dots + numbered
}

fn headings() -> Block {
  font = Font { is_bold: true }
  Block {
    height: 26,
    shapes: [
      svg.text(bars_x, 12, "Learners, by skill", font, :end),
      svg.text((ruler_left + ruler_right) / 2, 12, "logits", small, :middle),
      svg.text(labels_x, 12, "Exercises, by difficulty", font),
      svg.text(measures_x, 12, "± 95% margin", small, :end),
      svg.text(passes_x, 12, "passed", small, :end),
      svg.text(path_left - 9, 12, "The climb, in the course's order →", font),
    ],
  }
}

// `tallest` is the number of learners that fills the longest bar.
pub fn Ruler.draw(self, tallest: Int) -> Block {
  shapes = @labeled_stick() + @histogram(tallest) + @path()
  svg.stack([headings(), Block { height: @scale.height() + 10, shapes }])
}
