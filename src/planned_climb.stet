// Draws the climb that a ruler would have under its plan, in no color that a finding has.
import markup
import ./layout { Scale }
import ./page { margin, page_width, small }
import ./panels { Exercise, Logits }
import ./plan { Plan }
import ./report
import ./svg { Block, Font, Point }

const axis_x = 70
const path_left = 92
const path_width = 1146

// A longer climb goes on in another strip, so that every mark can be read.
const marks_per_strip = 56

type Kind = stays(Exercise) | moved(Exercise) | added
data Mark { kind: Kind, level: Logits }

fn marks_of(planned: Plan) -> List<Mark> {
  var marks = List<Mark>()
  for stop in planned.stops {
    exercise = stop.exercise
    measure = exercise.measure() else continue
    if stop.remedy is some(:add_before(targets)) {
      marks += targets.map(level => Mark { kind: :added, level })
    }

    kind: Kind = if planned.moves(exercise) { :moved(exercise) } else { :stays(exercise) }
    marks.push(Mark { kind, level: measure.difficulty })
  }

  marks
}

fn square(center: Point, size: Int) -> Html {
  svg.rect(center.0 - size / 2, center.1 - size / 2, size, size, :plan, radius: 3)
}

fn numbered(exercise: Exercise, point: Point, shape: Html) -> Html {
  digits = "{exercise.position}"
  font = Font { size: min(10, 26 / digits.size), color: :paper, is_bold: true }
  number = svg.text(point.0, point.1, digits, font, :middle)
  svg.with_tooltip(exercise.name, [shape, number])
}

fn Mark.draw(self, point: Point) -> Html {
  match @kind {
    :stays(exercise) => numbered(exercise, point, svg.dot(point, 9, :ink))
    :moved(exercise) => numbered(exercise, point, square(point, 20))
    :added => svg.with_tooltip("A new exercise, at about {report.signed(@level)}", [
      svg.ring(point, 7, :plan),
    ])
  }
}

fn heading() -> Block {
  y = 26
  Block {
    height: 42,
    shapes: [
      svg.text(margin, y, "The planned climb, in the new order →", Font { is_bold: true }),
      svg.text(320, y, "Difficulty is in logits. Exercises keep today's numbers.", small),
      square((700, y), 14),
      svg.text(714, y, "moved", small),
      svg.ring((790, y), 6, :plan),
      svg.text(804, y, "to add", small),
    ],
  }
}

// `room` is how many marks would fill the page's width.
fn strip(marks: [Mark], scale: Scale, room: Int) -> Block {
  var shapes = List<Html>()
  for bin in 1..scale.bin_count {
    level = scale.bin_start(bin)
    y = scale.y(level)
    shapes.push(svg.line((axis_x, y), (page_width - margin, y), :grid))
    shapes.push(svg.text(axis_x - 6, y, report.signed(level), small, :end))
  }

  points = List.filled_by(
    marks.size,
    at => (path_left + at * path_width / (room - 1), scale.y(marks[at].level)),
  )
  for at in 1..points.size { shapes.push(svg.line(points[at - 1], points[at], :faint, 2)) }
  for at, mark in marks { shapes.push(mark.draw(points[at])) }
  Block { height: scale.height(), shapes }
}

// It's empty unless something is moved or added.
pub fn draw(planned: Plan) -> Block {
  marks = marks_of(planned)
  if marks.all(mark => mark.kind is :stays(_)) { return Block { height: 0 } }

  scale = Scale.covering(marks.map(mark => mark.level), 0)
  room = marks.size.ceil_div(marks.size.ceil_div(marks_per_strip))
  var blocks: List<Block> = [heading()]
  for share in marks.chunks(room) {
    if blocks.size > 1 {
      words = svg.text(margin, 12, "The planned climb, continued →", Font { is_bold: true })
      blocks.push(Block { height: 28, shapes: [words] })
    }

    blocks.push(strip(share, scale, room))
  }

  svg.stack(blocks)
}
