// Draws the page: a heading, and then each group's ruler with what lies beyond it.
import markup
import ./course { Course }
import ./findings { Findings, Jump }
import ./gradebook { Doubts }
import ./layout { row_height }
import ./page { line_of_text, margin, page_width, small }
import ./panels { Beyond, Panel }
import ./plan { Plan }
import ./planned_climb
import ./report
import ./ruler { Ruler }
import ./svg { Block, Font }

const title = "Lessons and Learners Ruler"

// A strip for the learners and exercises that have no measure.
table Shelf | beyond: Beyond | heading: Str                       | learners_heading: Str {
  above     | :top           | "▲ Beyond the top of the scale"    | "Passed all they tried on the ruler"
  below     | :bottom        | "▼ Beyond the bottom of the scale" | "Failed all they tried on the ruler"
  aside     | :unknown       | "Too little to compare with"       | "Tried nothing on a ruler"
}

fn Shelf.learners(self, panel: Panel) -> Int {
  match self {
    :above => panel.learners.passed_all
    :below => panel.learners.failed_all
    :aside => panel.learners.tried_none
  }
}

fn Shelf.draw(self, panel: Panel, found: Findings, tallest: Int) -> Block {
  exercises = panel.exercises.filter(exercise => exercise.beyond() == @beyond)
  learners = @learners(panel)
  if exercises.is_empty() and learners == 0 { return Block { height: 0 } }

  first_row = 38
  height = first_row + max(exercises.size, 1) * row_height
  var shapes: List<Html> = [
    svg.rect(margin, 0, page_width - 2 * margin, height, :shelf, radius: 8),
    svg.text(ruler.labels_x, 16, @heading, Font { ..small, is_bold: true }),
  ]
  if learners > 0 {
    shapes.push(svg.text(ruler.bars_x, 16, @learners_heading, small, :end))
    shapes += ruler.bar(first_row - 9, 18, learners, tallest, :learner_beyond)
  }

  for at, exercise in exercises {
    shapes.push(ruler.label(exercise, found, first_row + at * row_height))
  }

  Block { height: height + 10, shapes }
}

fn draw_remark(remark: report.Remark) -> Block {
  title_font = Font { color: page.color_of(remark.kind), is_bold: true }
  var block = page.paragraph(remark.text, Font {}, margin + 80, margin + 80)
  block.shapes.insert(0, svg.text(margin, page.first_row_y, remark.kind.title, title_font))
  block
}

fn draw_advice(advice: Str) -> Block {
  page.paragraph(advice, Font { color: :plan }, margin, margin + 32)
}

fn draw_panel(panel: Panel, jump: Jump) -> Block {
  found = findings.of(panel, jump)
  var tallest = Shelf.all.map(shelf => shelf.learners(panel)).max() else panic("there are shelves")
  var middle = Block { height: 0 }
  if panel.has_ruler() {
    drawing = Ruler(panel, found)
    tallest = max(tallest, drawing.tallest_bar())
    middle = drawing.draw(tallest)
  }

  var blocks = Shelf.all.map(shelf => shelf.draw(panel, found, tallest))
  blocks.insert(Int(Shelf.below), middle)
  remarks = report.remarks(panel, found)
  for remark in remarks { blocks.push(draw_remark(remark)) }
  if remarks.is_empty() {
    blocks.push(line_of_text(report.nothing_found(panel), Font {}))
  }

  svg.stack(blocks)
}

// `plans` has one for each panel, or is empty if no plan was asked for.
pub fn draw(all: [Panel], order: Course, doubts: Doubts, jump: Jump, plans: [Plan] = []) -> Text {
  var blocks: List<Block> = [
    Block { height: margin },
    line_of_text(title, Font { size: 24, is_bold: true }),
    line_of_text(report.totals(all), Font { size: 14 }),
    line_of_text(
      "A learner who is level with an exercise has an even chance of passing it at the first try. One logit below it, the chance is 27%.",
      small,
    ),
  ]
  for caution in report.cautions(all, order, doubts) { blocks.push(line_of_text(caution, small)) }
  for at, panel in all {
    blocks.push(Block { height: 14 })
    if all.size > 1 {
      blocks.push(Block {
        height: 16,
        shapes: [svg.line((margin, 0), (page_width - margin, 0), :ink, 2)],
      })

      blocks.push(line_of_text(report.group_heading(all, at), Font { size: 17, is_bold: true }))
    }

    blocks.push(draw_panel(panel, jump))
    if plans.get(at) is some(planned) {
      for advice in report.advice(planned) { blocks.push(draw_advice(advice)) }
      blocks.push(planned_climb.draw(planned))
    }
  }

  blocks.push(Block { height: 20 })
  svg.document(title, page_width, svg.stack(blocks))
}
