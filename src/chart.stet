// Draws the page: a heading, and then each group's ruler with what lies beyond it.
import markup
import ./course { Course }
import ./layout { row_height }
import ./panels { Exercise, Panel, Place }
import ./report
import ./ruler { Ruler, margin, page_width, small }
import ./svg { Block, Font }

const title = "Lessons and Learners Ruler"

fn line_of_text(words: Str, font: Font) -> Block {
  Block { height: font.size + 8, shapes: [svg.text(margin, font.size / 2, words, font)] }
}

// Holds the learners and exercises that have no measure. It isn't drawn if it's empty.
fn shelf(
  heading: Str,
  exercises: [Exercise],
  learners: Int,
  what_they_did: Str,
  tallest: Int,
) -> Block {
  if exercises.is_empty() and learners == 0 { return Block { height: 0 } }
  first_row = 38
  height = first_row + max(exercises.size, 1) * row_height
  var shapes: List<Html> = [
    svg.rect(margin, 0, page_width - 2 * margin, height, :shelf, radius: 8),
    svg.text(ruler.labels_x, 16, heading, Font { ..small, is_bold: true }),
  ]
  if learners > 0 {
    shapes.push(svg.text(ruler.bars_x, 16, what_they_did, small, :end))
    shapes += ruler.bar(first_row - 9, 18, learners, tallest, :learner_beyond)
  }

  for at, exercise in exercises {
    shapes.push(ruler.label(exercise, first_row + at * row_height))
  }

  Block { height: height + 10, shapes }
}

fn placed(panel: Panel, place: Place) -> List<Exercise> {
  panel.exercises.filter(exercise => exercise.place == place)
}

fn draw_panel(panel: Panel) -> Block {
  learners = panel.learners
  var tallest = max(learners.passed_all, max(learners.failed_all, learners.tried_none))
  var middle = Block { height: 0 }
  if panel.has_ruler() {
    drawing = Ruler(panel)
    tallest = max(tallest, drawing.tallest_bar())
    middle = drawing.draw(tallest)
  }

  svg.stack([
    shelf(
      "▲ Beyond the top of the scale",
      placed(panel, :everyone_failed),
      learners.passed_all,
      "Passed all that they tried on the ruler",
      tallest,
    ),
    middle,
    shelf(
      "▼ Beyond the bottom of the scale",
      placed(panel, :everyone_passed),
      learners.failed_all,
      "Failed all that they tried on the ruler",
      tallest,
    ),
    shelf(
      "Too little to compare with",
      placed(panel, :not_comparable),
      learners.tried_none,
      "Tried nothing that's on a ruler",
      tallest,
    ),
  ])
}

pub fn draw(all: [Panel], order: Course) -> Text {
  var blocks: List<Block> = [
    Block { height: margin },
    line_of_text(title, Font { size: 24, is_bold: true }),
    line_of_text(report.totals(all), Font { size: 14 }),
    line_of_text(
      "A learner who is level with an exercise has an even chance of passing it at the first try. One logit below it, the chance is 27%.",
      small,
    ),
  ]
  for caution in report.cautions(all, order) { blocks.push(line_of_text(caution, small)) }
  for at, panel in all {
    blocks.push(Block { height: 14 })
    if all.size > 1 {
      blocks.push(Block {
        height: 16,
        shapes: [svg.line((margin, 0), (page_width - margin, 0), :ink, 2)],
      })

      blocks.push(line_of_text(report.group_heading(all, at), Font { size: 17, is_bold: true }))
    }

    blocks.push(draw_panel(panel))
  }

  blocks.push(Block { height: 20 })
  svg.document(title, page_width, svg.stack(blocks))
}
