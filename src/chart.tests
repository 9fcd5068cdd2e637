import ./gradebook { Gradebook }
import ./panels { Logits }
import ./samples {
  course_of, csv_of, grid, random_course_with_walls, random_panel, random_rows,
  random_classes_with_cliffs, random_course_to_plan,
}

fn chart_of(book: Gradebook) -> Text {
  order = course.guess(book)
  draw(panels.of(book, order), order, book.doubts, 1)
}

// What a reader sees, in the order that it's drawn, with a bar after each piece of text.
fn words_in(picture: Str) -> Text {
  texts = picture.lines().filter_map(line => line.strip_suffix("</text>"))
  words = texts.map(line => "{line.cut_last('>').1 else panic("there's a tag")}|")
  svg.with_plain_quotes("|" + words.join(""))
}

test "what everyone passed or failed is beyond the scale, with no number" {
  words = words_in(chart_of(grid("1100 1010")))
  expect words.contains("|▲ Beyond the top of the scale|4|D|everyone failed|")
  expect words.contains("|▼ Beyond the bottom of the scale|1|A|everyone passed|")
  expect words.contains("|2|B|0.00 ±1.41|")
}

test "an exercise with mixed results and no difficulty says why" {
  (rows, expected) = each(
    ("100 010 111", "too hard to place|1 of 3"),
    ("101 011 000", "too easy to place|2 of 3"),
    ("10. 01. 111 000", "can't be placed|1 of 2"),
  )
  expect words_in(chart_of(grid(rows))).contains("|C|{expected}|")
}

test "learners with no skill are counted at their own end" {
  words = words_in(chart_of(grid("10. 01. 11. 11. 11. 00. 00. ..1")))
  expect words.contains("top of the scale|Passed all they tried on the ruler|3|")
  expect words.contains("bottom of the scale|Failed all they tried on the ruler|2|")
  expect words.contains("|Tried nothing on a ruler|1|")
}

test "each group has a ruler of its own, if it has anything to put on one" {
  words = words_in(chart_of(grid("10... 01... ..10. ..01. ....1")))
  [_, first, second, third] = words.split_text("|Group ").list() else panic("three groups")
  expect first.count("|logits|") == 1 and first.contains("|A|") and not first.contains("|C|")
  expect second.count("|logits|") == 1 and second.contains("|C|") and not second.contains("|A|")
  expect third.count("|logits|") == 0 and third.contains("|E|")
}

test "a gap and an early exercise are highlighted" {
  picture = chart_of(grid("101 101 101 100 001 ".repeat(20) + "010 ".repeat(5)))
  words = words_in(picture)
  expect picture.count("<polygon") == 1 and words.contains("|Gap · ")
  expect words.count("|too early|") == 1 and words.contains("|5 of 105|too early|")
  expect words.contains("|Steep step|")
}

test "with few learners, the highlights have question marks" {
  words = words_in(chart_of(grid("01 01 01 10")))
  expect words.contains("|Gap? · 1.10 logits · 4 learners|") and words.contains("|too early?|")
}

test "a gentle course has no highlights" {
  picture = chart_of(grid("10 10 01"))
  expect not picture.contains("<polygon") and not picture.contains(svg.Color.early.code)
  expect words_in(picture).contains("|No gaps")
}

test "every exercise is named once" (seed: u32) {
  book = gradebook.read(csv_of(random_rows(seed)))
  words = words_in(chart_of(book))
  for name in book.exercises { expect words.count("|{name}|") == 1 }
}

test "a name can't break the markup" {
  picture = chart_of(gradebook.read("learner,exercise,passed\na,<script>&\u{1}x,1\n"))
  expect picture.contains("&lt;script&gt;&amp;\u{fffd}x")
  expect not picture.contains("<script")
}

test "a steep step is a thick line on the climb" {
  steep_line = "stroke='{svg.Color.steep.code}'"
  expect chart_of(grid("10 10 10 01")).count(steep_line) == 1
  expect chart_of(grid("01 01 01 10")).count(steep_line) == 0
}

test "a cliff is reported under the harder ruler" {
  words = words_in(chart_of(grid("1000 0100 1110 1101")))
  expect words.cut_text("|Group 2 of 2").1?.contains("|Cliff|This ruler is above group 1's") == true
}

test "each exercise is drawn under its own group's heading" (seed: u32) {
  book = random_classes_with_cliffs(seed)
  all = panels.of(book, course.guess(book))
  words = words_in(chart_of(book))
  for at, section in words.replace("|Group ", "|\n").lines().last_items(all.size) {
    for number, name in book.exercises {
      expect section.count("|{name}|")
        == all[at].exercises.count(shown => shown.book_number == number)
    }
  }
}

// A line of the SVG, and how far down the page the groups around it move it.
data Shape { source: Text, shift: Int }

fn Shape.attribute(self, name: Str) -> Str? { (try @source.cut_text(" {name}='").1).cut('\'').0 }

fn Shape.y(self, name: Str = "y") -> Int {
  @shift + (@attribute(name)?.to_int() else panic("it's a number"))
}

fn Shape.x(self, name: Str = "x") -> Int { @attribute(name)?.to_int() else panic("it's a number") }

fn Shape.words(self) -> Str? { (try @source.strip_suffix("</text>")).cut_last('>').1 }

fn Shape.has_fill(self, color: svg.Color) -> Bool { @attribute("fill") == color.code }

fn shapes_of(panel: Panel, jump: Jump, plans: [Plan] = []) -> List<Shape> {
  var shapes = List<Shape>(), shifts = List<Int>()
  for line in draw([panel], course.from_list([], ""), Doubts {}, jump, plans).lines() {
    if line.strip_prefix("<g transform='translate(0 ") is some(rest) {
      shifts.push(rest.cut(')').0.to_int() else panic("it's a number"))
    } else if line.starts_with("<g>") {
      shifts.push(0)
    } else if line == "</g>" {
      _ = shifts.pop()
    } else {
      shapes.push(Shape { source: line, shift: shifts.sum() })
    }
  }

  shapes
}

// A label is drawn as its line, its dot, its position, its name, its place and its passes.
fn find_name(shapes: [Shape], name: Str) -> Size {
  shapes.find_where(shape => shape.words() == name) else panic("it's named")
}

fn dot_y(shapes: [Shape], name: Str) -> Int { shapes[find_name(shapes, name) - 2].y("cy") }

test "no name covers another or a gap's caption, and harder ones are higher" (seed: u32) {
  panel = random_panel(seed)
  shapes = shapes_of(panel, each(0.01, 1))
  rows = shapes.filter(
    shape => shape.words() is some(words) and (words.starts_with("Task ") or words.contains(" · "))
  )
  heights = rows.map(shape => shape.y()).sorted()
  for at in 1..heights.size { expect heights[at] - heights[at - 1] >= 20 }

  var levels = List<(Int, Logits)>()
  for exercise in panel.exercises.sorted_by(
    exercise => -shapes[find_name(shapes, exercise.name)].y()
  ) {
    levels.push(match exercise.place {
      :unmeasured(:unknown) => (0, 0)
      :everyone_passed | :unmeasured(:bottom) => (1, 0)
      :on_scale(measure) => (2, measure.difficulty)
      :everyone_failed | :unmeasured(:top) => (3, 0)
    })
  }

  expect levels.is_sorted()
}

test "exercises, learners and the ruler's numbers are on one scale" (seed: u32) {
  panel = random_panel(seed)
  shapes = shapes_of(panel, 1)
  var marks = panel.exercises.filter_map(
    exercise => ((try exercise.measure()).difficulty.units, dot_y(shapes, exercise.name))
  )
  dot_count = marks.size
  for at, shape in shapes {
    if not shape.has_fill(:wood_mark) { continue }
    number = shape.words()?.to_int() else panic("only whole logits are numbered")
    marks.push((100 * number, shapes[at - 1].y("y1")))
  }

  for index, (level, y) in marks {
    // A dot is rounded down to a whole pixel, so +0.01 can be level with the foot of 0's bar.
    highest = if index < dot_count { y - 1 } else { y }
    expect marks.all(((other, other_y)) => other < level or other_y <= y)

    // The bars that are wholly above a mark, or below it, only count learners who are too.
    var above = 0, below = 0, total = 0
    for at, bar in shapes {
      if not bar.has_fill(:learner) { continue }
      count = shapes[at + 1].words()?.to_int() else panic("a bar has a count")
      height = bar.attribute("height")?.to_int() else panic("a bar has a height")
      if bar.y() + height < highest { above += count }
      if bar.y() > y { below += count }
      total += count
    }

    expect above <= panel.learners.skills.count(skill => skill.units >= level)
    expect below <= panel.learners.skills.count(skill => skill.units < level)
    expect total == panel.learners.skills.size
  }
}

test "each finding is highlighted in its place, and nothing else is" (seed: u32) {
  panel = random_panel(seed)
  jump: Jump = each(0.01, 1)
  found = findings.of(panel, jump)
  shapes = shapes_of(panel, jump)

  bands = shapes.filter_map(shape => {
    corners =
      (try shape.attribute("points")).words().filter_map(corner => corner.cut(',').1?.to_int())
    (shape.shift + (try corners.last()), shape.shift + corners[0])
  })

  expect bands.sorted()
    == found.gaps.map(gap => (dot_y(shapes, gap.from.name), dot_y(shapes, gap.to.name))).sorted()
  captions = shapes.filter_map(shape => shape.words()).filter(words => words.contains(" · "))
  expect captions.size == found.gaps.size
  for at, gap in found.gaps.sorted_by(gap => -gap.low) {
    mark = if gap.confidence is :sure { "" } else { "?" }
    expect captions[at].starts_with(
      "Gap{mark} · {gap.high - gap.low} logits · {gap.learners} learner"
    )
  }

  steep = shapes.filter(shape => shape.attribute("stroke") == svg.Color.steep.code)
  expect steep.map(line => (line.y("y1"), line.y("y2")))
    == found.steep_steps.map(step => (dot_y(shapes, step.from.name), dot_y(shapes, step.to.name)))

  tags = shapes.filter(shape => shape.words()?.starts_with("too early") == true)
  expect tags.size == found.too_early.size
  for exercise in panel.exercises {
    name = shapes[find_name(shapes, exercise.name)]
    verdict = found.too_early.get(exercise.position)
    expect name.has_fill(:early) == (verdict is not none)
    expect tags.first_where(tag => (tag.y() - name.y()).abs() <= 1)?.words()
      == verdict.map(confidence => if confidence is :sure { "too early" } else { "too early?" })
  }
}

test "each wall is tagged beside its name, with no difficulty, and nothing else is" (seed: u32) {
  book = random_course_with_walls(seed)
  for panel in panels.of(book, course.guess(book)) + [random_panel(seed)] {
    walls = findings.of(panel, 1).walls
    shapes = shapes_of(panel, 1)
    tags = shapes.filter(shape => shape.words()?.starts_with("wall") == true)
    expect tags.size == walls.size
    expect shapes.count(shape => shape.words() == "Wall") == walls.size
    for exercise in panel.exercises {
      at = find_name(shapes, exercise.name)
      wall = walls.get(exercise.position)
      expect shapes[at].has_fill(:wall) == (wall is not none)
      expect tags.first_where(tag => (tag.y() - shapes[at].y()).abs() <= 1)?.words()
        == wall.map(found => if found.failures >= 10 { "wall" } else { "wall?" })
      expect wall is none or shapes[at + 1].words()?.contains("±") == false
    }
  }
}

test "the top of a steep step is tagged, unless it's too early, and nothing else is" (seed: u32) {
  panel = random_panel(seed)
  jump: Jump = each(0.01, 1)
  found = findings.of(panel, jump)
  steps = found.steep_steps.filter(step => not found.too_early.has(step.to.position))
  shapes = shapes_of(panel, jump)
  tags = shapes.filter(shape => shape.words()?.starts_with("steep") == true)
  expect tags.size == steps.size
  for step in steps {
    name = shapes[find_name(shapes, step.to.name)]
    expect name.has_fill(:steep)
    expect tags.first_where(tag => (tag.y() - name.y()).abs() <= 1)?.words()
      == if step.confidence is :sure { "steep" } else { "steep?" }
  }
}

test "the cautions are in order, each whole on a line of its own, within the page" {
  book = grid("10.. 01.. ..10 ..01")
  order = course.guess(book)
  all = panels.of(book, order)
  doubts = Doubts { earlier_rows: 1204, retries_left_out: 10_000_000, settled_by_order: 5_000_000 }
  cautions: List<Text> = [
    "Too little links these 2 groups to share a ruler. Don't compare numbers between them.",
    "The course's order was guessed from the learners' paths. To set it, use --course.",
    "Rows left out as earlier than --since: 1,204.",
    "Retries left out, since their first attempts aren't in the file: 10,000,000.",
    "Results settled by row order alone: 5,000,000. If the file isn't oldest first, add exact times or attempt numbers.",
    "If first attempts decide who goes on, by a pass mark or by quitting, later exercises look too hard.",
  ]
  expect report.text(all, order, doubts, 1).lines()[1..7].join("|") == cautions.join("|")
  expect words_in(draw(all, order, doubts, 1)).contains("|{cautions.join("|")}|")
  for caution in cautions {
    expect layout.text_width(caution, small.size) <= F64(page_width - 2 * margin)
  }
}

// What a plan adds to a panel's chart. All that's there without a plan has to stay as it is.
fn planned_shapes(panel: Panel, jump: Jump, planned: Plan) -> List<Shape> {
  // The first three lines have the page's height, and the last ends it.
  today = shapes_of(panel, jump)
  shapes = shapes_of(panel, jump, [planned])
  end = today.size - 1
  expect shapes[3..end] == today[3..end]
  copy shapes[end..shapes.size - 1]
}

test "each group's advice is under its own heading, and untried names are nowhere" (seed: u32) {
  (book, order) = random_course_to_plan(seed)
  all = panels.of(book, order)
  plans = all.map(panel => plan.of(panel, 1, Set()))
  picture = draw(all, order, book.doubts, 1, plans)
  expect not picture.contains("Video")
  words = words_in(picture)
  for at, section in words.replace("|Group ", "|\n").lines().last_items(all.size) {
    advice = report.advice(plans[at])
    expect section.contains("|{advice.join("|")}|") and section.count("Plan: ") == advice.size
  }
}

test "advice is whole and within the page, however long its names and lists are" {
  name = each("W", "循环", "long words ").repeat(200).trim()
  var exercises = copy course_of([3, 0, 0, 0]).exercises
  measure = exercises[0].measure()
  exercises[0] = panels.Exercise(0, name, 1, samples.outcomes([true, false]), measure)
  panel = Panel(exercises, panels.Learners { skills: [0] })
  planned = plan.of(panel, 0.01, Set())
  advice = report.advice(planned)
  expect advice.size == 2 and advice[1].starts_with("Plan: Add 300 exercises")

  var shown = "", above = 0
  for row in planned_shapes(panel, 0.01, planned).filter(shape => shape.has_fill(:plan)) {
    words = svg.with_plain_quotes(row.words() else break)
    expect F64(row.x()) + layout.text_width(words, 13) <= F64(page_width - margin)
    expect row.y() >= above + row_height
    above = row.y()
    shown += words
  }

  expect shown.replace(" ", "") == advice.join("").replace(" ", "")
}

test "a finding breaks a name that's too long for a line" {
  name = "NestedLoops_".repeat(19)
  rows = "a,{name},0\na,If,1\nb,{name},0\nb,If,1\nc,{name},0\nc,If,1\nd,{name},1\nd,If,0\n"
  words = words_in(chart_of(gradebook.read("learner,exercise,passed\n{rows}")))
  expect not words.contains(name)
  expect words.replace("|", "").count(name) == 2
}

test "all text is within the page, and each finding is whole, whatever the names are" (seed: u32) {
  stem = ["W", "il", "循环", "long words ", "x"][seed % 5].repeat(1 + seed / 5 % 250)
  drawn = random_panel(seed)
  renamed = drawn.exercises.map(
    shown => panels.Exercise(
      shown.book_number,
      "{stem}{shown.book_number}",
      shown.position,
      shown.outcomes.value,
      shown.measure(),
      shown.beyond() else :unknown,
    ).with_passed_later(shown.passed_later)
  )
  panel = Panel(renamed, drawn.learners)
  var shown = ""
  for shape in shapes_of(panel, 1, [plan.of(panel, 1, Set())]) {
    words = svg.with_plain_quotes(shape.words() else continue)
    width = layout.text_width(words, shape.x("font-size"))
    left = F64(shape.x()) - match shape.attribute("text-anchor") {
      some("end") => width
      some("middle") => width / 2.0
      else => 0.0
    }

    expect 0.0 <= left and left + width <= F64(page_width)
    shown += words.replace(" ", "")
  }

  for remark in report.remarks(panel, findings.of(panel, 1)) {
    expect shown.contains(remark.text.replace(" ", ""))
  }
}

// How the mark at `at` on the planned climb looks, with any number, and where its center is.
fn read_mark(shapes: [Shape], at: Size) -> (Text, svg.Point) {
  shape = shapes[at]
  if shape.has_fill(:paper) and shape.attribute("stroke") == svg.Color.plan.code {
    return ("hollow", (shape.x("cx"), shape.y("cy")))
  }

  number = shapes[at + 1].words() else panic("it's numbered")
  if shape.has_fill(:plan) { return ("square {number}", (shape.x() + 10, shape.y() + 10)) }
  ("dot {number}", (shape.x("cx"), shape.y("cy")))
}

// The look and the level of each mark that the plan calls for.
fn expected_marks(planned: Plan) -> List<(Text, Logits)> {
  var marks = List<(Text, Logits)>()
  for stop in planned.stops {
    if stop.remedy is some(:add_before(targets)) {
      for target in targets { marks.push(("hollow", target)) }
    }

    measure = stop.exercise.measure() else continue
    look = if planned.landings.has(stop.exercise.position) { "square" } else { "dot" }
    marks.push(("{look} {stop.exercise.position}", measure.difficulty))
  }

  marks
}

test "the planned climb has each mark in order and at its level, if anything changes" (seed: u32) {
  panel = random_panel(seed)
  jump: Jump = each(0.2, 1)
  planned = plan.of(panel, jump, Set())
  shapes = planned_shapes(panel, jump, planned)
  for color in [svg.Color.gap, :gap_ink, :early, :steep, :wall] {
    expect shapes.all(shape => not shape.source.contains(color.code))
  }

  has_climb = report.advice(planned)
    .any(line => line.starts_with("Plan: Move") or line.starts_with("Plan: Add"))
  expect shapes.any(shape => shape.source.contains("planned climb")) == has_climb
  expected: List<(Text, Logits)> = if has_climb { expected_marks(planned) } else { [] }

  var count = 0, left = 0, right = 0, axis = List<(Logits, Int)>()
  for at, shape in shapes {
    if shape.source.contains("planned climb") {
      left = margin
      axis.clear()
    }

    if shape.attribute("stroke") == svg.Color.grid.code {
      level = Logits.read(shapes[at + 1].words() else panic("it's labeled")) else panic("a number")
      axis.push((level, shape.y("y1")))
    }

    if axis.is_empty()
        or not (shape.source.starts_with("<circle") or shape.source.starts_with("<rect")) {
      continue
    }

    (look, (x, y)) = read_mark(shapes, at)
    expect look == expected[count].0
    expect left + 20 <= x <= page_width - margin - 10

    // Its height agrees with the labeled lines, to within a pixel.
    ((low, low_y), (high, high_y)) = (axis[0], axis[axis.size - 1])
    rise = (high_y - low_y) * (expected[count].1 - low).units / (high - low).units
    expect (y - low_y - rise).abs() <= 1
    count += 1
    left = x
    right = max(right, x)
  }

  expect count == expected.size
  expect not has_climb or right > page_width - 2 * margin
}
