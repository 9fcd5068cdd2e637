import ./attempts { Attempt }
import ./gradebook { Gradebook }
import ./samples {
  csv_of, grid, random_course_with_walls, random_course_with_extras, random_panel, random_rows,
  random_classes_with_cliffs, random_course_to_plan,
}

// Whether a line has this start and this part, and says that it could be chance just if it could.
fn says(report: Str, start: Str, part: Str, confidence: Confidence) -> Bool {
  report.lines().any(
    line => line.starts_with(start)
      and line.contains(part)
      and line.ends_with("could be chance.") == (confidence is :tentative)
  )
}

test "each finding has a line, and nothing else does" (seed: u32) {
  panel = random_panel(seed)
  found = findings.of(panel, 1)
  report = text([panel], course.from_list([], ""), Doubts {}, 1)
  expect report.count("\nGap: ") == found.gaps.size
  for gap in found.gaps {
    expect says(report, "Gap: ", "\"{gap.from.name}\" and \"{gap.to.name}\"", gap.confidence)
  }

  expect report.count("\nSteep step: ") == found.steep_steps.size
  for step in found.steep_steps {
    expect says(
      report,
      "Steep step: \"{step.to.name}\"",
      "from \"{step.from.name}\"",
      step.confidence,
    )
  }

  expect report.count("\nToo early: ") == found.too_early.size
  for exercise in panel.exercises {
    confidence = found.too_early.get(exercise.position) else continue
    expect says(report, "Too early: ", "\"{exercise.name}\"", confidence)
  }

  expect report.count("\nWall: ") == found.walls.size
  expect report.contains("No gaps") == (found == Findings {})
}

test "a cliff could be chance unless ten learners are behind it" {
  (count, confidence) = each((9, Confidence.tentative), (10, Confidence.sure))
  book = grid("10.. 01.. ..10 ..01 " + ".10. ".repeat(count))
  order = course.guess(book)
  harder = text(panels.of(book, order), order, book.doubts, 1).cut_text("Group 2 of 2").1
    else panic("two groups")
  expect says(harder, "Cliff: This ruler is above group 1's", ": {count} learners", confidence)
}

fn report_of(rows: Str) -> Text {
  book = grid(rows)
  order = course.from_list(book.exercises, book.exercises.join("\n"))
  text(panels.of(book, order), order, book.doubts, 1)
}

test "an exercise isn't too early because another class failed it" {
  expect not report_of("10.. ".repeat(10) + "1.10 1.01").contains("Too early:")
}

test "an exercise isn't too early because learners who failed all that follows failed it too" {
  expect not report_of("000 ".repeat(10) + ".10 .01").contains("Too early:")
}

test "one perfect learner doesn't turn a thousand fails into chance" {
  expect says(report_of("010 001 ".repeat(500) + "111"), "Too early: ", "\"A\"", :sure)
}

const goes_on = "\nIf first attempts decide who goes on"

test "one missing attempt is enough to caution about who goes on, even in another group" {
  expect not report_of("101 011").contains(goes_on)
  expect report_of(each("101 01.", "10.. 01.. ..10 ..01")).contains(goes_on)
}

test "the caution about who goes on is given unless everyone tried everything" (seed: u32) {
  rows = random_rows(seed)
    .map(row => samples.Row { ..row, learner: row.learner % 3, exercise: row.exercise % 4 })
  is_complete = rows.all(
    a => rows.all(b => rows.any(row => row.learner == a.learner and row.exercise == b.exercise))
  )
  book = gradebook.read(csv_of(rows))
  order = course.guess(book)
  expect text(panels.of(book, order), order, book.doubts, 1).contains(goes_on) == not is_complete
}

fn tries_by_passers(shown: Exercise, other: Exercise, book: Gradebook) -> List<Attempt> {
  ready = book.attempts
    .filter(attempt => attempt.exercise == other.book_number and attempt.passed)
    .map(attempt => attempt.learner)
  book.attempts.filter(
    attempt => attempt.exercise == shown.book_number and ready.has(attempt.learner)
  )
}

// A slow model of README.md's rule for walls. It gives this exercise's line, if it's a wall.
fn wall_line(shown: Exercise, panel: Panel, book: Gradebook, jump: Jump) -> Text? {
  early = findings.of(panel, jump).too_early
  if not ["everyone failed", "too hard to place", "can't be placed"].has(place(shown)) {
    return none
  }

  if early.get(shown.position) == :sure { return none }
  so_far = panel.exercises
    .filter(other => other.position < shown.position and not early.has(other.position))
    .filter(other => other.measure() is not none)
  hardest = try so_far.max_by(
    other => (
      tries_by_passers(shown, other, book).size >= 10,
      (other.measure() else panic("it's on the ruler")).difficulty,
      other.position,
    )
  )
  tried = tries_by_passers(shown, hardest, book)
  failed = tried.count(attempt => not attempt.passed)
  if tried.is_empty() or F64(failed) / F64(tried.size) < 0.75 { return none }
  if early.has(shown.position) and failed < 10 { return none }
  doubt = if failed < 10 { " This could be chance." } else { "" }
  "Wall: \"{shown.name}\" was failed by {failed} of {tried.size} who passed \"{hardest.name}\".{doubt}"
}

test "each group's findings end with its walls, and nothing else is called one" (seed: u32) {
  book = each(
    random_course_with_walls(seed),
    random_course_with_extras(seed),
    random_classes_with_cliffs(seed),
  )
  jump: Jump = each(0.3, 1)
  order = course.from_list(book.exercises, book.exercises.sorted().join("\n"))
  all = panels.of(book, order)
  for at, section in text(all, order, book.doubts, jump)
      .split_text("\nGroup ")
      .list()
      .last_items(all.size) {
    walls = all[at].exercises.filter_map(shown => wall_line(shown, all[at], book, jump))
    expect section.count("Wall") == walls.size
    expect section.trim().ends_with(walls.join("\n"))
    expect walls.is_empty() or not section.contains("No gaps")
  }
}

test "a wall could be chance unless ten failed it, and its counts have commas" {
  (count, ending) = each(
    (9, "9 of 9 who passed \"B\". This could be chance."),
    (10, "10 of 10 who passed \"B\"."),
    (1200, "1,200 of 1,200 who passed \"B\"."),
  )
  expect report_of("10. 01. " + "110 ".repeat(count))
    .ends_with("\nWall: \"C\" was failed by {ending}\n")
}

fn planned_report(book: Gradebook, order: Course, jump: Jump, kept: Set<Text> = Set()) -> Text {
  all = panels.of(book, order)
  text(all, order, book.doubts, jump, all.map(panel => plan.of(panel, jump, kept)))
}

test "advice follows the sentence that stands in for findings" {
  book = grid("10. 01. ..1")
  report = planned_report(book, course.guess(book), 1)
  expect report.contains("nothing comes too early.\nPlan: No changes.\n\nGroup 2")
  expect report.ends_with("which exercises they pass.\nPlan: No changes.\n")
}

test "a bonus that three learners tried doesn't hide a wall" {
  book = grid("10.0 01.0 11.0 ".repeat(100) + "1.0. 1.0. 0.1.")
  expect planned_report(book, course.from_list(book.exercises, "A\nB\nC\nD"), 1).ends_with("""
    Wall: "D" was failed by 200 of 200 who passed "B".
    Plan: Review "D", which would be a wall.

    """)
}

test "a wall goes by a harder exercise once ten of its own learners have passed that" {
  (count, expected) = each((9, "29 of 29 who passed \"B\""), (10, "10 of 10 who passed \"C\""))
  rows = "10.0 01.0 .10. .10. .01. ".repeat(20) + "1110 ".repeat(count)
  expect report_of(rows).ends_with("\nWall: \"D\" was failed by {expected}.\n")
}

test "a wall that a mover goes past is reviewed as too early" {
  // Those who failed C passed A and B, and skipped D. So C is a wall until A comes after it.
  book = grid("01.1 01.0 00.1 ".repeat(20) + "10.0 " + "110. ".repeat(10))
  report = planned_report(book, course.from_list(book.exercises, "A\nB\nC\nD"), 1)
  expect report.contains("\nWall: \"C\"")
    and report.contains("Plan: Move \"A\" to just after \"D\".")
  expect report.contains("Plan: Review \"C\", which would come too early.")
}

// A slow model of the rules for advice in NOTES.md. It goes by a new fit to the saved list.
fn advice_by_hand(panel: Panel, refitted: Panel, jump: Jump, kept: Set<Text>) -> List<Text> {
  var lines = List<Text>()
  early = findings.of(panel, jump).too_early
  ruler = refitted.exercises.filter(shown => shown.measure() is not none)
  for at, shown in ruler {
    today = panel.exercises.first_where(other => other.name == shown.name) else panic("it's there")
    if early.get(today.position) == :sure and not kept.has(shown.name) {
      lines.push("Plan: Move \"{shown.name}\" to just after \"{ruler[at - 1].name}\".")
    }
  }

  for cliff in panel.cliffs.filter(cliff => cliff.learners >= 10) {
    group = cliff.easier_panel + 1
    lines.push("Plan: Bridge the cliff from group {group}. Its height can't be measured.")
  }

  found = findings.of(refitted, jump)
  for shown in refitted.exercises {
    name = "\"{shown.name}\""
    own = remarks(refitted, found).filter(said => said.text.starts_with(name))
    if own.all(said => said.text.ends_with("could be chance.")) { continue }
    if own.any(said => said.kind is :wall) {
      lines.push("Plan: Review {name}, which would be a wall.")
    } else if own.any(said => said.kind is :too_early) {
      lines.push("Plan: Review {name}, which would come too early.")
    } else {
      step = found.steep_steps.first_where(step => step.to == shown) else panic("it's steep")
      var count = 1
      while jump * (count + 1) <= step.rise() { count += 1 }
      targets = List.filled_by(
        count,
        at => (step.low * (count - at) + step.high * (at + 1)).div(count + 1, :floor),
      )
      exercises = if count == 1 { "exercise" } else { "exercises" }
      levels = targets.map(target => signed(target)).join(", ")
      lines.push("Plan: Add {count} {exercises} just before {name}, at about {levels}.")
    }
  }

  if lines.is_empty() { ["Plan: No changes."] } else { lines }
}

test "each group ends with the advice that its saved order calls for, and nothing else changes" (
  seed: u32,
) {
  (book, order) = random_course_to_plan(seed)
  jump: Jump = each(0.3, 1)
  kept = Set.of(["Task {seed % 14}"])
  all = panels.of(book, order)
  saved = course.to_list(plan.names(order, all.map(panel => plan.of(panel, jump, kept))))
  refitted = panels.of(book, course.from_list(book.exercises, saved))

  var sections = text(all, order, book.doubts, jump).split_text("\nGroup ").map(part => copy part)
  for at, panel in all {
    same = refitted.first_where(
      other => other.exercises.any(shown => shown.name == panel.exercises[0].name)
    ) else panic("it's fitted")
    sections[sections.size - all.size + at] += advice_by_hand(panel, same, jump, kept).join("\n")
      + "\n"
  }

  expect planned_report(book, order, jump, kept) == sections.join("\nGroup ")
}
