// Puts the results into words, for the terminal and for the chart.
import printf
import unicode
import ./course { Course }
import ./findings { Confidence, Findings, Jump }
import ./gradebook { Doubts }
import ./panels { Exercise, Logits, Panel }
import ./plan { Plan, Remedy }

// An exercise's name is outside text, which mustn't be able to control a terminal.
pub fn quoted(name: Str) -> Text { "\"{printf.replace_control_chars(name)}\"" }

pub fn signed(value: Logits) -> Text {
  if value > 0 { "+{value}" } else { "{value}" }
}

pub fn learners(count: Int) -> Text { count.with_noun("learner", "learners") }

fn count_learners(all: [Panel]) -> Int { all.sum(panel => panel.learners.count()) }

fn count_exercises(all: [Panel]) -> Int { all.sum(panel => panel.exercises.size) }

fn count_tries(all: [Panel]) -> Int {
  all.sum(panel => panel.exercises.sum(exercise => exercise.tries))
}

fn size_of(all: [Panel]) -> Text {
  "{learners(count_learners(all))}, {count_exercises(all).with_noun("exercise", "exercises")}"
}

pub fn totals(all: [Panel]) -> Text {
  "{size_of(all)}, {count_tries(all).with_noun("first attempt", "first attempts")}"
}

pub fn group_heading(all: [Panel], at: Size) -> Text {
  "Group {at + 1} of {all.size}: {size_of(all[at..at + 1])}"
}

// What a reader has to know before trusting the rest.
pub fn cautions(all: [Panel], order: Course, doubts: Doubts) -> List<Text> {
  var lines = List<Text>()
  if all.size > 1 {
    lines.push(
      "Too little links these {all.size} groups to share a ruler. Don't compare numbers between them."
    )
  }

  if order.is_guessed {
    lines.push("The course's order was guessed from the learners' paths. To set it, use --course.")
  }

  if doubts.earlier_rows > 0 {
    lines.push("Rows left out as earlier than --since: {doubts.earlier_rows.with_commas()}.")
  }

  if doubts.retries_left_out > 0 {
    count = doubts.retries_left_out.with_commas()
    lines.push("Retries left out, since their first attempts aren't in the file: {count}.")
  }

  if doubts.settled_by_order > 0 {
    count = doubts.settled_by_order.with_commas()
    advice = "If the file isn't oldest first, add exact times or attempt numbers."
    lines.push("Results settled by row order alone: {count}. {advice}")
  }

  if count_tries(all) < count_learners(all) * count_exercises(all) {
    lines.push(
      "If first attempts decide who goes on, by a pass mark or by quitting, later exercises look too hard."
    )
  }

  lines
}

pub fn place(exercise: Exercise) -> Text {
  match exercise.place {
    :on_scale(measure) => "{signed(measure.difficulty)} ±{measure.margin}"
    :everyone_passed => "everyone passed"
    :everyone_failed => "everyone failed"
    :unmeasured(:top) => "too hard to place"
    :unmeasured(:bottom) => "too easy to place"
    :unmeasured(:unknown) => "can't be placed"
  }
}

pub fn passes(exercise: Exercise) -> Text {
  "{exercise.passes.with_commas()} of {exercise.tries.with_commas()}"
}

pub table Kind | title: Str {
  cliff        | "Cliff"
  gap          | "Gap"
  steep_step   | "Steep step"
  too_early    | "Too early"
  wall         | "Wall"
}

pub data Remark { kind: Kind, text: Text }

fn remark(kind: Kind, text: Str, confidence: Confidence) -> Remark {
  Remark {
    kind,
    text: if confidence is :sure { "{text}." } else { "{text}. This could be chance." },
  }
}

// A sentence for each finding.
pub fn remarks(panel: Panel, found: Findings) -> List<Remark> {
  var all = List<Remark>()
  for cliff in panel.cliffs {
    text =
      "This ruler is above group {cliff.easier_panel + 1}'s, by an amount that can't be measured"
    evidence = "{learners(cliff.learners)} passed there and failed here, and nobody did the reverse"
    all.push(remark(:cliff, "{text}: {evidence}", findings.when_one_way(cliff.learners)))
  }

  for gap in found.gaps {
    ends = "{quoted(gap.from.name)} and {quoted(gap.to.name)}"
    all.push(
      remark(
        :gap,
        "{gap.rise()} logits between {ends}, with {learners(gap.learners)} in it",
        gap.confidence,
      )
    )
  }

  for step in found.steep_steps {
    text = "{quoted(step.to.name)} is {step.rise()} logits up from {quoted(step.from.name)}"
    all.push(remark(:steep_step, text, step.confidence))
  }

  for exercise in panel.exercises {
    confidence = found.too_early.get(exercise.position) else continue
    all.push(
      remark(:too_early, "{quoted(exercise.name)} is much harder than what follows it", confidence)
    )
  }

  for exercise in panel.exercises {
    wall = found.walls.get(exercise.position) else continue
    share = "{wall.failures.with_commas()} of {wall.tries.with_commas()}"
    text = "{quoted(exercise.name)} was failed by {share} who passed {quoted(wall.footing.name)}"
    all.push(remark(:wall, text, wall.confidence()))
  }

  all
}

// What to say of a panel that has no remarks.
pub fn nothing_found(panel: Panel) -> Str {
  if panel.has_ruler() {
    return "No gaps, no steep steps, and nothing comes too early."
  }

  "There's no ruler here. That takes learners who differ over which exercises they pass."
}

fn remedy_text(remedy: Remedy, exercise: Exercise) -> Text {
  name = quoted(exercise.name)
  match remedy {
    :review_wall => "Review {name}, which would be a wall"
    :review_early => "Review {name}, which would come too early"
    :add_before(targets) => {
      count = targets.size.with_noun("exercise", "exercises")
      "Add {count} just before {name}, at about {targets.map(target => signed(target)).join(", ")}"
    }
  }
}

// A line for each thing that the plan moves, or leaves to do.
pub fn advice(planned: Plan) -> List<Text> {
  var all = List<Text>()
  for at, stop in planned.stops {
    if not planned.moves(stop.exercise) { continue }
    previous = planned.stops[at - 1].exercise
    all.push("Move {quoted(stop.exercise.name)} to just after {quoted(previous.name)}")
  }

  for cliff in planned.cliffs {
    all.push("Bridge the cliff from group {cliff.easier_panel + 1}. Its height can't be measured")
  }

  for stop in planned.stops {
    if stop.remedy is some(remedy) { all.push(remedy_text(remedy, stop.exercise)) }
  }

  if all.is_empty() { all.push("No changes") }
  all.map(sentence => "Plan: {sentence}.")
}

fn exercise_table(panel: Panel) -> Text {
  var rows: List<List<Text>> = [["#", "Exercise", "Difficulty", "Passed"]]
  for exercise in panel.exercises {
    rows.push([
      "{exercise.position}",
      printf.replace_control_chars(exercise.name),
      place(exercise),
      passes(exercise),
    ])
  }

  unicode.format_table(rows, [:right, :left, :right, :right])
}

// `plans` has one for each panel, or is empty if no plan was asked for.
pub fn text(all: [Panel], order: Course, doubts: Doubts, jump: Jump, plans: [Plan] = []) -> Text {
  var out = "{totals(all)}\n"
  for caution in cautions(all, order, doubts) { out += "{caution}\n" }
  for at, panel in all {
    if all.size > 1 { out += "\n{group_heading(all, at)}\n" }
    out += "\n{exercise_table(panel)}\n"
    said = remarks(panel, findings.of(panel, jump))
    for line in said { out += "{line.kind.title}: {line.text}\n" }
    if said.is_empty() { out += "{nothing_found(panel)}\n" }
    if plans.get(at) is some(planned) {
      for line in advice(planned) { out += "{line}\n" }
    }
  }

  out
}
