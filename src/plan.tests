import random
import ./samples { course_of, random_panel, random_course_to_plan }

fn new_order(difficulties: [Logits], keep: [Text] = [], margin: Logits = 0.2) -> Text {
  panel = course_of(difficulties, margin)
  order = course.from_list([], panel.exercises.map(exercise => exercise.name).join("\n"))
  names(order, [of(panel, 1, Set.of(keep))]).join("")
}

test "a mover goes before the first that's at least as hard, or else last" {
  expect new_order([2, 0, 0, 0, 2, 2]) == "BCDAEF"
  expect new_order([2, 0, 0, 0, 1.99, 2]) == "BCDEAF"
  expect new_order([2, 0, 0, 0, 1.99]) == "BCDEA"
}

test "movers that land together go easiest first, and ties keep their order" {
  expect new_order([3, 2, 3, 2, 0, 0, 0, 0, 0]) == "EFGHIBDAC"
}

test "what's kept, or could be chance, stays and doesn't end a search" {
  expect new_order([2, 0, 0, 3, 0, 0, 0], keep: ["D"]) == "BCDEFGA"
  expect new_order([2, -2, -2, -2, 2, 1, 1, 1], margin: 0.5) == "BCDEFGHA"
}

// A slow model of the rule for moves in NOTES.md, which moves one name at a time in the list.
fn move_by_hand(edit list: List<Text>, panel: Panel, jump: Jump, kept: Set<Text>) {
  early = findings.of(panel, jump).too_early
  ruler = panel.exercises.filter(exercise => exercise.measure() is not none)
  levels = ruler.filter_map(exercise => exercise.measure()?.difficulty)
  (places, staying) = (
    List.filled_by(ruler.size, at => at),
    ruler.map(exercise => early.get(exercise.position) != :sure or kept.has(exercise.name)),
  )

  // Each goes straight after the one that stays, so the last of those that land together goes
  // first.
  for mover in places.filter(at => not staying[at]).sorted_by(at => levels[at]).reversed() {
    found = places.first_where(
      at => at > mover and levels[at] >= levels[mover] and not early.has(ruler[at].position)
    )
    anchor = places.last_where(at => staying[at] and (found is none or at < (found else 0)))
      else panic("something stays")
    list.retain(name => name != ruler[mover].name)
    list.insert((list.find(ruler[anchor].name) else panic("it's listed")) + 1, ruler[mover].name)
  }
}

fn some_of(all: [Text], seed: u32) -> Set<Text> {
  var rng = random.new(seed), chosen = Set<Text>()
  for name in all {
    if rng.chance(0.15) { chosen.add(name) }
  }

  chosen
}

fn check_order(all: [Panel], order: Course, jump: Jump, kept: Set<Text>) {
  planned = names(order, all.map(panel => of(panel, jump, kept)))
  var expected = copy order.names
  for panel in all { move_by_hand(edit expected, panel, jump, kept) }
  expect planned == expected

  // Nothing is lost, and nothing gets ahead of an exercise that isn't surely too early.
  expect planned.sorted() == order.names.sorted()
  surely_early = all.flat_map(panel => {
    early = findings.of(panel, jump).too_early
    panel.exercises.filter(shown => early.get(shown.position) == :sure).map(shown => shown.name)
  })

  for at, name in order.names {
    if surely_early.has(name) and not kept.has(name) { continue }
    ahead = planned[..planned.find(name) else panic("it's listed")]
    expect ahead.all(other => order.names[..at].has(other))
  }
}

test "a crowded ruler gets the order that moving by hand gives" (seed: u32) {
  list = List.filled_by(31, at => "Task {at}\nVideo {at}\n").join("")
  order = course.from_list([], list)
  check_order([random_panel(seed)], order, each(0.01, 1), some_of(order.names, seed))
}

test "a course of several groups gets the order that moving by hand gives" (seed: u32) {
  (book, order) = random_course_to_plan(seed)
  check_order(panels.of(book, order), order, each(0.3, 1), some_of(order.names, seed))
}

expect targets(-1.28, 1.38, 1) == [-0.4, 0.49]
expect targets(-2, -1, 1) == [-1.5]
expect targets(-2, -0.01, 1) == [-1.01]
expect targets(0, 0.02, 0.01) == [0, 0.01]

fn remedies(difficulties: [Logits], margin: Logits) -> List<Remedy?> {
  of(course_of(difficulties, margin), 1, Set()).stops.map(stop => stop.remedy)
}

test "an exercise that could be early by chance is reviewed if its step is sure" {
  expect remedies([-1, 1, 0], margin: 0.5) == [none, :review_early, none]
  expect remedies([0, 1, 0], margin: 0.5) == [none, none, none]
}
