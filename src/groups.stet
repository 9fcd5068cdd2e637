// Decides which learners and exercises can share a ruler.
//
// Learners and exercises are the nodes of one graph. A pass is an edge from the learner to the
// exercise, and a fail is an edge back. The Rasch model has a finite fit just where each node can
// reach every other (Fischer, 1981), so each strongly connected component is the core of a ruler.
// What's in no core, such as an exercise that everyone passed, is shown beside a core that it's
// linked to.
part proofs/groups

import graph
import ./attempts { Attempt }
import ./gradebook { Gradebook }

pub data Group {
  exercises: List<Size> = [],
  learners: List<Size> = [],
  // The attempts between the members of its core. If there are none, the group has no ruler.
  core: List<Attempt> = [],
}

// Whether each of `count` exercises is in exactly one of the groups, once, and nothing else is.
pub spec fn shares_out_exercises(groups: [Group], count: Int) -> Bool {
  (every exercise in 0..count {
    any group in groups { group.exercises.has(exercise) }
  })
    and (every group in groups {
      group.exercises.all_distinct(exercise => exercise)
        and every exercise in group.exercises { exercise < count }
    })
    and every i, group in groups {
      every j, other in groups {
        i == j or every exercise in group.exercises { not other.exercises.has(exercise) }
      }
    }
}

// Any choice of exercises and learners.
pub data Class { exercises: Set<Int>, learners: Set<Int> }

// Whether its learners tried only its exercises, and nobody else tried those.
pub spec fn is_unlinked(class: Class, book: Gradebook) -> Bool {
  every attempt in book.attempts {
    class.learners.has(attempt.learner) == class.exercises.has(attempt.exercise)
  }
}

// Whether the group is all inside the class, or all outside it.
pub spec fn is_on_one_side(group: Group, class: Class) -> Bool {
  every exercise in group.exercises {
    is_inside = class.exercises.has(exercise)
    (every other in group.exercises { class.exercises.has(other) == is_inside })
      and every learner in group.learners { class.learners.has(learner) == is_inside }
  }
}

// A pass leads on to a fail of that exercise, and a fail to a pass by that learner.
spec fn leads_on(from: Attempt, to: Attempt) -> Bool {
  from.passed != to.passed
    and if from.passed { from.exercise == to.exercise } else { from.learner == to.learner }
}

// Whether each of these attempts leads on to the next, and the last to the first. That's what it
// takes to link exercises both ways.
pub spec fn is_circle(circle: [Attempt], book: Gradebook) -> Bool {
  circle.size > 0
    and leads_on(circle[circle.size - 1], circle[0])
    and (every at in 1..circle.size { leads_on(circle[at - 1], circle[at]) })
    and every attempt in circle { book.attempts.has(attempt) }
}

type Edge = (Size, Size)

// Exercises keep their numbers as nodes, and learners come after them.
fn edge_of(attempt: Attempt, exercise_count: Size) -> Edge {
  learner: Size = exercise_count + attempt.learner
  if attempt.passed { (learner, attempt.exercise) } else { (attempt.exercise, learner) }
}

// Returns the number of each node's core, if it's in one.
fn find_cores(book: Gradebook, edges: [Edge]) -> List<Int?> {
  proved require are_edges_of(edges, book)
  claim result.size == book.exercises.size + book.learner_count
  claim every circle: List<Attempt> {
    if is_circle(circle, book) {
      core = result[circle[0].exercise]
      core is not none and every attempt in circle { is_within(core, result, attempt, book) }
    }
  }

  node_count = book.exercises.size + book.learner_count
  var successors = List.filled(node_count, List<Int>())
  for (from, to) in edges { successors[from].push(to) }
  labels = graph.Graph.of_lists(successors).strongly_connected_components().labels

  var cores = List<Int?>.filled(node_count, none)
  for at, (from, to) in edges {
    // This is what the check below gives the proof.
    invariant every seen in book.attempts[..at] { never_rises(labels, seen, book) }
    invariant every seen in book.attempts[..at] {
      label = labels[seen.exercise]
      if is_within(label, labels, seen, book) { is_within(some(Int(label)), cores, seen, book) }
    }

    // The library documents this order, but has no claim for it.
    if labels[from] < labels[to] { panic("a component comes after those that it leads to") }
    if labels[from] == labels[to] {
      cores[from] = Int(labels[from])
      cores[to] = Int(labels[to])
    }
  }

  prove every circle: List<Attempt> {
    if is_circle(circle, book) {
      every attempt in circle { is_within(labels[circle[0].exercise], labels, attempt, book) }
    }
  } by {
    circle_is_level(circle, book, labels)
  }

  cores
}

// Spreads the cores' numbers outward, a ring of neighbors at a time. Each node joins the core that
// most of its neighbors belong to, and is left as none only if it's linked to no core.
fn find_homes(cores: [Int?], edges: [Edge]) -> List<Int?> {
  claim result.size == cores.size
  claim every node, core in cores { core is none or result[node] == core }

  var homeless_neighbors = List.filled(cores.size, List<Size>())
  for (a, b) in edges {
    if cores[b] is none { homeless_neighbors[a].push(b) }
    if cores[a] is none { homeless_neighbors[b].push(a) }
  }

  var homes = copy cores, ring = List.filled_by(cores.size, node => Size(node))
  while not ring.is_empty() {
    invariant homes.size == cores.size

    var votes = Map<Size, Map<Int, Int>>()
    for node in ring {
      invariant every voted, _ in votes { homes.get(voted) is some(none) }

      home = homes[node] else continue
      for neighbor in homeless_neighbors[node] {
        if homes[neighbor] is none { votes.get_or_insert(neighbor, Map()).increment(home) }
      }
    }

    for node, counts in votes {
      homes[node] = counts.entry_list().max_by(entry => entry.value)?.key
    }

    ring = votes.keys()
  }

  homes
}

// Labels each node with its group. The homes only choose which edges to follow, so whatever they
// are, nodes that nothing links can't get the same label.
fn label_groups(homes: [Int?], book: Gradebook) -> List<Size> {
  claim result.size == homes.size
  claim every class: Class {
    if is_unlinked(class, book) {
      every node, label in result {
        has_node(class, label, book.exercises.size) == has_node(class, node, book.exercises.size)
      }
    }
  }

  // A learner and an exercise that they tried stay together if they have the same home.
  claim every attempt in book.attempts {
    if ends_agree(homes, attempt, book) { ends_agree(result, attempt, book) }
  }

  exercise_count = book.exercises.size
  var sets = graph.UnionFind.new()
  for at, attempt in book.attempts {
    invariant every class: Class {
      if is_unlinked(class, book) {
        every node: Int {
          has_node(class, sets.smallest_in_set(node), exercise_count)
            == has_node(class, node, exercise_count)
        }
      }
    }

    invariant every seen in book.attempts[..at] {
      if ends_agree(homes, seen, book) {
        sets.smallest_in_set(exercise_count + seen.learner) == sets.smallest_in_set(seen.exercise)
      }
    }

    (a, b) = edge_of(attempt, exercise_count)
    if homes[a] == homes[b] { _ = sets.union(a, b) }
  }

  sets.labels(homes.size)
}

// Gathers the nodes that have each label.
fn gather(labels: [Size], exercise_count: Size) -> Map<Size, Group> {
  claim every label in labels { result.has(label) }
  claim every label, group in result {
    has_just(group, label, labels, exercise_count) and group.core.is_empty()
  }

  var groups = Map<Size, Group>()
  for node, label in labels {
    invariant every seen in labels[..node] { groups.has(seen) }
    invariant every key, group in groups {
      has_just(group, key, labels[..node], exercise_count) and group.core.is_empty()
    }

    edit group = groups.get_or_insert(label, Group {})
    if node < exercise_count {
      group.exercises.push(node)
    } else {
      group.learners.push(node - exercise_count)
    }
  }

  groups
}

// Puts each learner and each exercise in exactly one group.
pub fn split(book: Gradebook) -> List<Group> {
  claim shares_out_exercises(result, book.exercises.size)

  // What's unlinked is kept apart.
  claim every class: Class {
    if is_unlinked(class, book) {
      every group in result { is_on_one_side(group, class) }
    }
  }

  // What's linked both ways is kept together, in one core.
  claim every circle: List<Attempt> {
    if is_circle(circle, book) {
      any group in result {
        every attempt in circle { group.core.has(attempt) }
      }
    }
  }

  // A ruler is fitted only to first attempts within its own group.
  claim every group in result {
    every attempt in group.core {
      book.attempts.has(attempt)
        and group.exercises.has(attempt.exercise)
        and group.learners.has(attempt.learner)
    }
  }

  exercise_count = book.exercises.size
  edges = book.attempts.map(attempt => edge_of(attempt, exercise_count))
  cores = find_cores(book, edges)
  labels = label_groups(find_homes(cores, edges), book)

  var groups = gather(labels, exercise_count)
  for at, (a, b) in edges {
    invariant every label in labels { groups.has(label) }
    invariant every label, group in groups { has_just(group, label, labels, exercise_count) }
    invariant every _, group in groups {
      every attempt in group.core {
        book.attempts.has(attempt)
          and group.exercises.has(attempt.exercise)
          and group.learners.has(attempt.learner)
      }
    }

    invariant every seen in book.attempts[..at] {
      if ends_agree(cores, seen, book) and cores[seen.exercise] is not none {
        groups[labels[seen.exercise]].core.has(seen)
      }
    }

    if cores[a] is not none and cores[a] == cores[b] {
      groups[labels[a]].core.push(book.attempts[at])
    }
  }

  prove every circle: List<Attempt> {
    if is_circle(circle, book) {
      groups.get(labels[circle[0].exercise]) is some(group)
        and every attempt in circle { group.core.has(attempt) }
    }
  } by {
    prove every attempt in circle { ends_agree(labels, attempt, book) }

    circle_has_one_label(circle, book, labels)
  }

  groups.values()
}
