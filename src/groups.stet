// Decides which learners and exercises can share a ruler.
//
// Learners and exercises are the nodes of one graph. A pass is an edge from the learner to the
// exercise, and a fail is an edge back. The Rasch model has a finite fit just where each node can
// reach every other (Fischer, 1981), so each strongly connected component is the core of a ruler.
// What's in no core, such as an exercise that everyone passed, is shown beside a core that it's
// linked to.
import graph
import ./attempts { Attempt }
import ./gradebook { Gradebook }

pub data Group {
  exercises: List<Size> = [],
  learners: List<Size> = [],
  // The attempts between the members of its core. If there are none, the group has no ruler.
  core: List<Attempt> = [],
}

type Edge = (Size, Size)

// Exercises keep their numbers as nodes, and learners come after them.
fn edge_of(attempt: Attempt, exercise_count: Size) -> Edge {
  learner: Size = exercise_count + attempt.learner
  if attempt.passed { (learner, attempt.exercise) } else { (attempt.exercise, learner) }
}

// Returns the number of each node's core, if it's in one.
fn find_cores(node_count: Size, edges: [Edge]) -> List<Int?> {
  var successors = List.filled(node_count, List<Int>())
  for (from, to) in edges { successors[from].push(to) }
  components = graph.Graph.of_lists(successors).strongly_connected_components()
  components.labels.map(label => if components.members(label).size > 1 {
    some(Int(label))
  } else {
    none
  })
}

// Spreads the cores' numbers outward, a ring of neighbors at a time. Each node joins the core that
// most of its neighbors belong to, and is left as none only if it's linked to no core.
fn find_homes(cores: [Int?], edges: [Edge]) -> List<Int?> {
  var homeless_neighbors = List.filled(cores.size, List<Size>())
  for (a, b) in edges {
    if cores[b] is none { homeless_neighbors[a].push(b) }
    if cores[a] is none { homeless_neighbors[b].push(a) }
  }

  var homes = copy cores, ring = List.filled_by(cores.size, node => Size(node))
  while not ring.is_empty() {
    var votes = Map<Size, Map<Int, Int>>()
    for node in ring {
      home = homes[node] else continue
      for neighbor in homeless_neighbors[node] {
        if homes[neighbor] is none { votes.get_or_insert(neighbor, Map()).increment(home) }
      }
    }

    for node, counts in votes {
      homes[node] = counts.entry_list().max_by(entry => entry.value)?.key
    }

    ring = votes.keys()
  }

  homes
}

// Whether no edge links a node in `side` to a node outside it.
spec fn is_cut_off(side: Set<Int>, edges: [Edge]) -> Bool {
  every edge in edges { side.has(edge.0) == side.has(edge.1) }
}

// Labels each node with its group. The homes only choose which edges to follow, so whatever they
// are, nodes that nothing links can't get the same label.
fn label_groups(homes: [Int?], edges: [Edge]) -> List<Size> {
  claim result.size == homes.size
  claim every side: Set<Int> {
    if is_cut_off(side, edges) {
      every a in 0..result.size {
        every b in 0..result.size {
          if side.has(a) and not side.has(b) { result[a] != result[b] }
        }
      }
    }
  }

  var sets = graph.UnionFind.new()
  for (a, b) in edges {
    invariant every side: Set<Int> {
      if is_cut_off(side, edges) {
        every node: Int { side.has(sets.smallest_in_set(node)) == side.has(node) }
      }
    }

    if homes[a] == homes[b] { _ = sets.union(a, b) }
  }

  sets.labels(homes.size)
}

// Puts each learner and each exercise in exactly one group.
pub fn split(book: Gradebook) -> List<Group> {
  exercise_count = book.exercises.size
  edges = book.attempts.map(attempt => edge_of(attempt, exercise_count))
  cores = find_cores(exercise_count + book.learner_count, edges)
  labels = label_groups(find_homes(cores, edges), edges)

  var groups = Map<Size, Group>()
  for node, label in labels {
    edit group = groups.get_or_insert(label, Group {})
    if node < exercise_count {
      group.exercises.push(node)
    } else {
      group.learners.push(node - exercise_count)
    }
  }

  for at, (a, b) in edges {
    if cores[a] is not none and cores[a] == cores[b] {
      groups[labels[a]].core.push(book.attempts[at])
    }
  }

  groups.values()
}
