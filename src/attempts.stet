// Attempts at exercises, and the rule for which of them count.

// What a row says of how early its attempt was. Stamps compare by time, then by the attempt's
// number, and then by the line. The time or the number is 0 if the file has no such column.
pub data Stamp { time: Int = 0, number: Int = 0, line: Int = 0 }

pub Stamp is Ordered

// Learners and exercises are each numbered from 0.
pub data Attempt { learner: Size, exercise: Size, passed: Bool, stamp: Stamp = Stamp {} }

// Both 0 and 1 can number a first attempt.
pub fn Attempt.is_numbered_retry(self) -> Bool { @stamp.number >= 2 }

pub fn Attempt.is_before(self, since: Int?) -> Bool { since is some(start) and @stamp.time < start }

// A learner and an exercise.
pub type Pair = (Size, Size)

pub fn Attempt.pair(self) -> Pair { (@learner, @exercise) }

pub spec fn is_same_pair(a: Attempt, b: Attempt) -> Bool {
  a.learner == b.learner and a.exercise == b.exercise
}

pub spec fn is_numbered_after(retry: Attempt, other: Attempt) -> Bool {
  is_same_pair(retry, other) and retry.stamp.number > other.stamp.number
}

// Whether no learner has two attempts at one exercise.
pub spec fn has_no_retry(attempts: [Attempt]) -> Bool {
  every i in 0..attempts.size {
    every j in 0..i { not is_same_pair(attempts[i], attempts[j]) }
  }
}

// Whether `counted` has an attempt by the same learner at the same exercise, and no later.
pub spec fn is_covered(attempt: Attempt, counted: [Attempt]) -> Bool {
  any kept in counted { is_same_pair(kept, attempt) and kept.stamp <= attempt.stamp }
}

// Whether only the order of their rows tells these attempts apart in time.
fn are_tied(a: Attempt, b: Attempt) -> Bool {
  a.stamp.time == b.stamp.time and a.stamp.number == b.stamp.number
}

// Whether the learner has the opposite result at that exercise, with the same time and number.
pub spec fn is_disputed(attempt: Attempt, all: [Attempt]) -> Bool {
  any other in all {
    is_same_pair(attempt, other)
      and other.passed != attempt.passed
      and other.stamp.time == attempt.stamp.time
      and other.stamp.number == attempt.stamp.number
  }
}

// `disputed` has those whose result was settled by the order of the rows alone.
pub data Firsts { attempts: List<Attempt>, disputed: Set<Pair> }

// Returns each learner's first attempt at each exercise, in the order of their own lines.
pub fn firsts(attempts: [Attempt]) -> Firsts {
  // Nothing is made up.
  claim every kept in result.attempts { attempts.has(kept) }

  // Whatever was tried is counted, and never by a later attempt.
  claim every attempt in attempts { is_covered(attempt, result.attempts) }

  // Nobody is counted twice at one exercise.
  claim has_no_retry(result.attempts)

  // Later steps settle ties by this order, so where a retry is listed mustn't affect it.
  claim every at in 1..result.attempts.size {
    result.attempts[at - 1].stamp.line <= result.attempts[at].stamp.line
  }

  claim every kept in result.attempts {
    result.disputed.has(kept.pair()) == is_disputed(kept, attempts)
  }

  var earliest = Map<Pair, Attempt>(), disputed = Set<Pair>()
  for at, attempt in attempts {
    invariant every pair, kept in earliest {
      pair == (kept.learner, kept.exercise) and attempts[..at].has(kept)
    }

    invariant every seen in attempts[..at] {
      earliest.get((seen.learner, seen.exercise)) is some(kept) and kept.stamp <= seen.stamp
    }

    invariant every pair in disputed { earliest.has(pair) }
    invariant every pair, kept in earliest {
      disputed.has(pair) == is_disputed(kept, attempts[..at])
    }

    pair = attempt.pair()
    if earliest.get(pair) is some(kept) {
      if are_tied(kept, attempt) {
        if kept.passed != attempt.passed { disputed.add(pair) }
      } else if attempt.stamp < kept.stamp {
        _ = disputed.swap_remove(pair)
      }

      if kept.stamp <= attempt.stamp { continue }
    }

    earliest[pair] = attempt
  }

  var in_order = earliest.values()
  in_order.sort_by(kept => kept.stamp.line)
  Firsts { attempts: in_order, disputed }
}

// Finds one of `counted` that has a higher number than another attempt by that learner at that
// exercise.
pub fn find_numbered_retry(counted: [Attempt], all: [Attempt]) -> Attempt? {
  proved require has_no_retry(counted)
  claim match result {
    some(retry) => counted.has(retry) and any other in all { is_numbered_after(retry, other) }
    none => every kept in counted {
      every other in all { not is_numbered_after(kept, other) }
    }
  }

  // Nearly all have the lowest number, so leaving those out keeps the map small.
  lowest = (try all.min_by(attempt => attempt.stamp.number)).stamp.number
  var suspects = Map<Pair, Attempt>()
  for at, kept in counted {
    invariant every pair, suspect in suspects {
      pair == (suspect.learner, suspect.exercise) and counted.has(suspect)
    }

    invariant every seen in counted[..at] {
      if seen.stamp.number > lowest { suspects.get((seen.learner, seen.exercise)) == seen }
    }

    if kept.stamp.number > lowest { suspects[(kept.learner, kept.exercise)] = kept }
  }

  for other in all {
    suspect = suspects.get((other.learner, other.exercise)) else continue
    if suspect.stamp.number > other.stamp.number { return suspect }
  }

  none
}

// Whether all of that learner's attempts at that exercise are numbered as retries.
pub spec fn lacks_first(attempt: Attempt, all: [Attempt]) -> Bool {
  every other in all {
    not is_same_pair(attempt, other) or other.is_numbered_retry()
  }
}

// Whether that learner has an attempt at that exercise before `since`.
pub spec fn was_tried_before(attempt: Attempt, all: [Attempt], since: Int?) -> Bool {
  any other in all { is_same_pair(attempt, other) and other.is_before(since) }
}

// Counts the attempts from `since` on whose first attempt is nowhere in `all`.
pub fn count_lacking_first(earliest: [Attempt], all: [Attempt], since: Int?) -> Size {
  proved require every kept in earliest { all.has(kept) }
  proved require every attempt in all { is_covered(attempt, earliest) }
  proved require every kept in earliest {
    every other in all { not is_numbered_after(kept, other) }
  }

  claim result == all.count(attempt => not attempt.is_before(since) and lacks_first(attempt, all))

  lacking = Set.of(earliest.filter(kept => kept.is_numbered_retry()).map(kept => kept.pair()))
  all.count(attempt => not attempt.is_before(since) and lacking.has(attempt.pair()))
}

test "a retry doesn't count, even if it's listed first" {
  first = Attempt { learner: 0, exercise: 0, passed: false, stamp: Stamp { time: 1, line: 3 } }
  retry = Attempt { ..first, passed: true, stamp: Stamp { time: 2, line: 2 } }
  other = Attempt { ..retry, learner: 1, stamp: Stamp { time: 2, line: 4 } }
  expect firsts([retry, first, other]).attempts == [first, other]
}
