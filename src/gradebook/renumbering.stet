// Drops the learners and exercises that have no attempt that counts, and closes up the numbers.
part of gradebook

// Gives numbers from 0 in place of others, in the order in which those are first seen.
type Renumbering { new_numbers: List<Size?>, old_numbers: List<Size> = [] }
  claim every at, number in @old_numbers {
    @new_numbers.get(number) is some(some(new)) and new == at
  }
  claim every number, given in @new_numbers {
    if given is some(new) { @old_numbers.get(new) == number }
  }

fn Renumbering.new(count: Size) -> Renumbering {
  Renumbering { new_numbers: List<Size?>.filled(count, none) }
}

fn Renumbering.number_of(edit self, number: Size) -> Size {
  claim @old_numbers.get(result) == number and @new_numbers.size == (old @new_numbers).size
  claim @old_numbers == old @old_numbers or @old_numbers == old @old_numbers + [number]

  if @new_numbers[number] is some(new) { return new }
  new = @old_numbers.size
  @new_numbers[number] = new
  @old_numbers.push(number)
  new
}

// Whether they have the same attempts, by the same learners, at exercises with the same names.
spec fn Gradebook.is_renumbering_of(self, other: Gradebook) -> Bool {
  @doubts == other.doubts and @attempts.size == other.attempts.size and every at, now in @attempts {
    was = other.attempts[at]
    now.passed == was.passed
      and now.stamp == was.stamp
      and @exercises[now.exercise] == other.exercises[was.exercise]
      and every earlier in 0..at {
        (@attempts[earlier].learner == now.learner)
          == (other.attempts[earlier].learner == was.learner)
      }
  }
}

// Numbers the learners and exercises by the attempts that count, which drops those that have none.
fn Gradebook.renumbered(self) -> Gradebook {
  claim result.is_renumbering_of(self)
  claim every number in 0..result.exercises.size {
    any attempt in result.attempts { attempt.exercise == number }
  }

  claim every number in 0..result.learner_count {
    any attempt in result.attempts { attempt.learner == number }
  }

  var learners = Renumbering(@learner_count), exercises = Renumbering(@exercises.size)
  var counted = List<Attempt>()
  counted.reserve(@attempts.size)
  for attempt in @attempts {
    invariant every done, now in counted {
      was = @attempts[done]
      now.passed == was.passed
        and now.stamp == was.stamp
        and learners.old_numbers.get(now.learner) == was.learner
        and exercises.old_numbers.get(now.exercise) == was.exercise
    }

    // A number is only given out for an attempt, so no learner or exercise is without one.
    invariant every number in 0..learners.old_numbers.size {
      any now in counted { now.learner == number }
    }

    invariant every number in 0..exercises.old_numbers.size {
      any now in counted { now.exercise == number }
    }

    learner = learners.number_of(attempt.learner)
    counted.push(Attempt { ..attempt, learner, exercise: exercises.number_of(attempt.exercise) })
  }

  Gradebook {
    exercises: exercises.old_numbers.map(number => @exercises[number]),
    learner_count: learners.old_numbers.size,
    attempts: counted,
    doubts: @doubts,
  }
}
