// Whether chance could explain a finding.
part of findings

// Between equally hard exercises, ten results all go a given way about once in 1,000 times.
const sure_fails = 10

// A finding is tentative if chance could explain it.
pub type Confidence = sure | tentative

// How sure it is that one thing is harder than another, when these learners failed it and passed
// the other, and nobody did the reverse.
pub fn when_one_way(learners: Int) -> Confidence {
  claim (result is :tentative) == (learners < 10)

  if learners >= sure_fails { :sure } else { :tentative }
}

fn confidence(easier: Measure, harder: Measure) -> Confidence {
  claim (result is :sure) == is_beyond_chance(easier, harder)

  doubt = min(easier.margin + harder.margin, harder.difference_margins.value[easier.index])
  if harder.difficulty - easier.difficulty > doubt { :sure } else { :tentative }
}
