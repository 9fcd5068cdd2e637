// Whether chance could explain a finding.
part of findings

// How many fails rule out chance when there's no difficulty to go by, as for a cliff, a wall or an
// early exercise beyond the top. Between equally hard exercises, ten results all go a given way
// about once in 1,000 times.
//
// It's also how many of a wall's learners should have passed its footing, since fewer could never
// show the wall beyond chance.
const sure_fails = 10

// A finding is tentative if chance could explain it.
pub type Confidence = sure | tentative

// How sure it is that one thing is harder than another, when these learners failed it and passed
// the other, and nobody did the reverse.
pub fn when_one_way(learners: Int) -> Confidence {
  claim (result is :tentative) == (learners < 10)

  if learners >= sure_fails { :sure } else { :tentative }
}

fn confidence(easier: Measure, harder: Measure) -> Confidence {
  claim (result is :sure) == is_beyond_chance(easier, harder)

  doubt = min(easier.margin + harder.margin, harder.chance_limits.value[easier.limit_index])
  if harder.difficulty - easier.difficulty > doubt { :sure } else { :tentative }
}
