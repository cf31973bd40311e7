// Why the planner's rounds end: each one lowers what the dropped activities are worth. Only proofs
// use this module.
import ./missions { Mission }
import ./units { Minute }

// What the dropped activities are worth together.
pub spec fn loss(mission: Mission, starts: [Minute?]) -> Int {
  claim result >= 0

  range_list(0, mission.activities.size).sum(at => loss_of(mission, starts, at))
}

spec fn loss_of(mission: Mission, starts: [Minute?], at: Int) -> Int {
  claim result >= 0

  activity = mission.activities.get(at) else return 0
  if 0 <= at < starts.size and starts[at] is none { worth(mission, activity.priority) } else { 0 }
}

// One activity is worth more than any number of lower-priority ones.
spec fn worth(mission: Mission, priority: Int) -> Int {
  claim result >= 1

  (mission.activities.size + 1).power(count_below(mission, priority))
}

spec fn count_below(mission: Mission, priority: Int) -> Int {
  mission.activities.count(other => other.priority > priority)
}

proof fn outweighs_lesser(mission: Mission, priority: Int, lesser: Int) {
  require 0 <= lesser < mission.activities.size, mission.activities[lesser].priority > priority
  claim (mission.activities.size + 1) * worth(mission, mission.activities[lesser].priority)
    <= worth(mission, priority)

  fewer = count_below(mission, mission.activities[lesser].priority)
  power_grows_with_exponent(mission.activities.size + 1, fewer, count_below(mission, priority))
}

pub proof fn keeping_loses_nothing(mission: Mission, before: [Minute?], after: [Minute?]) {
  require after.size == before.size
  require every at, start in before { start is none or after[at] is not none }
  claim loss(mission, after) <= loss(mission, before)
}

// In `after`, a dropped activity runs, and only lower-priority ones have been lost.
pub spec fn wins_place(mission: Mission, before: [Minute?], after: [Minute?], winner: Int) -> Bool {
  before.size == mission.activities.size
    and after.size == before.size
    and 0 <= winner < after.size
    and before[winner] is none
    and after[winner] is not none
    and every at, other in mission.activities {
      other.priority > mission.activities[winner].priority
        or before[at] is none
        or after[at] is not none
    }
}

// `after` has the same activities as `before`, or better ones by priority.
pub spec fn is_no_worse(mission: Mission, before: [Minute?], after: [Minute?]) -> Bool {
  (after.size == before.size
      and every at, start in before { (start is none) == (after[at] is none) })
    or any winner in 0..after.size { wins_place(mission, before, after, winner) }
}

pub proof fn making_way_gains(mission: Mission, before: [Minute?], after: [Minute?], winner: Int) {
  require wins_place(mission, before, after, winner)
  claim loss(mission, after) < loss(mission, before)

  (count, priority) = (mission.activities.size, mission.activities[winner].priority)
  (all, gain) = (range_list(0, count), worth(mission, priority))
  share = gain / (count + 1)

  // No activity loses more than one share of the gain, and there are more shares than activities.
  prove every at in all {
    loss_of(mission, after, at) + gain_of(at, winner, gain) <= loss_of(mission, before, at) + share
  } by {
    if mission.activities[at].priority > priority { outweighs_lesser(mission, priority, at) }
  }

  sum_differs_at(
    all,
    winner,
    at => loss_of(mission, after, at),
    at => loss_of(mission, after, at) + gain_of(at, winner, gain),
  )
  sum_le(
    all,
    at => loss_of(mission, after, at) + gain_of(at, winner, gain),
    at => loss_of(mission, before, at) + share,
  )
}

spec fn gain_of(at: Int, winner: Int, gain: Int) -> Int {
  if at == winner { gain } else { 0 }
}
