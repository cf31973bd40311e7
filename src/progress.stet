// Why the planner's rounds end: each one lowers what the dropped activities are worth. None makes
// the choice of activities worse. Only proofs use this module.
import ./missions { Mission }
import ./units { Minute }

// What the dropped activities are worth together.
pub spec fn loss(mission: Mission, starts: [Minute?]) -> Int {
  claim result >= 0

  range_list(0, mission.activities.size).sum(at => loss_of(mission, starts, at))
}

spec fn loss_of(mission: Mission, starts: [Minute?], at: Int) -> Int {
  claim result >= 0

  activity = mission.activities.get(at) else return 0
  if 0 <= at < starts.size and starts[at] is none { worth(mission, activity.priority) } else { 0 }
}

// One activity is worth more than any number of lower-priority ones.
spec fn worth(mission: Mission, priority: Int) -> Int {
  claim result >= 1

  (mission.activities.size + 1).power(count_below(mission, priority))
}

spec fn count_below(mission: Mission, priority: Int) -> Int {
  mission.activities.count(other => other.priority > priority)
}

proof fn outweighs_lesser(mission: Mission, priority: Int, lesser: Int) {
  require 0 <= lesser < mission.activities.size, mission.activities[lesser].priority > priority
  claim (mission.activities.size + 1) * worth(mission, mission.activities[lesser].priority)
    <= worth(mission, priority)

  fewer = count_below(mission, mission.activities[lesser].priority)
  power_grows_with_exponent(mission.activities.size + 1, fewer, count_below(mission, priority))
}

pub proof fn keeping_loses_nothing(mission: Mission, before: [Minute?], after: [Minute?]) {
  require after.size == before.size
  require every at, start in before { start is none or after[at] is not none }
  claim loss(mission, after) <= loss(mission, before)
  claim is_no_worse(mission, before, after)
}

// In `after`, a dropped activity runs, and only lower-priority ones have been lost.
pub spec fn wins_place(mission: Mission, before: [Minute?], after: [Minute?], winner: Int) -> Bool {
  before.size == mission.activities.size
    and after.size == before.size
    and 0 <= winner < after.size
    and before[winner] is none
    and after[winner] is not none
    and every at, other in mission.activities {
      other.priority > mission.activities[winner].priority
        or before[at] is none
        or after[at] is not none
    }
}

// `after` has the same activities as `before`, or better ones: for any that it has lost, it has
// gained one of higher priority.
pub spec fn is_no_worse(mission: Mission, before: [Minute?], after: [Minute?]) -> Bool {
  every lost_at, lost in mission.activities {
    not is_gained(after, before, lost_at) or gains_above(mission, before, after, lost.priority)
  }
}

spec fn is_gained(before: [Minute?], after: [Minute?], at: Int) -> Bool {
  has_start(after, at) and not has_start(before, at)
}

spec fn has_start(starts: [Minute?], at: Int) -> Bool {
  0 <= at < starts.size and starts[at] is not none
}

pub proof fn stays_no_worse(
  mission: Mission,
  first: [Minute?],
  second: [Minute?],
  third: [Minute?],
) {
  require is_no_worse(mission, first, second), is_no_worse(mission, second, third)
  claim is_no_worse(mission, first, third)

  prove every lost_at, lost in mission.activities {
    not is_gained(third, first, lost_at) or gains_above(mission, first, third, lost.priority)
  } by {
    if is_gained(third, first, lost_at) { loss_is_repaid(mission, first, second, third, lost_at) }
  }
}

spec fn gains_above(mission: Mission, before: [Minute?], after: [Minute?], priority: Int) -> Bool {
  any at, gained in mission.activities {
    is_gained(before, after, at) and gained.priority < priority
  }
}

// What one step gains for a loss, the other may lose again, but only for something higher still.
proof fn loss_is_repaid(
  mission: Mission,
  first: [Minute?],
  second: [Minute?],
  third: [Minute?],
  lost: Size,
) {
  require is_no_worse(mission, first, second), is_no_worse(mission, second, third)
  require lost < mission.activities.size,
    is_gained(second, first, lost) or is_gained(third, second, lost)
  decreases mission.activities[lost].priority
  claim gains_above(mission, first, third, mission.activities[lost].priority)

  priority = mission.activities[lost].priority
  prove every at, higher in mission.activities {
    if higher.priority < priority
        and (is_gained(second, first, at) or is_gained(third, second, at)) {
      gains_above(mission, first, third, priority)
    }
  } by {
    loss_is_repaid(mission, first, second, third, at)
  }
}

pub proof fn making_way_gains(mission: Mission, before: [Minute?], after: [Minute?], winner: Int) {
  require wins_place(mission, before, after, winner)
  claim loss(mission, after) < loss(mission, before)
  claim is_no_worse(mission, before, after)

  (count, priority) = (mission.activities.size, mission.activities[winner].priority)
  (all, gain) = (range_list(0, count), worth(mission, priority))
  share = gain / (count + 1)

  // No activity loses more than one share of the gain, and there are more shares than activities.
  prove every at in all {
    loss_of(mission, after, at) + gain_of(at, winner, gain) <= loss_of(mission, before, at) + share
  } by {
    if mission.activities[at].priority > priority { outweighs_lesser(mission, priority, at) }
  }

  sum_differs_at(
    all,
    winner,
    at => loss_of(mission, after, at),
    at => loss_of(mission, after, at) + gain_of(at, winner, gain),
  )
  sum_le(
    all,
    at => loss_of(mission, after, at) + gain_of(at, winner, gain),
    at => loss_of(mission, before, at) + share,
  )
}

spec fn gain_of(at: Int, winner: Int, gain: Int) -> Int {
  if at == winner { gain } else { 0 }
}
