// Chooses when activities start.
import ./drafts { Draft }
import ./missions { Activity, Mission }
import ./units { Celsius, Minute, WattMinutes }

// Cost changes slowly through the day, so the search samples it this many minutes apart.
const stride = 15

pub type Aim = cheapest | earliest

// The draft with an activity added at the best start that's found, whatever the battery holds. It's
// only none if every start is refused.
pub fn place(mission: Mission, draft: Draft, at: Size, aim: Aim) -> Draft? {
  activity = mission.activities[at]
  rough = best_of(mission, draft, at, aim, promising_starts(mission, draft, activity))
  finer = match rough {
    some(near) => starts_between(activity, near.start - stride, near.start + stride)
    none => starts_between(activity, activity.earliest_start, activity.latest_start())
  }

  best_of(mission, draft, at, aim, finer)?.draft
}

// Moves one activity at a time to its cheapest start, until no such move saves energy. This is how
// an activity that was placed early comes to share a warm-up with a later one.
pub fn slide(mission: Mission, take draft: Draft) -> Draft {
  running = draft.running(mission)
  var turn = 0, turns_without_gain = 0
  while turns_without_gain < running.size {
    at = running[turn % running.size]
    if place(mission, draft.without(mission, [at]), at, :cheapest) is some(moved)
        and moved.energy < draft.energy {
      draft = moved
      turns_without_gain = 0
    }

    turn += 1
    turns_without_gain += 1
  }

  draft
}

// A sample of the window, with its ends and the starts that touch another movement.
fn promising_starts(mission: Mission, draft: Draft, activity: Activity) -> List<Int> {
  (first, last) = (activity.earliest_start, activity.latest_start())
  var starts: List<Int> = [last]
  for start in first..last by stride { starts.push(start) }
  for at, other in mission.activities {
    other_start = draft.starts[at] else continue
    for start in [other_start - activity.minutes, other_start + other.minutes] {
      if first <= start <= last { starts.push_unique(start) }
    }
  }

  starts
}

// Those from `from` to `to` that are in the activity's window.
fn starts_between(activity: Activity, from: Int, to: Int) -> List<Int> {
  (first, last) = (max(from, activity.earliest_start), min(to, activity.latest_start()))
  List.filled_by(last - first + 1, offset => first + offset)
}

fn best_of(mission: Mission, draft: Draft, at: Size, aim: Aim, starts: [Int]) -> Placement? {
  var best: Placement? = none
  for start in starts {
    added = draft.adding(mission, at, start) catch _ { continue }
    air = coldest_air(mission, mission.activities[at], start)
    placement = Placement { start, air, draft: added }
    if best is not some(rival) or placement.beats(rival, aim) { best = placement }
  }

  best
}

type Placement { start: Minute, air: Celsius, draft: Draft }

fn Placement.beats(self, rival: Placement, aim: Aim) -> Bool {
  match aim {
    :cheapest => @cost() < rival.cost()
    :earliest => @start < rival.start
  }
}

// Between starts that use the same energy, the warmer one leaves more room for a wrong forecast.
fn Placement.cost(self) -> (WattMinutes, Celsius, Int) { (@draft.energy, -@air, @start) }

fn coldest_air(mission: Mission, activity: Activity, start: Minute) -> Celsius {
  mission.air[start..=start + activity.minutes].min() else panic("a movement has a start")
}
