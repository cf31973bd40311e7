// Gives each dropped activity a second hearing, at every start in its window, with all the
// lower-priority activities out of the way and the heaters replanned for it.
import ./drafts { Draft, Refusal }
import ./missions { Mission }
import ./units { Minute, WattMinutes }

pub data Dropped { activity: Size, reason: Reason }

pub type Reason =
  | battery(shortfall: WattMinutes)  // At the start where it would cost least.
  | blocked(List<Refusal>)           // Each thing that rules out some of its starts.

pub type Outcome =
  | granted(activity: Size, Draft)  // This draft has that activity, and none that it outranks.
  | refused(List<Dropped>)

// Stops at the most important activity that can run after all.
pub fn hear_all(mission: Mission, draft: Draft) -> Outcome {
  var dropped = List<Dropped>()
  for activity in mission.by_priority() {
    if draft.starts[activity] is not none { continue }
    fairer = hear(mission, draft, activity) catch reason {
      dropped.push(Dropped { activity, reason })
      continue
    }

    return :granted(activity, fairer)
  }

  :refused(dropped)
}

fn hear(mission: Mission, draft: Draft, at: Size) -> Draft fails Reason {
  cleared = draft.without(mission, mission.outranked_by(at))
  var refusals = List<Refusal>(), starts = List<Minute>(), energies = List<WattMinutes>()
  for trial in cleared.try_starts(mission, at, mission.activities[at].starts()) {
    match trial {
      :refused(refusal) => refusals.push_unique(refusal)
      :fits(start, energy) => {
        if mission.can_afford(energy) { return cleared.adding_tried(mission, at, start) }
        starts.push(start)
        energies.push(energy)
      }
    }
  }

  if starts.is_empty() { fail :blocked(refusals) }

  // The first is the cheapest start of all, unless heaters compete for power. The trials' heatings
  // are rougher, but they do share it.
  zones = cleared.zones_affected_by(mission, at)
  var shortlist: List<Minute> = [cleared.thriftiest_start(mission, at, starts, zones)]
  shortlist.push_unique(starts[energies.find_min_by(energy => energy) else panic("one fits")])

  var shortfalls = List<WattMinutes>()
  for start in shortlist {
    fairer = cleared.adding_tried(mission, at, start)
    shortfalls.push(mission.shortfall(fairer.economized(mission).energy) else return fairer)
  }

  fail :battery(shortfalls.min() else panic("one fits"))
}
