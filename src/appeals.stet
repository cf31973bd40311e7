// Gives each dropped activity a second hearing, at every start in its window that keeps its waits,
// with the lower priorities out of the way and the heaters replanned for it.
import parallel
import ./budgets { is_out_of_reach }
import ./courses { serves_with }
import ./drafts { Draft, Refusal }
import ./missions { Mission }
import ./pricing { least_beside, thriftiest_start }
import ./priorities { clears_way, displaced_by, gives_slot, makes_way }
import ./rivalry { finds_rivalry, may_compete }
import ./safety { find_breach, is_workable, may_follow }
import ./schedules { Schedule, milliwatt_minutes }
import ./units { Minute, WattMinutes }
import ./waits { starts_after }

pub data Dropped { activity: Size, reason: Reason }

pub type Reason =
  | battery(shortfall: WattMinutes)  // At the start where it would cost least.
  | blocked(List<Refusal>)           // Each thing that rules out some of its starts.
  | needs(activity: Size)            // The first in its `after` list that's dropped.
  | waits                            // No start in its window keeps them.

pub type Outcome =
  | granted(activity: Size, Draft)  // This draft has that activity, and none that it outranks.
  | refused(List<Dropped>)

// Each activity that has no start is listed once, and nothing else is.
pub spec fn lists_drops(starts: [Minute?], dropped: [Dropped]) -> Bool {
  (every loss in dropped { loss.activity < starts.size }) and every at, start in starts {
    dropped.count(loss => loss.activity == at) == if start is none { 1 } else { 0 }
  }
}

// Whether the reason for a drop is true, however the heaters might be replanned.
pub spec fn is_justified(mission: Mission, starts: [Minute?], at: Size, reason: Reason) -> Bool {
  require starts.size == mission.activities.size and at < starts.size

  (activity, missing) = (mission.activities[at], first_missing(mission, starts, at))
  match reason {
    :needs(need) => missing == need
    :waits => missing is none
      and every start in activity.earliest_start..activity.latest_start() + 1 {
        not may_follow(mission, starts, activity, start)
      }
    :blocked(refusals) => (every refusal in refusals { refusal.blames_own_zone(activity) })
      and ((refusals.has(:heater_power) and may_compete(mission, starts, at))
        or every other: Schedule {
          if missing is none {
            not gives_slot(mission, starts, at, other)
          } else {
            not (is_workable(mission, other)
              and clears_way(mission, starts, other.starts, at, Set()))
          }
        })
    :battery(shortfall) => mission.battery is some(battery)
      and shortfall > 0
      and could_run_on(mission, starts, at, battery.units + shortfall.units)
      and (may_compete(mission, starts, at)
        or needs_at_least(mission, starts, at, battery.units + shortfall.units))
  }
}

// The first activity in its `after` list that has no start.
fn first_missing(mission: Mission, starts: [Minute?], at: Size) -> Size? {
  require starts.size == mission.activities.size and at < starts.size
  spec links = mission.activities[at].after
  claim (result is none) == every link in links { starts[link.activity] is not none }
  claim if result is some(need) {
    starts[need] is none and any index, link in links {
      link.activity == need
        and every earlier in links[..index] { starts[earlier.activity] is not none }
    }
  }

  mission.activities[at].after.first_where(link => starts[link.activity] is none)?.activity
}

// Some start and some heating would run an activity in place of lesser ones, for just this much.
spec fn could_run_on(mission: Mission, starts: [Minute?], at: Size, energy: Int) -> Bool {
  any other: Schedule {
    gives_slot(mission, starts, at, other) and milliwatt_minutes(mission, other) == energy
  }
}

// No start and no heating would do that for less.
spec fn needs_at_least(mission: Mission, starts: [Minute?], at: Size, energy: Int) -> Bool {
  every other: Schedule {
    if gives_slot(mission, starts, at, other) { milliwatt_minutes(mission, other) >= energy }
  }
}

// Stops at the most important activity that can run after all.
pub fn hear_all(mission: Mission, draft: Draft) -> Outcome {
  require draft.starts.size == mission.activities.size
  claim if result is :refused(dropped) {
    lists_drops(draft.starts, dropped) and every loss in dropped {
      is_justified(mission, draft.starts, loss.activity, loss.reason)
    }
  }

  claim if result is :granted(at, fairer) {
    makes_way(mission, draft.starts, fairer.starts, at) and draft.starts[at] is none
  }

  in_turn = mission.by_priority()
  var verdicts = List<Verdict>(), dropped = List<Dropped>()
  for turn, activity in in_turn {
    invariant every at, start in draft.starts {
      dropped.count(loss => loss.activity == at)
        == if start is none { in_turn[..turn].count_of(at) } else { 0 }
    }

    invariant every heard, verdict in verdicts {
      verdict.is_true(mission, draft.starts, in_turn[heard])
    }

    if turn == verdicts.size {
      verdicts.append(verdicts_on(mission, draft, in_turn[turn..].first_items(batch_size)))
    }

    match verdicts[turn] {
      :running => {}
      :granted(fairer) => return :granted(activity, fairer)
      :refused(reason) => dropped.push(Dropped { activity, reason })
    }
  }

  :refused(dropped)
}

// This many activities are heard side by side. More would take more memory, and waste more work
// whenever an appeal is granted.
const batch_size = 8

type Verdict = running | granted(Draft) | refused(Reason)

spec fn Verdict.is_true(self, mission: Mission, starts: [Minute?], at: Int) -> Bool {
  starts.size == mission.activities.size and 0 <= at < starts.size and match self {
    :running => starts[at] is not none
    :granted(fairer) => starts[at] is none and makes_way(mission, starts, fairer.starts, at)
    :refused(reason) => starts[at] is none and is_justified(mission, starts, at, reason)
  }
}

fn verdicts_on(mission: Mission, draft: Draft, batch: [Int]) -> List<Verdict> {
  require draft.starts.size == mission.activities.size
  claim result.size == batch.size
  claim every index, verdict in result { verdict.is_true(mission, draft.starts, batch[index]) }

  parallel.map(batch, at => {
    if draft.starts[at] is not none { return :running }
    if first_missing(mission, draft.starts, at) is some(need) {
      return :refused(why_stranded(mission, draft, at, need))
    }

    fairer = hear(mission, draft, at) catch reason { return :refused(reason) }
    :granted(fairer)
  })
}

// A follow-up that couldn't run anyway may be why what it needs was dropped, so that's said
// instead.
fn why_stranded(mission: Mission, draft: Draft, at: Size, need: Size) -> Reason {
  require at < draft.starts.size and draft.starts.size == mission.activities.size
  require draft.starts[at] is none and first_missing(mission, draft.starts, at) == need
  claim is_justified(mission, draft.starts, at, result)

  cleared = draft.without(mission, displaced_by(mission, draft.starts, at, spared: Set()))
  window = mission.activities[at].starts()
  prove every other: Schedule {
    if is_workable(mission, other) and clears_way(mission, draft.starts, other.starts, at, Set()) {
      serves_with(mission, other, cleared.starts, at)
        and other.starts[at] is some(start)
        and window.has(start)
    }
  }

  trials = try_every_start(mission, cleared, at, window)
  if not trials.starts.is_empty() { return :needs(need) }
  if trials.refusals.has(:heater_power) and not finds_rivalry(mission, draft.starts, at) {
    panic("a heater was denied spare power")
  }

  :blocked(trials.refusals)
}

// The first of these activities that has no start but can run after all, and a draft that has it.
pub fn first_granted(mission: Mission, draft: Draft, among: [Int]) -> (Size, Draft)? {
  require draft.starts.size == mission.activities.size
  claim if result is some((at, fairer)) {
    makes_way(mission, draft.starts, fairer.starts, at) and draft.starts[at] is none
  }

  for at in among {
    if draft.starts[at] is not none or first_missing(mission, draft.starts, at) is not none {
      continue
    }

    // A shortfall is slow to work out, and isn't needed here.
    lesser = displaced_by(mission, draft.starts, at, spared: mission.activities[at].needs)
    if is_out_of_reach(mission, draft.without(mission, lesser), [at]) { continue }
    fairer = hear(mission, draft, at) catch _ { continue }
    return (at, fairer)
  }

  none
}

fn hear(mission: Mission, draft: Draft, at: Size) -> Draft fails Reason {
  require at < draft.starts.size and draft.starts.size == mission.activities.size
  require first_missing(mission, draft.starts, at) is none
  claim if succeeds { makes_way(mission, draft.starts, result.starts, at) }
  claim if fails reason { is_justified(mission, draft.starts, at, reason) }

  // Even where heaters compete, no schedule that it tried falls short by less than it says.
  claim if fails :battery(shortfall) {
    every replayed_shortfall(_, _) returned found { found is some(other) and shortfall <= other }
  }

  open = starts_after(mission, draft.starts, at)
  if open.is_empty() { fail :waits }

  needs = mission.activities[at].needs
  cleared = draft.without(mission, displaced_by(mission, draft.starts, at, spared: needs))
  prove every other: Schedule {
    if gives_slot(mission, draft.starts, at, other) {
      serves_with(mission, other, cleared.starts, at)
        and other.starts[at] is some(start)
        and open.has(start)
    }
  }

  Trials { starts, energies, refusals } = try_every_start(mission, cleared, at, open)
  has_rivalry = finds_rivalry(mission, draft.starts, at)
  if refusals.has(:heater_power) and not has_rivalry { panic("a heater was denied spare power") }

  if starts.is_empty() { fail :blocked(refusals) }
  if energies.find_where(energy => mission.can_afford(energy)) is some(first) {
    return cleared.adding_tried(mission, at, starts[first])
  }

  // The first is the cheapest start of all, unless heaters compete for power. The trials' heatings
  // are rougher, but they do share it.
  zones = cleared.zones_affected_by(mission, at)
  guess = starts[energies.find_min_by(energy => energy) else panic("one fits")]
  offer = thriftiest_start(mission, cleared.starts, at, starts, guess, zones)
  var shortlist: List<Minute> = [offer.start]
  if has_rivalry { shortlist.push_unique(guess) }

  var shortfalls = List<WattMinutes>()
  for start in shortlist {
    invariant every shortfall in shortfalls {
      mission.battery is some(battery)
        and shortfall > 0
        and could_run_on(mission, draft.starts, at, battery.units + shortfall.units)
    }

    fairer = cleared.adding_tried(mission, at, start).rebalanced(mission)
    schedule = fairer.schedule()
    shortfalls.push(replayed_shortfall(mission, schedule) else return fairer)
    prove gives_slot(mission, draft.starts, at, schedule)
  }

  shortfall = shortfalls.min() else panic("one fits")
  if not has_rivalry {
    least = offer.energy + least_beside(mission, cleared.starts, at, zones)
    if mission.shortfall(least) != shortfall { panic("the planner overstated a shortfall") }
  }

  fail :battery(shortfall)
}

// Goes by a replay of the schedule, so that a shortfall is never that of one which is unsafe
// anyway.
fn replayed_shortfall(mission: Mission, schedule: Schedule) -> WattMinutes? {
  breach = try find_breach(mission, schedule)
  if breach is not :battery { panic("an appeal broke the {breach.name} rule") }
  mission.shortfall(schedule.energy(mission))
}

// The starts that fit, the draft's energy with each, and what rules out the others.
type Trials {
  starts: List<Minute> = [],
  energies: List<WattMinutes> = [],
  refusals: List<Refusal> = [],
}

fn try_every_start(mission: Mission, draft: Draft, at: Size, open: [Int]) -> Trials {
  require at < draft.starts.size and draft.starts.size == mission.activities.size

  claim every refusal in result.refusals { refusal.blames_own_zone(mission.activities[at]) }

  // No start is missed, unless that's for the sharing of power among heaters.
  claim result.refusals.has(:heater_power) or every other: Schedule {
    if serves_with(mission, other, draft.starts, at)
        and other.starts[at] is some(start)
        and open.has(start) {
      result.starts.has(start)
    }
  }

  var trials = Trials {}
  tried = draft.try_starts(mission, at, open)

  for trial in tried {
    match trial {
      :refused(refusal) => trials.refusals.push_unique(refusal)
      :fits(start, energy) => {
        trials.starts.push(start)
        trials.energies.push(energy)
      }
    }
  }

  trials
}
