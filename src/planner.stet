// Decides which activities run. It takes them in order of priority, and keeps each one that fits.
import parallel
import ./admissions { admit, first_winner, first_with_needs, first_with_pauses, with_follow_ups }
import ./appeals { Dropped, is_justified, lists_drops }
import ./drafts { Draft }
import ./missions { Mission }
import ./packing
import ./pairs { share_warm_ups }
import ./placing
import ./pricing { least_total }
import ./priorities { find_wronged, finds_no_worse, is_fair }
import ./progress { is_no_worse, keeping_loses_nothing, loss, making_way_gains, stays_no_worse }
import ./safety {
  find_breach, is_safe, keeps_battery, never_jumps_ahead, never_overheats,
  safe_chains_never_jump_ahead, safe_heaters_never_overheat,
}
import ./schedules { Schedule }
import ./waste { find_waste, is_thrifty }
import ./weather { safe_plans_withstand_colder_air, withstands_colder_air }

pub type Plan {
  pub readonly mission: Mission,
  pub readonly schedule: Schedule,
  pub readonly dropped: List<Dropped>,
}
  claim is_safe(@mission, @schedule)
  claim withstands_colder_air(@mission, @schedule)
  claim never_overheats(@mission, @schedule)
  claim never_jumps_ahead(@mission, @schedule)
  claim is_thrifty(@mission, @schedule)
  claim is_fair(@mission, @schedule)
  claim lists_drops(@schedule.starts, @dropped)
  claim every drop in @dropped {
    is_justified(@mission, @schedule.starts, drop.activity, drop.reason)
  }

// A larger mission would take too long to plan twice.
const max_planned_twice = 20

pub fn make_plan(mission: Mission) -> Plan {
  claim identical(result.mission, mission)
  claim if mission.battery is none { identical(result, plan_from(mission, first_draft(mission))) }
  claim if mission.battery is not none and mission.activities.size <= max_planned_twice {
    if plan_from(mission.without_battery(), first_draft(mission.without_battery())) returns other
        and keeps_battery(mission, other.schedule) {
      is_no_worse(mission, other.schedule.starts, result.schedule.starts)
    }
  }

  plan = plan_from(mission, first_draft(mission))
  if mission.battery is none or plan.dropped.is_empty() { return plan }
  if mission.activities.size > max_planned_twice { return plan }

  // The way to a cheap plan may lead through drafts that the battery couldn't pay for.
  unlimited = mission.without_battery()
  draft = first_draft(unlimited)

  // Finishing a draft is slow, and doesn't change its starts if it has every activity.
  if not draft.starts.has(none) and not mission.can_afford(least_total(unlimited, draft.starts)) {
    prove every other: Schedule {
      if is_safe(unlimited, other) and other.starts == draft.starts {
        not keeps_battery(mission, other)
      }
    }

    return plan
  }

  schedule = plan_from(unlimited, draft).schedule
  if not mission.can_afford(schedule.energy(mission)) { return plan }
  if finds_no_worse(mission, schedule.starts, plan.schedule.starts) { return plan }
  plan_from(mission, Draft.of(mission, schedule))
}

// With up to 20 activities, a battery that pays for the unlimited plan never gives a worse choice.
pub proof fn enough_battery_loses_nothing(mission: Mission) {
  require mission.activities.size <= 20 and mission.battery is not none

  claim if make_plan(mission.without_battery()) returns unlimited
      and make_plan(mission) returns plan
      and keeps_battery(mission, unlimited.schedule) {
    is_no_worse(mission, unlimited.schedule.starts, plan.schedule.starts)
  }
}

fn first_draft(mission: Mission) -> Draft {
  arrange(mission, Draft.empty(mission), waiting: mission.by_priority())
}

// Gives each dropped activity its appeal, and finishes the draft once none wins.
fn plan_from(mission: Mission, take draft: Draft) -> Plan {
  claim identical(result.mission, mission)
  claim is_safe(mission, result.schedule)
  claim is_no_worse(mission, old draft.starts, result.schedule.starts)
  claim (old draft.starts).has(none) or result.schedule.starts == old draft.starts

  // Each new round keeps one more activity at the cost only of lesser ones, so the rounds end.
  loop {
    decreases loss(mission, draft.starts)
    invariant (old draft.starts).has(none) or draft.starts == old draft.starts

    // The battery was judged by `economized`, and neither of these can take more.
    schedule = draft.rebalanced(mission).economized(mission, :fewest).schedule()
    if find_breach(mission, schedule) is some(breach) {
      panic("the planner broke the {breach.name} rule")
    }

    // No setpoint is above its zone's highest, and that's above no joint's maximum.
    proof safe_heaters_never_overheat(mission, schedule)
    proof safe_chains_never_jump_ahead(mission, schedule)
    proof safe_plans_withstand_colder_air(mission, schedule)
    (at, fairer) = match appeals.hear_all(mission, draft) {
      :granted(at, fairer) => (at, fairer)
      :refused(dropped) => first_with_needs(mission, draft, mission.by_priority()) else {
        // The heaters of the finished schedule may happen to serve an activity that an appeal's
        // replanning can't.
        wronged = find_wronged(mission, schedule) else {
          if find_waste(mission, schedule) is not none { panic("the planner wasted heat") }
          return Plan { mission, schedule, dropped }
        }

        (wronged.activity, Draft.of(mission, wronged.remedy))
      }
    }

    // The winner is worth more than all that it displaces.
    fuller = with_follow_ups(mission, fairer, at)
    proof making_way_gains(mission, draft.starts, fuller.starts, at)
    proof stays_no_worse(mission, old draft.starts, draft.starts, fuller.starts)
    draft = arrange(mission, fuller, mission.outranked_by(at))
  }
}

// Fills a draft, and then pairs its activities up.
fn arrange(mission: Mission, take draft: Draft, take waiting: List<Int>) -> Draft {
  claim loss(mission, result.starts) <= loss(mission, old draft.starts)
  claim is_no_worse(mission, old draft.starts, result.starts)

  loop {
    decreases loss(mission, draft.starts)

    filled = fill(mission, copy draft, waiting)
    proof stays_no_worse(mission, old draft.starts, draft.starts, filled.starts)
    paired = pair_up(mission, filled) else return filled
    proof keeping_loses_nothing(mission, filled.starts, paired.starts)

    // Pairing mustn't close a slot that a dropped activity could have, and it often opens one.
    earlier = first_winner(mission, filled, mission.by_priority())
    spec heard = if earlier is none { paired.starts } else { filled.starts }
    (at, fairer) =
      earlier else first_winner(mission, paired, mission.by_priority()) else return paired
    (draft, waiting) = (with_follow_ups(mission, fairer, at), mission.outranked_by(at))
    proof making_way_gains(mission, heard, draft.starts, at)
  }
}

// Adds as many of the waiting activities as will fit, in their order. Lesser ones may move the
// others, so none is placed until each that has been left out has had its appeal.
fn fill(mission: Mission, take draft: Draft, waiting: [Int]) -> Draft {
  claim loss(mission, result.starts) <= loss(mission, old draft.starts)
  claim is_no_worse(mission, old draft.starts, result.starts)

  is_small = mission.activities.size <= max_planned_twice
  var newcomers = List<Int>(), may_pay_for_all = is_small and mission.battery is not none
  for peers in waiting.chunks_by(at => mission.activities[at].priority) {
    invariant is_no_worse(mission, old draft.starts, draft.starts)

    // Settling is slow, and can't help an activity that wouldn't fit in an empty day.
    if newcomers.any(at => draft.starts[at] is none and packing.fits_alone(mission, at)) {
      spec before = draft.starts
      draft = settle(mission, draft, newcomers)
      proof stays_no_worse(mission, old draft.starts, before, draft.starts)
      newcomers.clear()

      // They also get the last chances that they'd have in a mission without the lesser ones.
      spec settled = draft.starts
      greater = mission.outranking(peers[0])
      if is_small { draft = pair_up_for(mission, draft, greater) }
      if may_pay_for_all and greater.any(at => draft.starts[at] is none) {
        unlimited = draft_of_all(mission.without_battery(), greater)
        may_pay_for_all = mission.can_afford(unlimited.energy)
        if may_pay_for_all and unlimited.has_more_than(draft) { draft = unlimited }
      }

      proof keeping_loses_nothing(mission, settled, draft.starts)
    }

    for at in peers {
      fuller = admit(mission, draft, at) else continue
      proof keeping_loses_nothing(mission, draft.starts, fuller.starts)
      draft = fuller
    }

    newcomers.extend(peers)
  }

  settle(mission, draft, newcomers)
}

// Improves a draft, and adds each of the newcomers that was left out but then wins its appeal.
fn settle(mission: Mission, take draft: Draft, newcomers: [Int]) -> Draft {
  claim loss(mission, result.starts) <= loss(mission, old draft.starts)
  claim is_no_worse(mission, old draft.starts, result.starts)

  loop {
    decreases loss(mission, draft.starts)

    improved = improve(mission, copy draft, newcomers)
    proof keeping_loses_nothing(mission, draft.starts, improved.starts)
    proof stays_no_worse(mission, old draft.starts, draft.starts, improved.starts)
    (at, fairer) = first_winner(mission, improved, newcomers)
      else first_with_pauses(mission, improved, newcomers)
      else return improved
    draft = with_follow_ups(mission, fairer, at)
    proof making_way_gains(mission, improved.starts, draft.starts, at)
  }
}

// Sliding and tuning both go by estimates, so each is undone if the draft's real cost rises.
fn improve(mission: Mission, take draft: Draft, newcomers: [Int]) -> Draft {
  claim result.keeps(old draft)

  slid = placing.slide(mission, placing.trade_groups(mission, copy draft, newcomers))
  tuned = placing.fine_tune(mission, copy slid, newcomers)
  var choices: List<Draft> = [tuned, slid, draft]
  choices.dedup()
  if choices is [only] { return only }
  choices.min_by(choice => choice.economized(mission).energy) else panic("there's a choice")
}

// Shares more warm-ups, if that lowers the draft's real cost.
fn pair_up(mission: Mission, draft: Draft) -> Draft? {
  claim if result is some(cheaper) { cheaper.keeps(draft) }

  paired = share_warm_ups(mission, copy draft)
  moved = draft.running(mission).filter(at => paired.starts[at] != draft.starts[at])
  if moved.is_empty() { return none }

  improved = improve(mission, paired, moved)
  (before, after) =
    parallel.both_complete(() => draft.rebalanced(mission), () => improved.rebalanced(mission))
  if after.energy < before.energy { improved } else { none }
}

// Pairs up, but only for as long as that wins a place for one of these activities.
fn pair_up_for(mission: Mission, take draft: Draft, these: [Int]) -> Draft {
  claim result.keeps(old draft)

  loop {
    left_out = these.filter(at => draft.starts[at] is none)
    if left_out.is_empty() { return draft }
    paired = pair_up(mission, draft) else return draft
    fuller = settle(mission, paired, left_out)
    if not fuller.has_more_than(draft) { return draft }
    draft = fuller
  }
}

// The best draft that's found for just these activities, at its real cost.
fn draft_of_all(mission: Mission, these: [Int]) -> Draft {
  filled = fill(mission, Draft.empty(mission), these)
  (pair_up(mission, filled) else filled).rebalanced(mission)
}
