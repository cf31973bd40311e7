// Turns a mission into a plan that's known to keep the rules. `make_plan` goes through these stages
// in order:
//
// 1. `first_draft` has arranging.stet place the activities, in order of priority.
// 2. `hear_appeals` tries each dropped activity again, with the lower priorities gone. If one wins
//    a place, those are arranged again around it. Once none does, each zone has its cheapest
//    heating.
// 3. `finish` checks that this heating wastes nothing, and serves no dropped activity. If it does
//    serve one, that wins a place too, and it's back to stage 2.
// 4. If a small mission with a battery has dropped something, it goes through those stages again
//    without the battery. That plan is taken instead if it's better, and the battery pays for it.
import ./admissions { first_with_needs, with_follow_ups }
import ./appeals { Dropped, is_justified, lists_drops }
import ./arranging { arrange }
import ./drafts { Draft }
import ./last_chances { is_small }
import ./missions { Mission }
import ./pricing { least_plan_energy }
import ./priorities { find_wronged, finds_no_worse, is_fair }
import ./progress { is_no_worse, loss, making_way_gains, stays_no_worse, wins_place }
import ./safety {
  find_breach, is_safe, keeps_battery, never_jumps_ahead, never_overheats,
  safe_chains_never_jump_ahead, safe_heaters_never_overheat,
}
import ./schedules { Schedule }
import ./units { Minute }
import ./waste { find_waste, is_thrifty }
import ./weather { safe_plans_withstand_colder_air, withstands_colder_air }

pub type Plan {
  pub readonly mission: Mission,
  pub readonly schedule: Schedule,
  pub readonly dropped: List<Dropped>,
}
  claim is_safe(@mission, @schedule)
  claim withstands_colder_air(@mission, @schedule)
  claim never_overheats(@mission, @schedule)
  claim never_jumps_ahead(@mission, @schedule)
  claim is_thrifty(@mission, @schedule)
  claim is_fair(@mission, @schedule)
  claim lists_drops(@schedule.starts, @dropped)
  claim every drop in @dropped {
    is_justified(@mission, @schedule.starts, drop.activity, drop.reason)
  }

pub fn make_plan(mission: Mission) -> Plan {
  claim identical(result.mission, mission)
  claim if mission.battery is none { identical(result, finish(mission, first_draft(mission))) }
  claim if mission.battery is not none and is_small(mission) {
    if finish(mission.without_battery(), first_draft(mission.without_battery())) returns other
        and keeps_battery(mission, other.schedule) {
      is_no_worse(mission, other.schedule.starts, result.schedule.starts)
    }
  }

  plan = finish(mission, first_draft(mission))
  if mission.battery is none or plan.dropped.is_empty() { return plan }
  if not is_small(mission) { return plan }

  // The way to a cheap plan may lead through drafts that the battery couldn't pay for.
  unlimited = mission.without_battery()
  draft = first_draft(unlimited)

  // Finishing a draft is slow, and doesn't change its starts if it has every activity.
  if not draft.starts.has(none)
      and not mission.can_afford(least_plan_energy(unlimited, draft.starts)) {
    // The battery wouldn't pay for those starts with any heating, so there's nothing to fall back
    // on.
    prove every other: Schedule {
      if is_safe(unlimited, other) and other.starts == draft.starts {
        not keeps_battery(mission, other)
      }
    }

    return plan
  }

  schedule = finish(unlimited, draft).schedule
  if not mission.can_afford(schedule.energy(mission)) { return plan }
  if finds_no_worse(mission, schedule.starts, plan.schedule.starts) { return plan }
  finish(mission, Draft.of(mission, schedule))
}

// With up to 20 activities, a battery that pays for the unlimited plan never gives a worse choice.
pub proof fn enough_battery_loses_nothing(mission: Mission) {
  require mission.activities.size <= 20 and mission.battery is not none

  claim if make_plan(mission.without_battery()) returns unlimited
      and make_plan(mission) returns plan
      and keeps_battery(mission, unlimited.schedule) {
    is_no_worse(mission, unlimited.schedule.starts, plan.schedule.starts)
  }
}

fn first_draft(mission: Mission) -> Draft {
  arrange(mission, Draft.empty(mission), waiting: mission.by_priority())
}

// Makes a plan of a draft, once no dropped activity can win a place in it.
fn finish(mission: Mission, take draft: Draft) -> Plan {
  claim identical(result.mission, mission)
  claim is_safe(mission, result.schedule)
  claim is_no_worse(mission, old draft.starts, result.schedule.starts)
  claim (old draft.starts).has(none) or result.schedule.starts == old draft.starts

  loop {
    decreases loss(mission, draft.starts)

    (schedule, dropped) = hear_appeals(mission, copy draft)
    proof stays_no_worse(mission, old draft.starts, draft.starts, schedule.starts)

    // The heaters of the finished schedule may happen to serve an activity that an appeal's
    // replanning can't.
    wronged = find_wronged(mission, schedule) else {
      if find_waste(mission, schedule) is not none { panic("the planner wasted heat") }

      // No setpoint is above its zone's highest, and that's above no joint's maximum.
      proof safe_heaters_never_overheat(mission, schedule)
      proof safe_chains_never_jump_ahead(mission, schedule)
      proof safe_plans_withstand_colder_air(mission, schedule)
      return Plan { mission, schedule, dropped }
    }

    fairer = Draft.of(mission, wronged.remedy)
    draft = arrange_around(mission, fairer, wronged.activity, before: schedule.starts)
    proof stays_no_worse(mission, old draft.starts, schedule.starts, draft.starts)
  }
}

// Gives each dropped activity its appeal, until none wins. Returns the schedule that's then left,
// and why each of its drops lost.
fn hear_appeals(mission: Mission, take draft: Draft) -> (Schedule, List<Dropped>) {
  claim is_safe(mission, result.0)
  claim lists_drops(result.0.starts, result.1)
  claim every drop in result.1 {
    is_justified(mission, result.0.starts, drop.activity, drop.reason)
  }

  claim loss(mission, result.0.starts) <= loss(mission, old draft.starts)
  claim is_no_worse(mission, old draft.starts, result.0.starts)
  claim (old draft.starts).has(none) or result.0.starts == old draft.starts

  loop {
    decreases loss(mission, draft.starts)
    invariant (old draft.starts).has(none) or draft.starts == old draft.starts

    // The battery was judged by `economized`, and neither of these can take more.
    schedule = draft.rebalanced(mission).economized(mission, :fewest).schedule()
    if find_breach(mission, schedule) is some(breach) {
      panic("the planner broke the {breach.name} rule")
    }

    (winner, fairer) = match appeals.hear_all(mission, draft) {
      :granted(at, fairer) => (at, fairer)
      :refused(dropped) =>
        first_with_needs(mission, draft, mission.by_priority()) else return (schedule, dropped)
    }

    draft = arrange_around(mission, fairer, winner, before: schedule.starts)
    proof stays_no_worse(mission, old draft.starts, schedule.starts, draft.starts)
  }
}

// Fills up a draft in which an activity has won a place that it didn't have `before`. The winner is
// worth more than all that it displaced, so the rounds above can't go on forever.
fn arrange_around(mission: Mission, take fairer: Draft, winner: Size, before: [Minute?]) -> Draft {
  proved require wins_place(mission, before, fairer.starts, winner)
  claim loss(mission, result.starts) < loss(mission, before)
  claim is_no_worse(mission, before, result.starts)

  fuller = with_follow_ups(mission, fairer, winner)
  proof making_way_gains(mission, before, fuller.starts, winner)
  arrange(mission, fuller, mission.outranked_by(winner))
}
