// Decides which activities run. It takes them in order of priority, and keeps each one that fits.
import ./appeals { Dropped, is_justified, lists_drops }
import ./drafts { Draft }
import ./missions { Mission }
import ./packing
import ./placing
import ./priorities { find_wronged, is_fair }
import ./progress { keeping_loses_nothing, loss, making_way_gains }
import ./safety { find_breach, is_safe, never_overheats, safe_heaters_never_overheat }
import ./schedules { Schedule }
import ./waste { find_waste, is_thrifty }

pub type Plan {
  pub readonly mission: Mission,
  pub readonly schedule: Schedule,
  pub readonly dropped: List<Dropped>,
}
  claim is_safe(@mission, @schedule)
  claim never_overheats(@mission, @schedule)
  claim is_thrifty(@mission, @schedule)
  claim is_fair(@mission, @schedule)
  claim lists_drops(@schedule.starts, @dropped)
  claim every drop in @dropped {
    is_justified(@mission, @schedule.starts, drop.activity, drop.reason)
  }

pub fn make_plan(mission: Mission) -> Plan {
  claim identical(result.mission, mission)

  var draft = Draft.empty(mission), waiting = mission.by_priority()

  // Each new round keeps one more activity at the cost only of lesser ones, so the rounds end.
  loop {
    decreases loss(mission, draft.starts)

    spec began = draft.starts
    draft = improve(mission, fill(mission, draft, waiting), waiting)
    proof keeping_loses_nothing(mission, began, draft.starts)

    // The battery was judged by the first of these, and the second can't take more.
    schedule = draft.economized(mission).economized(mission, :fewest).schedule()
    if find_breach(mission, schedule) is some(breach) {
      panic("the planner broke the {breach.name} rule")
    }

    // No setpoint is above its zone's highest, and that's above no joint's maximum.
    proof safe_heaters_never_overheat(mission, schedule)
    match appeals.hear_all(mission, draft) {
      :granted(at, fairer) => {
        // The winner is worth more than all that it displaces.
        proof making_way_gains(mission, draft.starts, fairer.starts, at)
        (draft, waiting) = (fairer, mission.outranked_by(at))
      }
      :refused(dropped) => {
        // The heaters of the finished schedule may happen to serve an activity that an appeal's
        // replanning can't.
        wronged = find_wronged(mission, schedule) else {
          if find_waste(mission, schedule) is not none { panic("the planner wasted heat") }
          return Plan { mission, schedule, dropped }
        }

        proof making_way_gains(mission, draft.starts, wronged.remedy.starts, wronged.activity)
        draft = Draft.of(mission, wronged.remedy)
        waiting = mission.outranked_by(wronged.activity)
      }
    }
  }
}

// Adds as many of the waiting activities as will fit, in their order.
fn fill(mission: Mission, take draft: Draft, waiting: [Int]) -> Draft {
  claim result.keeps(old draft)

  for at in waiting {
    if admit(mission, draft, at) is some(fuller) { draft = fuller }
  }

  draft
}

fn admit(mission: Mission, draft: Draft, at: Size) -> Draft? {
  fuller =
    placing.place(mission, draft, at, :cheapest) else try packing.make_room(mission, draft, at)
  if mission.can_afford(fuller.energy) { return fuller }

  slid = placing.slide(mission, fuller)
  if mission.can_afford(slid.energy) { return slid }

  tuned = placing.fine_tune(mission, slid, [at])
  if mission.can_afford(tuned.economized(mission).energy) { tuned } else { none }
}

// Sliding and tuning both go by estimates, so each is undone if the draft's real cost rises.
fn improve(mission: Mission, take draft: Draft, newcomers: [Int]) -> Draft {
  claim result.keeps(old draft)

  slid = placing.slide(mission, copy draft)
  tuned = placing.fine_tune(mission, copy slid, newcomers)
  var choices: List<Draft> = [tuned, slid, draft]
  choices.dedup()
  choices.min_by(choice => choice.economized(mission).energy) else panic("there's a choice")
}
