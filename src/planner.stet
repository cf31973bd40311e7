// Decides which activities run. It takes them in order of priority, and keeps each one that fits.
import ./drafts { Draft }
import ./missions { Mission }
import ./placing
import ./safety { find_breach, is_safe }
import ./schedules { Schedule }

pub type Plan { pub readonly mission: Mission, pub readonly schedule: Schedule }
  claim is_safe(@mission, @schedule)

pub fn make_plan(mission: Mission) -> Plan {
  claim identical(result.mission, mission)

  draft = fill(mission, Draft.empty(mission), mission.by_priority())
  schedule = draft.schedule()
  if find_breach(mission, schedule) is some(breach) {
    panic("the planner broke the {breach.name} rule")
  }

  Plan { mission, schedule }
}

// Adds as many of the waiting activities as will fit, in their order.
fn fill(mission: Mission, take draft: Draft, waiting: [Int]) -> Draft {
  for at in waiting {
    if admit(mission, draft, at) is some(fuller) { draft = fuller }
  }

  draft
}

fn admit(mission: Mission, draft: Draft, at: Size) -> Draft? {
  fuller = try placing.cheapest(mission, draft, at)
  if mission.can_afford(fuller.energy) { fuller } else { none }
}
