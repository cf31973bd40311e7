// Rearranges a draft for an activity that doesn't fit, since each earlier activity took the start
// that suited it alone. Nothing that the draft has is ever dropped to make room.
import ./drafts { Draft }
import ./missions { Activity, Mission }
import ./placing { Aim, place }

// Takes out more and more of the other activities, and puts them back around the new one.
pub fn make_room(mission: Mission, draft: Draft, at: Size) -> Draft? {
  if place(mission, Draft.empty(mission), at, :earliest) is none { return none }

  activity = mission.activities[at]
  running = draft.running(mission)
  in_window = running.filter(other => runs_in_window(mission, draft, other, activity))
  on_its_joints = in_window.filter(other => mission.activities[other].shares_joint(activity))

  var groups: List<List<Int>> = [on_its_joints, in_window, running]
  groups.dedup()
  for group in groups {
    if group.is_empty() { continue }
    (cleared, waiting) = (draft.without(mission, group), group + [at])
    for aim in Aim.all {
      if pack(mission, copy cleared, waiting, aim) is some(packed) { return packed }
    }
  }

  none
}

fn runs_in_window(mission: Mission, draft: Draft, at: Size, window: Activity) -> Bool {
  draft.starts[at] is some(start)
    and start < window.latest_end
    and window.earliest_start < start + mission.activities[at].minutes
}

fn pack(mission: Mission, take draft: Draft, group: [Int], aim: Aim) -> Draft? {
  for at in group.sorted_by(at => urgency(mission.activities[at], aim)) {
    draft = try place(mission, draft, at, aim)
  }

  draft
}

// The lowest is placed first: the one with the fewest starts to choose from, or else, when packing
// end to end, the one that's due soonest.
fn urgency(activity: Activity, aim: Aim) -> Int {
  match aim {
    :cheapest => activity.latest_start() - activity.earliest_start
    :earliest => activity.latest_end
  }
}
