// Rearranges a draft for an activity that doesn't fit, since each earlier activity took the start
// that suited it alone. Nothing that the draft has is ever dropped to make room.
import ./drafts { Draft }
import ./missions { Activity, Mission }
import ./placing { Aim, place, place_all }

// Takes out more and more of the other activities, and puts them back around the new one.
pub fn make_room(mission: Mission, draft: Draft, at: Size) -> Draft? {
  require at < draft.starts.size
  claim if result is some(packed) { packed.keeps(draft) and packed.starts[at] is not none }

  if not fits_alone(mission, at) { return none }

  activity = mission.activities[at]
  in_window = draft.running_between(mission, activity.earliest_start, activity.latest_end)
  on_its_joints = in_window.filter(other => mission.activities[other].shares_joint(activity))

  var groups: List<List<Int>> = [on_its_joints, in_window, draft.running(mission)]
  groups.dedup()
  for group in groups {
    if group.is_empty() { continue }
    (cleared, waiting) = (draft.without(mission, group), group + [at])
    for order in Order.all {
      in_turn = waiting.sorted_by(next => urgency(mission.activities[next], order))
      if place_all(mission, copy cleared, in_turn, order.aim) is some(packed) { return packed }
    }
  }

  none
}

// Whether it would have a start if it were the only activity, whatever the battery holds.
pub fn fits_alone(mission: Mission, at: Size) -> Bool {
  place(mission, Draft.empty(mission), at, :earliest) is not none
}

// Which activity of a group is put back first, and the start that each one is given.
table Order     | aim: Aim {
  fewest_starts | :cheapest
  due_soonest   | :earliest
  ready_soonest | :earliest
}

// The lowest is placed first.
fn urgency(activity: Activity, order: Order) -> Int {
  match order {
    :fewest_starts => activity.latest_start() - activity.earliest_start
    :due_soonest => activity.latest_end
    :ready_soonest => activity.earliest_start
  }
}
