// Rearranges a draft for an activity that doesn't fit, since each earlier activity took the start
// that suited it alone. Nothing that the draft has is ever dropped to make room.
import ./chains
import ./drafts { Draft }
import ./fits { Aim }
import ./groups { Group }
import ./missions { Activity, Mission }
import ./placing { place, place_all, running_with }
import ./waits { with_missing_needs }

// Takes out more and more of the other activities, and puts them back around the new one and
// whatever it needs. Linked activities are always taken out together, so that they can move.
pub fn make_room(mission: Mission, draft: Draft, at: Size) -> Draft? {
  require at < draft.starts.size
  claim if result is some(packed) { packed.keeps(draft) and packed.starts[at] is not none }

  if not fits_alone(mission, at) { return none }

  added = with_missing_needs(mission, draft.starts, at)
  for group in in_the_way_of(mission, draft, added) {
    // Even with nothing taken out, another of the newcomers may do better as their leader.
    if group.is_empty() and added.size == 1 { continue }
    (cleared, waiting) = (draft.without(mission, group), group + copy added)
    for order in Order.all {
      in_turn = waiting.sorted_by(next => urgency(mission.activities[next], order))
      if place_all(mission, copy cleared, in_turn, order.aim) is some(packed) { return packed }
    }
  }

  none
}

// The same for a follow-up, but its own chain goes back first, with pauses to warm up in.
pub fn make_room_with_pauses(mission: Mission, draft: Draft, at: Size) -> Draft? {
  require at < draft.starts.size
  claim if result is some(packed) { packed.keeps(draft) and packed.starts[at] is not none }

  if mission.activities[at].after.is_empty() or not fits_alone(mission, at) { return none }

  added = with_missing_needs(mission, draft.starts, at)
  groups = in_the_way_of(mission, draft, added)
  chain = groups[0] + copy added

  // Where it's only the battery that keeps the chain out, sliding has already tried pauses.
  close = chains.place(mission, draft.without(mission, groups[0]), chain, :cheapest)
  if close is some(packed) and not mission.can_afford(packed.energy) { return none }

  for group in groups {
    paused = chains.place_with_pauses(mission, draft.without(mission, group), chain) else continue
    if place_all(mission, paused, group, :cheapest) is some(packed) { return packed }
  }

  none
}

// More and more of a draft's activities, beginning with just those that are linked with the new
// ones.
fn in_the_way_of(mission: Mission, draft: Draft, added: [Int]) -> List<List<Int>> {
  newcomers = added.map(next => mission.activities[next])
  in_window = newcomers.flat_map(activity => {
    draft.running_between(mission, activity.earliest_start, activity.latest_end)
  })

  on_its_joints = in_window.filter(other => {
    newcomers.any(activity => mission.activities[other].shares_joint(activity))
  })

  in_the_way: List<List<Int>> = [[], on_its_joints, in_window, draft.running(mission)]
  var groups = in_the_way.map(others => running_with(mission, draft, others + copy added))
  groups.dedup()
  groups
}

// Whether it and each that it needs would have a start as the only activity, whatever the battery
// holds, and their windows allow their waits.
pub fn fits_alone(mission: Mission, at: Size) -> Bool {
  empty = Draft.empty(mission)
  members = with_missing_needs(mission, empty.starts, at)
  Group.of(mission, members, members.map(member => mission.activities[member].starts())) is not none
    and members.all(member => place(mission, empty, member, :earliest) is not none)
}

// Which activity of a group is put back first, and the start that each one is given.
table Order     | aim: Aim {
  fewest_starts | :cheapest
  due_soonest   | :earliest
  ready_soonest | :earliest
}

// The lowest is placed first.
fn urgency(activity: Activity, order: Order) -> Int {
  match order {
    :fewest_starts => activity.latest_start() - activity.earliest_start
    :due_soonest => activity.latest_end
    :ready_soonest => activity.earliest_start
  }
}
