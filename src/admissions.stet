// The ways that an activity gets into a draft, together with all that it needs. `admit` gives it
// its own turn, `first_winner` an appeal with lower priorities gone, and `first_with_pauses` a last
// resort.
import ./appeals
import ./budgets { is_out_of_reach, pays_for_motors }
import ./chains
import ./drafts { Draft }
import ./missions { Mission }
import ./packing
import ./placing
import ./priorities { displaced_by }
import ./progress { wins_place }
import ./waits { with_missing_needs }

// Adds an activity together with all that it needs, or else nothing. So no need takes a turn ahead
// of its own priority, unless its follow-up runs.
pub fn admit(mission: Mission, draft: Draft, at: Size) -> Draft? {
  claim if result is some(fuller) { fuller.keeps(draft) and fuller.starts[at] is not none }

  added = try worth_adding(mission, draft, at)
  fuller = placing.place_all(mission, copy draft, added, :cheapest)
    else try packing.make_room(mission, draft, at)
  within_battery(mission, fuller, added)
}

// Gives the follow-ups of an appeal's winner the turns that they missed. Lesser ones are still to
// come.
pub fn with_follow_ups(mission: Mission, take draft: Draft, winner: Size) -> Draft {
  claim result.keeps(old draft)

  for at in mission.by_priority() {
    follower = mission.activities[at]
    if follower.priority > mission.activities[winner].priority { break }
    if follower.needs.has(winner) { draft = admit(mission, draft, at) else continue }
  }

  draft
}

// One of these that wins its appeal, and a draft that has it. It works out no reasons for the rest.
pub fn first_winner(mission: Mission, draft: Draft, among: [Int]) -> (Size, Draft)? {
  claim if result is some((at, fairer)) { wins_place(mission, draft.starts, fairer.starts, at) }

  appeals.first_granted(mission, draft, among) else first_with_needs(mission, draft, among)
}

// The appeal of a follow-up whose needs aren't all running. This is the first of these that fits
// together with them once lower priorities are gone, and a draft that has them all.
pub fn first_with_needs(mission: Mission, draft: Draft, among: [Int]) -> (Size, Draft)? {
  require draft.starts.size == mission.activities.size
  claim if result is some((at, fairer)) { wins_place(mission, draft.starts, fairer.starts, at) }

  for at in among {
    needs = mission.activities[at].needs
    if needs.all(need => draft.starts[need] is not none) { continue }

    displaced = displaced_by(mission, draft.starts, at, spared: needs)
    added = worth_adding(mission, draft, at, displaced) else continue
    cleared = draft.without(mission, displaced)
    fuller = placing.place_all(mission, copy cleared, added, :cheapest)
      else chains.place_with_pauses(mission, cleared, added)
      else continue
    if not mission.can_afford(fuller.energy) and is_out_of_reach(mission, cleared, added) {
      continue
    }

    tuned = placing.fine_tune(mission, fuller, added)
    if tuned.is_affordable(mission) { return (at, tuned) }
  }

  none
}

// The first of these follow-ups that fits once its chain has pauses, and a draft that has it. That
// may move many others, so it's a last resort.
pub fn first_with_pauses(mission: Mission, draft: Draft, among: [Int]) -> (Size, Draft)? {
  require draft.starts.size == mission.activities.size
  claim if result is some((at, fuller)) { wins_place(mission, draft.starts, fuller.starts, at) }

  for at in among {
    added = worth_adding(mission, draft, at) else continue
    fuller = packing.make_room_with_pauses(mission, draft, at) else continue
    if within_battery(mission, fuller, added) is some(paid_for) { return (at, paid_for) }
  }

  none
}

// An activity, and then all that it's missing. It's none if the draft already has it, or if there's
// no point in looking for their starts, even once the `displaced` activities are gone.
fn worth_adding(mission: Mission, draft: Draft, at: Size, displaced: [Int] = []) -> List<Int>? {
  claim if result is some(added) { draft.starts[at] is none and added.has(at) }

  if draft.starts[at] is not none { return none }
  added = with_missing_needs(mission, draft.starts, at)

  // A need that has had its own turn and was left out would do no better with a follow-up in tow.
  if added.any(need => mission.turn_of(need) < mission.turn_of(at)) { return none }

  staying = draft.running(mission).filter(other => not displaced.has(other))
  if pays_for_motors(mission, staying + copy added) { added } else { none }
}

// Slides and tunes a draft as far as it takes for the battery to pay for it. An activity has just
// been `added`, and then whatever it was missing.
fn within_battery(mission: Mission, take fuller: Draft, added: [Int]) -> Draft? {
  claim if result is some(paid_for) { paid_for.keeps(old fuller) }

  at = added[0]
  if mission.can_afford(fuller.energy) { return fuller }

  slid = placing.slide(mission, placing.trade_groups(mission, fuller, [at]))
  if mission.can_afford(slid.energy) { return slid }

  // Tuning is slow, and moves none of the others unless this one needs them.
  moves_others = mission.activities[at].needs.any(need => not added.has(need))
  if not moves_others and is_out_of_reach(mission, slid.without(mission, added), added) {
    return none
  }

  tuned = placing.fine_tune(mission, slid, added)
  if tuned.is_affordable(mission) { tuned } else { none }
}
