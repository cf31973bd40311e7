// In a small mission, activities that were left out get two more chances before lesser ones are
// placed. These are the last that they'd have in a mission without the lesser ones: being paired
// up, and falling back on a draft that's made without the battery's limit.
//
// `make_plan` has such a fallback too, but only for the whole mission. By itself it isn't enough:
// one lesser activity that the battery can't pay for as well makes the whole unlimited plan too
// dear, and would cost a greater one its place.
import ./arranging { fill_by_priority, pair_up, settle }
import ./drafts { Draft }
import ./missions { Mission }

// A small mission gets these last chances, and `make_plan`'s fallback. A larger one would take too
// long to pair up between priorities, or to plan again without its battery.
pub fn is_small(mission: Mission) -> Bool { mission.activities.size <= max_small_activities }

const max_small_activities = 20

// Which of them are still on offer.
pub type LastChances { may_pair_up: Bool, may_fall_back: Bool }

pub fn LastChances.of(mission: Mission) -> LastChances {
  LastChances {
    may_pair_up: is_small(mission),
    may_fall_back: is_small(mission) and mission.battery is not none,
  }
}

// `greater` is every activity that has had its turn.
pub fn LastChances.give(edit self, mission: Mission, take draft: Draft, greater: [Int]) -> Draft {
  claim result.keeps(old draft)

  if @may_pair_up { draft = pair_up_for(mission, draft, greater) }
  if not @may_fall_back or greater.all(at => draft.starts[at] is not none) { return draft }

  unlimited = unlimited_draft(mission, greater)
  if not mission.can_afford(unlimited.energy) {
    // A later one would have these activities and more to pay for, so it isn't worth making.
    @may_fall_back = false
    return draft
  }

  if unlimited.has_more_than(draft) { unlimited } else { draft }
}

// Pairs up, but only for as long as that wins a place for one of these activities.
fn pair_up_for(mission: Mission, take draft: Draft, these: [Int]) -> Draft {
  claim result.keeps(old draft)

  loop {
    left_out = these.filter(at => draft.starts[at] is none)
    if left_out.is_empty() { return draft }
    paired = pair_up(mission, draft) else return draft
    fuller = settle(mission, paired, left_out)
    if not fuller.has_more_than(draft) { return draft }
    draft = fuller
  }
}

// The best draft that's found for just these activities with no battery limit, at its real cost.
fn unlimited_draft(mission: Mission, these: [Int]) -> Draft {
  unlimited = mission.without_battery()
  filled = fill_by_priority(unlimited, Draft.empty(unlimited), these)
  (pair_up(unlimited, filled) else filled).rebalanced(unlimited)
}
