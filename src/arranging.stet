// Fills a draft with waiting activities, and moves them about to save energy. `arrange` goes
// through these stages in order:
//
// 1. `fill_by_priority` admits the activities of one priority after another.
// 2. `settle` slides and tunes them, and hears the appeals of those that were left out. That's done
//    after the last priority, and after any other that leaves out an activity that might fit.
// 3. `pair_up` moves two activities at once, to share a warm-up.
//
// If an appeal is then won, it starts again with the priorities below the winner's.
import parallel
import ./admissions { admit, first_winner, first_with_pauses, with_follow_ups }
import ./drafts { Draft }
import ./last_chances { LastChances }
import ./missions { Mission }
import ./packing
import ./pairs { share_warm_ups }
import ./placing
import ./progress { is_no_worse, keeping_loses_nothing, loss, making_way_gains, stays_no_worse }

pub fn arrange(mission: Mission, take draft: Draft, take waiting: List<Int>) -> Draft {
  claim loss(mission, result.starts) <= loss(mission, old draft.starts)
  claim is_no_worse(mission, old draft.starts, result.starts)

  loop {
    decreases loss(mission, draft.starts)

    filled = fill_by_priority(mission, copy draft, waiting)
    proof stays_no_worse(mission, old draft.starts, draft.starts, filled.starts)
    paired = pair_up(mission, filled) else return filled
    proof keeping_loses_nothing(mission, filled.starts, paired.starts)

    // Pairing mustn't close a slot that a dropped activity could have, and it often opens one.
    earlier = first_winner(mission, filled, mission.by_priority())
    spec heard = if earlier is none { paired.starts } else { filled.starts }
    (at, fairer) =
      earlier else first_winner(mission, paired, mission.by_priority()) else return paired
    (draft, waiting) = (with_follow_ups(mission, fairer, at), mission.outranked_by(at))
    proof making_way_gains(mission, heard, draft.starts, at)
  }
}

// Adds as many of the waiting activities as will fit, in their order. Lesser ones may move the
// others, so none is placed until each that has been left out has had its appeal.
pub fn fill_by_priority(mission: Mission, take draft: Draft, waiting: [Int]) -> Draft {
  claim loss(mission, result.starts) <= loss(mission, old draft.starts)
  claim is_no_worse(mission, old draft.starts, result.starts)

  var newcomers = List<Int>(), last_chances = LastChances.of(mission)
  for peers in waiting.chunks_by(at => mission.activities[at].priority) {
    invariant is_no_worse(mission, old draft.starts, draft.starts)

    // Settling is slow, and can't help an activity that wouldn't fit in an empty day.
    if newcomers.any(at => draft.starts[at] is none and packing.fits_alone(mission, at)) {
      spec before = draft.starts
      draft = settle(mission, draft, newcomers)
      proof stays_no_worse(mission, old draft.starts, before, draft.starts)
      newcomers.clear()

      spec settled = draft.starts
      draft = last_chances.give(mission, draft, mission.outranking(peers[0]))
      proof keeping_loses_nothing(mission, settled, draft.starts)
    }

    for at in peers {
      fuller = admit(mission, draft, at) else continue
      proof keeping_loses_nothing(mission, draft.starts, fuller.starts)
      draft = fuller
    }

    newcomers.extend(peers)
  }

  settle(mission, draft, newcomers)
}

// Improves a draft, and adds each of the newcomers that was left out but then wins its appeal.
pub fn settle(mission: Mission, take draft: Draft, newcomers: [Int]) -> Draft {
  claim loss(mission, result.starts) <= loss(mission, old draft.starts)
  claim is_no_worse(mission, old draft.starts, result.starts)

  loop {
    decreases loss(mission, draft.starts)

    improved = slide_and_tune(mission, copy draft, newcomers)
    proof keeping_loses_nothing(mission, draft.starts, improved.starts)
    proof stays_no_worse(mission, old draft.starts, draft.starts, improved.starts)
    (at, fairer) = first_winner(mission, improved, newcomers)
      else first_with_pauses(mission, improved, newcomers)
      else return improved
    draft = with_follow_ups(mission, fairer, at)
    proof making_way_gains(mission, improved.starts, draft.starts, at)
  }
}

// Sliding and tuning both go by estimates, so each is undone if the draft's real cost rises.
fn slide_and_tune(mission: Mission, take draft: Draft, newcomers: [Int]) -> Draft {
  claim result.keeps(old draft)

  slid = placing.slide(mission, placing.trade_groups(mission, copy draft, newcomers))
  tuned = placing.fine_tune(mission, copy slid, newcomers)
  var choices: List<Draft> = [tuned, slid, draft]
  choices.dedup()
  if choices is [only] { return only }
  choices.min_by(choice => choice.economized(mission).energy) else panic("there's a choice")
}

// Shares more warm-ups, if that lowers the draft's real cost.
pub fn pair_up(mission: Mission, draft: Draft) -> Draft? {
  claim if result is some(cheaper) { cheaper.keeps(draft) }

  paired = share_warm_ups(mission, copy draft)
  moved = draft.running(mission).filter(at => paired.starts[at] != draft.starts[at])
  if moved.is_empty() { return none }

  improved = slide_and_tune(mission, paired, moved)
  (before, after) =
    parallel.both_complete(() => draft.rebalanced(mission), () => improved.rebalanced(mission))
  if after.energy < before.energy { improved } else { none }
}
