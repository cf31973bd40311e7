// Chooses when linked activities start, by trying them all at once. One of them leads, and each of
// its starts stands for an arrangement of the whole group.
import parallel
import ./drafts { Draft }
import ./groups { Group, Pace }
import ./missions { Mission }
import ./placing { Aim, coldest_air, promising_starts, stride }
import ./units { Celsius, Minute, WattMinutes }
import ./waits { open_starts }

// The draft with all of these added, as close to the first as they can be, whatever the battery
// holds.
pub fn place(mission: Mission, draft: Draft, members: [Int], aim: Aim) -> Draft? {
  claim if result is some(fuller) { fuller.keeps(draft) and fuller.has_all(members) }

  best = search(mission, draft, try free_group(mission, draft, members), aim)
    else try search(mission, draft, try fitting_group(mission, draft, members), aim)
  draft.adding_all(mission, members, best.starts)
}

// Each member may start wherever its joints are free, and there's power for its motors.
fn free_group(mission: Mission, draft: Draft, members: [Int]) -> Group? {
  open = members.map(at => draft.free_among(mission, at, open_starts(mission, draft.starts, at)))
  Group.of(mission, members, open)
}

// Each may start wherever its zones can be heated too, which is much slower to find out.
fn fitting_group(mission: Mission, draft: Draft, members: [Int]) -> Group? {
  open = members.map(at => {
    draft.try_starts(mission, at, open_starts(mission, draft.starts, at))
      .filter_map(trial => if trial is :fits(start, _) { Int(start) } else { none })
  })

  Group.of(mission, members, open)
}

// A start for each member, and the draft's energy with them all.
type Fit { starts: List<Minute>, energy: WattMinutes, air: Celsius }

// Samples the leader's starts, and then looks closer, as for one activity.
fn search(mission: Mission, draft: Draft, group: Group, aim: Aim) -> Fit? {
  open = group.lead_starts()
  sample = promising_starts(mission, draft, group.members[0], open)
  rough = best_of(fits_among(mission, draft, group, sample), aim)
  finer = open.filter(start => rough is not some(near) or (start - near.starts[0]).abs() < stride)
  best_of(fits_among(mission, draft, group, finer), aim)
}

fn best_of(fits: [Fit], aim: Aim) -> Fit? {
  match aim {
    :cheapest => fits.min_by(fit => (fit.energy, -fit.air, fit.starts[0]))
    :earliest => fits.min_by(fit => fit.starts[0])
  }
}

fn fits_among(mission: Mission, draft: Draft, group: Group, lead_starts: [Int]) -> List<Fit> {
  parallel
    .map(lead_starts, lead_start => {
      fit_of(mission, draft, group, lead_start, group.members.map(_ => lead_start))
    })
    .filter_map(fit => fit)
}

// Members that move side by side may leave too little power, so they're then tried apart.
fn fit_of(mission: Mission, draft: Draft, group: Group, lead_start: Int, wishes: [Int]) -> Fit? {
  var tried = List<Minute>()
  for pace in Pace.all {
    starts = try group.arrange(mission, lead_start, wishes, pace)
    if starts != tried and draft.adding_all(mission, group.members, starts) is some(fuller) {
      var air: Celsius = 0
      for member, at in group.members {
        air += coldest_air(mission, mission.activities[at], starts[member])
      }

      return Fit { starts, energy: fuller.energy, air }
    }

    tried = starts
  }

  none
}
