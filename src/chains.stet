// Chooses when linked activities start, by trying them all at once. One of them leads, and each of
// its starts stands for an arrangement of the whole group.
import parallel
import ./drafts { Draft }
import ./groups { Group, Pace }
import ./missions { Mission }
import ./placing { Aim, coldest_air, promising_starts, stride }
import ./units { Celsius, Minute, WattMinutes }
import ./waits { linked_with, open_starts }

// The draft with all of these added, as close to the first as they can be, whatever the battery
// holds.
pub fn place(mission: Mission, draft: Draft, members: [Int], aim: Aim) -> Draft? {
  claim if result is some(fuller) { fuller.keeps(draft) and fuller.has_all(members) }

  var search = Search { mission, draft, group: try free_group(mission, draft, members) }
  best = search.best(aim) else {
    search.group = try fitting_group(mission, draft, members)
    try search.best(aim)
  }

  draft.adding_all(mission, members, best.starts)
}

// The draft with one activity moved to a cheaper start, and those that it's linked with pushed or
// pulled along as far as their waits require.
pub fn drag_for_gain(mission: Mission, draft: Draft, at: Size) -> Draft? {
  claim if result is some(moved) { moved.keeps(draft) and moved.energy < draft.energy }

  members = linked_with(mission, [at], among: draft.running(mission)).keys()
  if members.size == 1 { return none }
  rest = draft.without(mission, members)
  motors = members.sum(member => mission.activities[member].motor_energy())
  if draft.energy == rest.energy + motors { return none }

  former = members.map(member => Int(draft.starts[member] else panic("it's running")))
  search = Search { mission, draft: rest, group: try free_group(mission, rest, members), former }
  moved = try rest.adding_all(mission, members, (try search.best(:cheapest)).starts)
  if moved.energy < draft.energy { moved } else { none }
}

// Each member may start wherever its joints are free, and there's power for its motors.
fn free_group(mission: Mission, draft: Draft, members: [Int]) -> Group? {
  open = members.map(at => draft.free_among(mission, at, open_starts(mission, draft.starts, at)))
  Group.of(mission, members, open)
}

// Each may start wherever its zones can be heated too, which is much slower to find out.
fn fitting_group(mission: Mission, draft: Draft, members: [Int]) -> Group? {
  open = members.map(at => {
    draft.try_starts(mission, at, open_starts(mission, draft.starts, at))
      .filter_map(trial => if trial is :fits(start, _) { Int(start) } else { none })
  })

  Group.of(mission, members, open)
}

// A start for each member, the draft's energy with them all, and how far below zero the air gets in
// each movement, from the coldest on.
type Fit { starts: List<Minute>, energy: WattMinutes, chills: List<Celsius> }

// Looks for room for a group in a draft. The members that follow the leader stay as near as they
// can to their `former` starts, or else to the leader.
type Search { mission: read Mission, draft: read Draft, group: Group, former: List<Int>? = none }

// Samples the leader's starts, and then looks closer, as for one activity.
fn Search.best(self, aim: Aim) -> Fit? {
  open = @group.lead_starts()
  rough = best_of(@fits_among(promising_starts(@mission, @draft, @group.members[0], open)), aim)
  finer = open.filter(start => rough is not some(near) or (start - near.starts[0]).abs() < stride)
  best_of(@fits_among(finer), aim)
}

fn best_of(fits: [Fit], aim: Aim) -> Fit? {
  match aim {
    :cheapest => fits.min_by(fit => (fit.energy, fit.chills[..], fit.starts[0]))
    :earliest => fits.min_by(fit => fit.starts[0])
  }
}

fn Search.fits_among(self, lead_starts: [Int]) -> List<Fit> {
  parallel.map(lead_starts, lead_start => @fit_at(lead_start)).filter_map(fit => fit)
}

// Members that move side by side may leave too little power, so they're then tried apart.
fn Search.fit_at(self, lead_start: Int) -> Fit? {
  wishes = @former else @group.members.map(_ => lead_start)
  var tried = List<Minute>()
  for pace in Pace.all {
    starts = try @group.arrange(@mission, lead_start, wishes, pace)
    if starts != tried and @draft.adding_all(@mission, @group.members, starts) is some(fuller) {
      chills = List.filled_by(starts.size, member => {
        -coldest_air(@mission, @mission.activities[@group.members[member]], starts[member])
      })

      return Fit { starts, energy: fuller.energy, chills: chills.sorted().reversed() }
    }

    tried = starts
  }

  none
}
