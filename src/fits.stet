// The search for starts, which placing.stet uses for one activity, chains.stet for a linked group
// and pairs.stet for two that might share a warm-up. One activity leads, and each of its starts
// stands for a start of them all. The search samples those, and then looks closer.
//
// Its callers differ in the sample, in their `SecondTry`, and in a few ties. Each difference
// decides some plans, and has its reason where it's made.
import parallel
import ./drafts { Draft }
import ./missions { Activity, Mission }
import ./pricing { least_heats }
import ./units { Celsius, Minute, WattMinutes }

// One way to add some activities to a draft. Less is better, and the first field matters most.
pub data Fit {
  // The whole draft's, with its quick heatings.
  energy: WattMinutes,
  // How far below zero the air gets in each movement, from the coldest on. Warmer air leaves more
  // room for a wrong forecast.
  chills: List<Celsius>,
  // The leader's is first.
  starts: List<Minute>,
}

pub Fit is Ordered

// It's none if the draft has no room for these activities at these starts, whatever the battery
// holds. Their waits aren't looked at.
pub fn Fit.of(mission: Mission, draft: Draft, members: [Int], starts: [Minute]) -> Fit? {
  fuller = try draft.adding_all(mission, members, starts)
  var chills = List.filled_by(members.size, member => {
    -coldest_air(mission, mission.activities[members[member]], starts[member])
  })

  chills.sort()
  chills.reverse()
  Fit { energy: fuller.energy, chills, starts }
}

pub fn Fit.lead_start(self) -> Minute { @starts[0] }

fn coldest_air(mission: Mission, activity: Activity, start: Minute) -> Celsius {
  mission.air[start..=start + activity.minutes].min() else panic("a movement has a start")
}

pub type Aim = cheapest | earliest

pub fn best_of(fits: [Fit], aim: Aim) -> Fit? {
  match aim {
    :cheapest => fits.min()
    :earliest => fits.min_by(fit => fit.lead_start())
  }
}

// The fits at these starts, in the same order. Nearly all of the planner's time goes here, so it
// uses every core.
pub fn fits_among(lead_starts: [Int], fit_at: pure fn(Minute) -> Fit?) -> List<Fit> {
  parallel.map(lead_starts, start => fit_at(start)).filter_map(fit => fit)
}

// The same, for one activity by itself.
pub fn lone_fits(mission: Mission, draft: Draft, at: Size, starts: [Int]) -> List<Fit> {
  fits_among(starts, start => Fit.of(mission, draft, [at], [start]))
}

// Where to look if nothing in the sample fits.
pub type SecondTry =
  | every_start
  | near(Minute)
  | spread  // Near the best of a second sample, which has only open starts.
  | give_up

// The fits at those of the `open` starts that are near the best of the `sample`, earliest first.
pub fn search(
  open: [Int],
  sample: [Int],
  aim: Aim,
  second_try: SecondTry,
  fit_at: pure fn(Minute) -> Fit?,
) -> List<Fit> {
  rough = best_of(fits_among(sample, fit_at), aim)?.lead_start() else match second_try {
    :every_start => return fits_among(open, fit_at)
    :near(start) => start
    :spread => best_of(fits_among(spread(open), fit_at), aim)?.lead_start() else return []
    :give_up => return []
  }

  fits_among(starts_near(open, rough), fit_at)
}

// Cost changes slowly through the day, so a sample's starts are this many minutes apart.
pub const stride = 15

pub fn starts_near(open: [Int], rough: Minute) -> List<Int> {
  open.filter(start => (start - rough).abs() < stride)
}

// A sample of the `open` starts' span, with its ends and the starts that touch another movement.
pub fn promising_starts(mission: Mission, draft: Draft, at: Size, open: [Int]) -> List<Int> {
  (some(first), some(last)) = (open.first(), open.last()) else return []
  minutes = mission.activities[at].minutes
  var starts: List<Int> = [last]
  for start in first..last by stride { starts.push(start) }
  for other_at, other in mission.activities {
    other_start = draft.starts[other_at] else continue
    for start in [other_start - minutes, other_start + other.minutes] {
      if first <= start <= last { starts.push_unique(start) }
    }
  }

  starts
}

// A spread has about this many starts. It only trades time for misses.
const spread_size = 40

pub fn spread(open: [Int]) -> List<Int> {
  open.chunks(open.size.ceil_div(spread_size)).map(chunk => chunk[0])
}

// Of a group's `former` starts and a shortlist of others, those whose cheapest heatings take least.
// A fit's quick heatings never coast, so they may favor another. The first wins a tie, so the group
// only moves for a gain. `rest` is the draft without it.
pub fn thriftiest_of(
  mission: Mission,
  rest: Draft,
  members: [Int],
  former: [Minute],
  shortlist: [Fit],
) -> List<Minute> {
  var choices: List<List<Minute>> = [former]
  for fit in shortlist { choices.push_unique(fit.starts) }

  zones = mission.zones_used_by(members)
  heats = parallel.map(choices, starts => {
    least_heats(mission, rest.starts_with(members, starts), zones).sum()
  })

  choices[heats.find_min_by(heat => heat) else panic("there's a choice")]
}
