// Moves two activities of one zone at once, so that they share a warm-up. Sliding can't find that
// where neither gains by moving alone.
import parallel
import ./drafts { Draft }
import ./missions { Mission }
import ./placing { adds_no_heat, coldest_air, stride }
import ./pricing { least_heats }
import ./units { Celsius, Minute, WattMinutes }
import ./waits { open_starts }

// With no more pairs than this, there's time to judge each by its cheapest heatings.
const few_pairs = 3

// Gives one move to each pair of activities that share a zone.
pub fn share_warm_ups(mission: Mission, take draft: Draft) -> Draft {
  claim result.keeps(old draft)

  pairs = pairs_in(mission, draft)
  for pair in pairs {
    rest = draft.without(mission, pair)
    if adds_no_heat(mission, draft, rest, pair) { continue }

    fits = close_fits(mission, rest, pair)
    best = fits.first() else continue
    starts = if pairs.size <= few_pairs {
      thriftier_starts(mission, draft, pair, fits) else continue
    } else {
      if best.energy >= draft.energy { continue }
      copy best.starts
    }

    draft = rest.adding_all(mission, pair, starts) else panic("those starts were tried, and fit")
  }

  draft
}

fn pairs_in(mission: Mission, draft: Draft) -> List<List<Int>> {
  running = draft.running(mission)
  var pairs = List<List<Int>>()
  for turn, at in running {
    zones = mission.zones_of(at)
    for other in running[turn + 1..] {
      if zones.any(zone => mission.activities[other].uses_zone(zone)) { pairs.push([at, other]) }
    }
  }

  pairs
}

// The draft's energy with a pair at these starts, and how far below zero the air gets as they move.
// Less is better, and the first field matters most.
type Fit { energy: WattMinutes, chill: Celsius, starts: List<Minute> }

Fit is Ordered

// The best few ways to add a pair so that they start together, and the same for each order of
// running back to back, or as nearly as their windows and waits allow. The best of all is first.
fn close_fits(mission: Mission, rest: Draft, pair: [Int]) -> List<Fit> {
  [ours, theirs] = pair.map(
    at => rest.free_among(mission, at, open_starts(mission, rest.starts, at))
  ) else panic("it's a pair")
  (shortest, longest) = (theirs[0] - ours[ours.size - 1], theirs[theirs.size - 1] - ours[0])
  wished: List<Int> = [
    -least_lag(mission, pair[1], pair[0]),
    0,
    least_lag(mission, pair[0], pair[1]),
  ]
  var lags = wished.map(lag => lag.clamp(shortest, longest))
  lags.dedup()
  free = Set.of(theirs)
  lags
    .flat_map(
      lag => fits_at_lag(mission, rest, pair, lag, ours.filter(start => free.has(start + lag)))
    )
    .sorted()
}

// How soon after one activity starts another can, if it has to wait for it to end.
fn least_lag(mission: Mission, earlier: Size, later: Size) -> Int {
  wait =
    mission.activities[later].after.first_where(link => link.activity == earlier)?.min_wait else 0
  mission.activities[earlier].minutes + wait
}

// This many fits are kept for each lag.
const shortlist_size = 4

// Samples the first activity's `open` starts and then looks closer, with the second `lag` behind.
fn fits_at_lag(mission: Mission, rest: Draft, pair: [Int], lag: Int, open: [Int]) -> List<Fit> {
  last = open.last() else return []
  keeps_waits = open_starts(mission, rest.starts_with(pair[..1], [last]), pair[1]).has(last + lag)
  if not keeps_waits { return [] }

  sample = open.chunks(stride).map(chunk => chunk[0]) + [last]
  near = fits_among(mission, rest, pair, lag, sample).min()?.starts[0] else return []
  finer = open.filter(start => (start - near).abs() < stride)
  copy fits_among(mission, rest, pair, lag, finer).sorted().first_items(shortlist_size)
}

fn fits_among(mission: Mission, rest: Draft, pair: [Int], lag: Int, open: [Int]) -> List<Fit> {
  parallel
    .map(open, start => fit_of(mission, rest, pair, [start, start + lag]))
    .filter_map(fit => fit)
}

fn fit_of(mission: Mission, rest: Draft, pair: [Int], starts: [Minute]) -> Fit? {
  fuller = try rest.adding_all(mission, pair, starts)
  airs =
    [0, 1].map(member => coldest_air(mission, mission.activities[pair[member]], starts[member]))
  Fit { energy: fuller.energy, chill: -min(airs[0], airs[1]), starts }
}

// The starts of the fit whose cheapest heatings take least, if that's less than in the draft.
fn thriftier_starts(mission: Mission, draft: Draft, pair: [Int], fits: [Fit]) -> List<Minute>? {
  zones = mission.zones_used_by(pair)
  choices = [copy draft.starts] + fits.map(fit => draft.starts_with(pair, fit.starts))
  heats = parallel.map(choices, planned => least_heats(mission, planned, zones).sum())
  best = try heats.find_min_by(heat => heat)
  if best == 0 { none } else { fits[best - 1].starts }
}
