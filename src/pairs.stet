// Moves two activities of one zone at once, so that they share a warm-up. Sliding can't find that
// where neither gains by moving alone.
import ./drafts { Draft }
import ./fits { Fit, search, stride, thriftiest_of }
import ./missions { Mission }
import ./placing { adds_no_heat }
import ./units { Minute }
import ./waits { open_starts }

// With no more pairs than this, there's time to judge each by its cheapest heatings.
const few_pairs = 3

// Gives one move to each pair of activities that share a zone.
pub fn share_warm_ups(mission: Mission, take draft: Draft) -> Draft {
  claim result.keeps(old draft)

  pairs = pairs_in(mission, draft)
  for pair in pairs {
    rest = draft.without(mission, pair)
    if adds_no_heat(mission, draft, rest, pair) { continue }

    fits = close_fits(mission, rest, pair)
    best = fits.first() else continue
    starts = if pairs.size <= few_pairs {
      former = draft.starts_of(pair)
      thriftiest = thriftiest_of(mission, rest, pair, former, fits)
      if thriftiest == former { continue }
      thriftiest
    } else {
      if best.energy >= draft.energy { continue }
      copy best.starts
    }

    draft = rest.adding_all(mission, pair, starts) else panic("those starts were tried, and fit")
  }

  draft
}

fn pairs_in(mission: Mission, draft: Draft) -> List<List<Int>> {
  running = draft.running(mission)
  var pairs = List<List<Int>>()
  for turn, at in running {
    zones = mission.zones_of(at)
    for other in running[turn + 1..] {
      if zones.any(zone => mission.activities[other].uses_zone(zone)) { pairs.push([at, other]) }
    }
  }

  pairs
}

// The best few ways to add a pair so that they start together, and the same for each order of
// running back to back, or as nearly as their windows and waits allow. The best of all is first.
fn close_fits(mission: Mission, rest: Draft, pair: [Int]) -> List<Fit> {
  [ours, theirs] = pair.map(
    at => rest.free_among(mission, at, open_starts(mission, rest.starts, at))
  ) else panic("it's a pair")
  (shortest, longest) = (theirs[0] - ours[ours.size - 1], theirs[theirs.size - 1] - ours[0])
  wished: List<Int> = [
    -least_lag(mission, pair[1], pair[0]),
    0,
    least_lag(mission, pair[0], pair[1]),
  ]
  var lags = wished.map(lag => lag.clamp(shortest, longest))
  lags.dedup()
  free = Set.of(theirs)
  lags
    .flat_map(
      lag => fits_at_lag(mission, rest, pair, lag, ours.filter(start => free.has(start + lag)))
    )
    .sorted()
}

// How soon after one activity starts another can, if it has to wait for it to end.
fn least_lag(mission: Mission, earlier: Size, later: Size) -> Int {
  wait =
    mission.activities[later].after.first_where(link => link.activity == earlier)?.min_wait else 0
  mission.activities[earlier].minutes + wait
}

// This many fits are kept for each lag.
const shortlist_size = 4

// Searches the first activity's `open` starts, with the second `lag` behind.
fn fits_at_lag(mission: Mission, rest: Draft, pair: [Int], lag: Int, open: [Int]) -> List<Fit> {
  last = open.last() else return []
  keeps_waits = open_starts(mission, rest.starts_with(pair[..1], [last]), pair[1]).has(last + lag)
  if not keeps_waits { return [] }

  // Every pair gets a search for each lag, so it's kept short. Both activities already run, so a
  // miss drops neither, and there's no need for the starts that touch other movements, or a second
  // try.
  sample = open.chunks(stride).map(chunk => chunk[0]) + [last]
  fits = search(open, sample, :cheapest, :give_up, start => {
    pair_fit(mission, rest, pair, [start, start + lag])
  })

  copy fits.sorted().first_items(shortlist_size)
}

// A pair shares one warm-up, so only the coldest air that either meets counts. After that, a tie
// goes to the earlier starts, where a chain's would go to the air of its other movements.
fn pair_fit(mission: Mission, rest: Draft, pair: [Int], starts: [Minute]) -> Fit? {
  var fit = try Fit.of(mission, rest, pair, starts)
  fit.chills.truncate(1)
  fit
}
