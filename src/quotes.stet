// Says what a zone's cheapest heating would take with one more movement, wherever that starts. The
// day before and after the movement is worked out once, so each start only costs its own minutes.
import parallel
import ./corridors { Demand }
import ./costs { Job }
import ./fronts { Point, least_energy }
import ./thermal { Zone }
import ./units { Minute, Power, Temperature, WattMinutes, Watts, coldest, hottest }

pub type Quoter {
  zone: Zone,
  spare: List<Watts>,
  demands: List<Demand>,
  costs_so_far: List<List<Point>>,
  costs_to_finish: List<List<Point>>,
}

pub fn Quoter.of(zone: Zone, air: [Temperature], spare: [Watts], demands: [Demand]) -> Quoter {
  // The new movement may come after all the others.
  all_day = demands + [Demand { start: 0, end: spare.size, min: coldest, max: hottest }]
  job = Job.of(zone, air, spare, all_day)
  Quoter {
    zone,
    spare,
    demands: all_day,
    costs_so_far: job.costs_so_far(),
    costs_to_finish: job.costs_to_finish(),
  }
}

// It makes no demands of a zone that it doesn't use, but its motors still take power.
pub data Movement { start: Minute, end: Minute, motor_power: Power, demands: List<Demand> }

pub fn Quoter.quote(self, air: [Temperature], movement: Movement) -> WattMinutes {
  (start, end) = (movement.start, movement.end)
  var spare = copy @spare
  for edit watts in spare[start..end] { watts -= movement.motor_power }
  job = Job.of(@zone, air, spare, @demands + movement.demands)

  var costs = job.inside_corridor(end, @costs_to_finish[end])
  for minute in reverse start..end { costs = job.step_back(minute, costs) }

  // The costs so far don't know the new ceilings, but a thermostat keeps under those for free.
  totals = @costs_so_far[start].filter_map(so_far => {
    so_far.energy + try least_energy(costs, -so_far.level)
  })

  totals.min() else panic("a corridor can be followed")
}

// Starts are weighed up in blocks of this many minutes. It only affects the speed.
const block_minutes = 12

// The first of these starts with the lowest quote. `quote` takes a start and an end, and is never
// higher for a part of a movement than for all of it.
pub fn lowest_quoted(
  starts: [Minute],
  minutes: Minute,
  quote: pure fn(Minute, Minute) -> WattMinutes,
) -> Minute {
  // No start in a block costs less than the minutes that all its starts have in common.
  ranks = List.filled_by(starts.size, rank => rank)
  blocks = ranks.group_by(rank => starts[rank] / min(block_minutes, minutes)).values()
  bounds = parallel.map(blocks, block => {
    times = block.map(rank => starts[rank]).sorted()
    Bid { energy: quote(times[times.size - 1], times[0] + minutes), rank: block[0] }
  })

  var best: Bid? = none
  for at in List.filled_by(blocks.size, at => at).sorted_by(at => bounds[at]) {
    if best is some(bid) and bid <= bounds[at] { break }
    var bids = parallel.map(blocks[at], rank => {
      Bid { energy: quote(starts[rank], starts[rank] + minutes), rank }
    })

    if best is some(bid) { bids.push(bid) }
    best = bids.min()
  }

  starts[(best else panic("there's a start")).rank]
}

// `rank` is a position in the starts.
type Bid { energy: WattMinutes, rank: Size }

Bid is Ordered
