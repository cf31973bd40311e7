// Says what a zone's cheapest heating would take with one more movement, wherever that starts. The
// day before and after the movement is worked out once, so each start only costs its own minutes,
// and those since its stage began.
import parallel
import ./corridors { Course, Demand }
import ./costs { Costs, Job, stage_minutes, undercuts_so_far }
import ./fronts { Point, least_energy }
import ./thermal { Zone }
import ./units { Minute, Power, Temperature, WattMinutes, Watts, coldest, hottest }

pub type Quoter {
  pub readonly zone: Zone,
  pub readonly spare: List<Watts>,
  demands: List<Demand>,
  // Whatever would take more than this is quoted at just this much.
  cap: WattMinutes,
  costs_so_far: List<List<Point>>,
  costs_to_finish: List<Costs>,
}

// The course is one that the zone could take, and none of the costs that are kept is above its own.
pub spec fn Quoter.knows(self, air: [Temperature], course: Course) -> Bool {
  course.is_possible(@zone, air, @spare)
    and course.meets(@demands)
    and (course.milliwatt_minutes(@zone, 0) >= @cap.units or every stage, costs in @costs_so_far {
      undercuts_so_far(@zone, course, stage * stage_minutes, costs)
    })
    and every minute, costs in @costs_to_finish { costs.undercut(@zone, air, course, minute) }
}

pub fn Quoter.of(
  zone: Zone,
  air: [Temperature],
  spare: [Watts],
  demands: [Demand],
  latest_start: Minute,
  cap: WattMinutes,
) -> Quoter {
  claim if succeeds { identical(result.zone, zone) and result.spare == spare }
  claim every course: Course {
    if course.is_possible(zone, air, spare)
        and course.meets(demands)
        and course.settings.size == spare.size {
      succeeds and result.knows(air, course)
    }
  }

  // The new movement may come after all the others.
  all_day = demands + [Demand { start: 0, end: spare.size, min: coldest, max: hottest }]
  job = Job.of(zone, air, spare, all_day)
  costs_to_finish = job.costs_to_finish()
  Quoter {
    zone,
    spare,
    demands: all_day,
    cap,
    costs_so_far: job.costs_so_far(latest_start, costs_to_finish, cap),
    costs_to_finish,
  }
}

// It makes no demands of a zone that it doesn't use, but its motors still take power.
pub data Movement { start: Minute, end: Minute, motor_power: Power, demands: List<Demand> }

// The course meets the movement's demands, and leaves power for its motors.
pub spec fn Quoter.suits(self, course: Course, movement: Movement) -> Bool {
  course.meets(movement.demands)
    and movement.end <= course.settings.size <= @spare.size
    and every minute in movement.start..movement.end {
      @zone.power(course.settings[minute]).units + movement.motor_power.units
        <= @spare[minute].units
    }
}

pub fn Quoter.quote(self, air: [Temperature], movement: Movement) -> WattMinutes {
  // No heating that serves the movement too takes less.
  claim every course: Course {
    if @knows(air, course) and @suits(course, movement) {
      succeeds and result.units <= course.milliwatt_minutes(@zone, 0)
    }
  }

  (start, end) = (movement.start, movement.end)
  var spare = copy @spare
  for edit watts in spare[start..end] { watts -= movement.motor_power }
  job = Job.of(@zone, air, spare, @demands + movement.demands)
  prove every course: Course {
    if @knows(air, course) and @suits(course, movement) { job.is_done_by(course) }
  }

  var costs = job.inside_corridor(end, @costs_to_finish[end])
  stage = start / stage_minutes
  stage_start = stage * stage_minutes
  for minute in reverse stage_start..end {
    invariant every course: Course {
      if @knows(air, course) and job.is_done_by(course) {
        costs.undercut(@zone, air, course, minute)
      }
    }

    costs = job.step_back(minute, costs)
  }

  // The costs so far don't know the new ceilings, but a thermostat keeps under those for free.
  so_far = @costs_so_far[stage]
  prove every course: Course {
    if @knows(air, course) and course.milliwatt_minutes(@zone, 0) < @cap.units {
      undercuts_so_far(@zone, course, stage_start, so_far)
    }
  }

  cheapest_join(so_far, costs, @cap)
}

// The least heat for a whole day, of the ways that its two parts can meet at one temperature.
fn cheapest_join(so_far: [Point], to_finish: Costs, cap: WattMinutes) -> WattMinutes {
  claim result <= cap
  claim every now: Temperature {
    every point in so_far {
      rest = to_finish.front.cost_at(now)
      if point.level <= -now and rest < Int.max_value() {
        result.units <= point.energy.units + rest
      }
    }
  }

  front = to_finish.front.points()
  totals = so_far.filter_map(point => point.energy + try least_energy(front, -point.level))
  min(totals.min() else cap, cap)
}

// Starts are weighed up in blocks of this many minutes. It only affects the speed.
const block_minutes = 12

pub data Offer { start: Minute, energy: WattMinutes }

// The first of these starts with the lowest quote. `quote` takes a start and an end, and is never
// higher for a part of a movement than for all of it.
pub fn lowest_quoted(
  starts: [Minute],
  minutes: Minute,
  quote: pure fn(Minute, Minute) -> WattMinutes,
) -> Offer {
  // No block is skipped unless the minutes that its movements share are already quoted at as much.
  claim every block in blocks_of(starts, minutes) {
    block_costs_at_least(result.energy, block, starts, minutes, quote)
  }

  blocks = blocks_of(starts, minutes)
  bounds = parallel.map(blocks, block => bound_on(block, starts, minutes, quote))
  in_turn = List.filled_by(blocks.size, at => at).sorted_by(at => bounds[at])
  prove every at in 0..blocks.size { in_turn.has(at) }

  var best: Bid? = none
  for turn, at in in_turn {
    invariant every done in 0..turn {
      best is some(bid)
        and block_costs_at_least(bid.energy, blocks[in_turn[done]], starts, minutes, quote)
    }

    if best is some(bid) and bid <= bounds[at] {
      prove every later in turn..in_turn.size { bid.energy <= bounds[in_turn[later]].energy }
      prove every block in blocks {
        block_costs_at_least(bid.energy, block, starts, minutes, quote)
      }

      break
    }

    lowest = lowest_in(blocks[at], starts, minutes, quote)
    best = min(lowest, best else lowest)
  }

  lowest = best else panic("there's a start")
  prove every block in blocks {
    block_costs_at_least(lowest.energy, block, starts, minutes, quote)
  }

  Offer { start: starts[lowest.rank], energy: lowest.energy }
}

spec fn block_costs_at_least(
  energy: WattMinutes,
  block: [Int],
  starts: [Minute],
  minutes: Minute,
  quote: pure fn(Minute, Minute) -> WattMinutes,
) -> Bool {
  (from, to) = shared_minutes(block, starts, minutes)
  energy <= quote(from, to) or every rank in block {
    0 <= rank < starts.size
      and starts[rank] + minutes <= units.minutes_per_sol
      and energy <= quote(starts[rank], starts[rank] + minutes)
  }
}

fn shared_minutes(block: [Int], starts: [Minute], minutes: Minute) -> (Minute, Minute) {
  claim every rank in block {
    0 <= rank < starts.size and starts[rank] <= result.0 and result.1 <= starts[rank] + minutes
  }

  times = block.map(rank => starts[rank]).sorted()
  (times[times.size - 1], times[0] + minutes)
}

// The ranks of the starts, in groups that are close enough for their movements all to overlap.
fn blocks_of(starts: [Minute], minutes: Minute) -> List<List<Int>> {
  claim every rank in 0..starts.size {
    any block in result { block.has(rank) }
  }

  ranks = List.filled_by(starts.size, rank => rank)
  ranks.group_by(rank => starts[rank] / min(block_minutes, minutes)).values()
}

// No start in a block costs less than the minutes that all its starts have in common.
fn bound_on(
  block: [Int],
  starts: [Minute],
  minutes: Minute,
  quote: pure fn(Minute, Minute) -> WattMinutes,
) -> Bid {
  claim block_costs_at_least(result.energy, block, starts, minutes, quote)

  (from, to) = shared_minutes(block, starts, minutes)
  Bid { energy: quote(from, to), rank: block[0] }
}

fn lowest_in(
  block: [Int],
  starts: [Minute],
  minutes: Minute,
  quote: pure fn(Minute, Minute) -> WattMinutes,
) -> Bid {
  claim block_costs_at_least(result.energy, block, starts, minutes, quote)

  bids =
    parallel.map(block, rank => Bid { energy: quote(starts[rank], starts[rank] + minutes), rank })
  bids.min() else panic("a block has a start")
}

// `rank` is a position in the starts.
type Bid { energy: WattMinutes, rank: Size }

Bid is Ordered
