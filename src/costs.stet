// Works out the least energy that keeps a zone inside its corridor. A warmer zone can do whatever a
// colder one can, since its thermostat keeps it under the ceiling. So each minute only needs a
// front, which has the best temperature for each amount of energy.
import ./corridors { Corridor, Course, Demand }
import ./fronts { Point, cost_at, covers, is_front, is_rising, least_energy, merged }
import ./layers { Layers }
import ./thermal { Mode, Zone }
import ./units { Minute, Temperature, WattMinutes, Watts, energy_of }
import ./untried { is_near_edge, keeps_untried, skips_no_gain, tries_untried, untried_are_enough }

// One zone, the power that's left for its heater in each minute, and what's asked of it.
pub data Job { zone: read Zone, air: [Temperature], spare: [Watts], corridor: Corridor }

pub fn Job.of(zone: Zone, air: [Temperature], spare: [Watts], demands: [Demand]) -> Job {
  claim if succeeds { identical(result.zone, zone) and result.air == air }
  claim every course: Course {
    if course.is_possible(zone, air, spare) and course.meets(demands) {
      succeeds and result.is_done_by(course)
    }
  }

  var corridor = Corridor.of(zone, air, spare, demands)
  corridor.keep_reachable(zone, air, spare)
  Job { zone, air, spare, corridor }
}

pub spec fn Job.is_done_by(self, course: Course) -> Bool {
  course.is_possible(@zone, @air, @spare) and course.is_inside(@corridor)
}

// The energy that's still to be spent as some minute begins, by the temperature that it takes.
//
// Heat does the same good a minute sooner or later, unless the zone is close to the air or to its
// floor. So for most points, heating in the minute before can't beat what the front already has.
// `untried` has the few for which it might, and only those take any work.
pub type Costs { pub readonly front: Layers, pub readonly untried: List<Point> }
  claim is_rising(@untried)

pub fn Costs.of(front: [Point]) -> Costs {
  proved require is_front(front)
  claim every zone: Zone {
    every air: Temperature { skips_no_gain(result, zone, air) }
  }

  claim every now: Temperature { result.front.cost_at(now) == cost_at(front, now) }

  Costs { front: Layers.of(front), untried: front }
}

// Whether these costs skip no gain, and are no higher than what a course spends from one minute on.
pub spec fn Costs.undercut(
  self,
  zone: Zone,
  air: [Temperature],
  course: Course,
  minute: Size,
) -> Bool {
  minute < course.temperatures.size
    and minute < air.size
    and skips_no_gain(self, zone, air[minute])
    and @front.cost_at(course.temperatures[minute]) <= course.milliwatt_minutes(zone, minute)
}

// The costs to finish from each minute.
pub fn Job.costs_to_finish(self) -> List<Costs> {
  claim result.size >= 1
  claim every course: Course {
    if @is_done_by(course) {
      every minute, costs in result { costs.undercut(@zone, @air, course, minute) }
    }
  }

  last = @corridor.last_minute()
  finished = Costs.of([Point { level: @corridor.floors[last], energy: 0 }])
  var costs = List.filled(last + 1, finished)
  for minute in reverse 0..last {
    invariant every course: Course {
      if @is_done_by(course) {
        every later in minute..last + 1 { costs[later].undercut(@zone, @air, course, later) }
      }
    }

    costs[minute] = @step_back(minute, costs[minute + 1])
  }

  costs
}

// This many minutes share one list of points. It only affects the speed and the memory.
const sharing_minutes = 32

// The costs to finish as a minute begins, from those as it ends.
pub fn Job.step_back(self, minute: Minute, later: Costs) -> Costs {
  require @has_minute(minute)
  claim every course: Course {
    if @is_done_by(course) and later.undercut(@zone, @air, course, minute + 1) {
      result.undercut(@zone, @air, course, minute)
    }
  }

  (floor, ceiling) = (@corridor.floors[minute], @corridor.ceilings[minute])
  var front = later.front.before_drifting(@zone, @air[minute + 1], floor, ceiling)
  heated =
    merged(@step_back_in(:hold, minute, later.untried), @step_back_in(:warm, minute, later.untried))
  var untried = front.improve(heated)
  if not @allows(minute, :warm) {
    untried = merged(untried, @step_back_in(:off, minute, later.untried))
  }

  if minute % sharing_minutes == 0 { front = Layers.of(front.points()) }
  costs = Costs { untried: merged(untried, @near_edges(minute, front)), front }

  // These two facts are all that untried.stet needs to know of the code above.
  prove if floor <= ceiling { tries_untried(self, minute, later, costs) }
  prove if floor <= ceiling { keeps_untried(self, minute, later, costs) }
  prove every course: Course {
    if @is_done_by(course) and later.undercut(@zone, @air, course, minute + 1) {
      costs.undercut(@zone, @air, course, minute)
    }
  } by {
    untried_are_enough(self, minute, later, costs, course)
  }

  costs
}

fn Job.near_edges(self, minute: Minute, front: Layers) -> List<Point> {
  require @has_minute(minute)
  claim is_rising(result)
  claim every now: Temperature {
    if now >= @corridor.floors[minute] and is_near_edge(self, minute, now) {
      cost_at(result, now) <= front.cost_at(now)
    }
  }

  (floor, cooling) = (@corridor.floors[minute], @zone.cooling_rate)
  merged(
    front.between(floor, floor + @zone.warming_rate + cooling),
    front.between(min(@air[minute], @zone.max_setpoint - cooling), @air[minute + 1] + cooling),
  )
}

pub fn Job.has_minute(self, minute: Minute) -> Bool {
  minute < @corridor.last_minute() and minute + 1 < @air.size and minute < @spare.size
}

// The corridor allows this temperature as a minute begins, and there's power for this mode.
pub spec fn Job.can_use(self, minute: Minute, now: Temperature, mode: Mode) -> Bool {
  require @has_minute(minute)

  @corridor.floors[minute] <= now <= @corridor.ceilings[minute] and @allows(minute, mode)
}

// Where a minute in `mode` leaves the zone, at its highest setpoint.
pub spec fn Job.after(self, minute: Minute, now: Temperature, mode: Mode) -> Temperature {
  require @has_minute(minute)

  @zone.step(now, @air[minute + 1], mode.at(@zone.max_setpoint))
}

fn Job.step_back_in(self, mode: Mode, minute: Minute, later: [Point]) -> List<Point> {
  require @has_minute(minute)
  claim if is_rising(later) { is_rising(result) }
  claim every now: Temperature {
    if @can_use(minute, now, mode) {
      cost_at(result, now) <= cost_at(later, @after(minute, now, mode)) + @zone.power_in(mode).units
    }
  }

  var points = List<Point>()
  if not @allows(minute, mode) { return points }

  points.reserve(later.size)
  price = energy_of(@zone.power_in(mode), 1)
  for at, point in later {
    invariant if is_rising(later) and points.last() is some(kept) {
      at > 0
        and Temperature.of(later[at - 1].level) is some(goal)
        and kept.level
          <= max(@zone.lowest_reaching(goal, @air[minute + 1], mode), @corridor.floors[minute])
    }

    lowest = @zone.lowest_reaching(point.level, @air[minute + 1], mode)
    if lowest > @corridor.ceilings[minute] { continue }
    points.push(Point {
      level: max(lowest, @corridor.floors[minute]),
      energy: point.energy + price,
    })
  }

  points
}

// The same costs to finish, for the temperatures that this corridor allows as a minute begins.
pub fn Job.inside_corridor(self, minute: Minute, costs: Costs) -> Costs {
  claim every course: Course {
    if @is_done_by(course) and costs.undercut(@zone, @air, course, minute) {
      result.undercut(@zone, @air, course, minute)
    }
  }

  (floor, ceiling) = (@corridor.floors[minute], @corridor.ceilings[minute])
  allowed = costs.front.between(floor, ceiling)
  Costs.of(allowed.map(point => Point { ..point, level: max(point.level, floor) }))
}

// Whether these costs so far are no higher than what a course has spent as one minute begins.
pub spec fn undercuts_so_far(zone: Zone, course: Course, minute: Size, costs: [Point]) -> Bool {
  spent = course.milliwatt_minutes(zone, 0) - course.milliwatt_minutes(zone, minute)
  minute < course.temperatures.size and covers(costs, -course.temperatures[minute], spent)
}

// The costs so far are only kept this many minutes apart, or they could take gigabytes.
pub const stage_minutes = 16

// For each stage that begins by `until`, the energy that has been spent as it does, by the
// temperature that it gets to. Warmer is better here, so each level is a temperature negated. Most
// points couldn't finish the day for under `cap`, and it saves much time to leave those out.
pub fn Job.costs_so_far(
  self,
  until: Minute,
  to_finish: [Costs],
  cap: WattMinutes,
) -> List<List<Point>> {
  claim every course: Course {
    if @is_done_under(course, to_finish, cap) {
      every stage, costs in result {
        undercuts_so_far(@zone, course, stage * stage_minutes, costs)
      }
    }
  }

  var costs: List<Point> = [Point { level: -@zone.start_temperature, energy: 0 }]
  var stages: List<List<Point>> = [costs]
  for minute in 0..until {
    invariant every course: Course {
      if @is_done_under(course, to_finish, cap) {
        undercuts_so_far(@zone, course, minute, costs) and every stage, kept in stages {
          undercuts_so_far(@zone, course, stage * stage_minutes, kept)
        }
      }
    }

    costs = @step_on(minute, costs)
    if minute + 1 == stages.size * stage_minutes {
      costs = finishing_under(costs, to_finish[minute + 1], cap)
      stages.push(costs)
    }
  }

  stages
}

// The course does the job for less than `cap`, and none of the costs to finish is above its own.
pub spec fn Job.is_done_under(self, course: Course, to_finish: [Costs], cap: WattMinutes) -> Bool {
  @is_done_by(course)
    and course.milliwatt_minutes(@zone, 0) < cap.units
    and every minute, costs in to_finish { costs.undercut(@zone, @air, course, minute) }
}

fn finishing_under(so_far: [Point], to_finish: Costs, cap: WattMinutes) -> List<Point> {
  claim every now: Temperature {
    every point in so_far {
      rest = to_finish.front.cost_at(now)
      if point.level <= -now and rest < Int.max_value() and point.energy.units + rest < cap.units {
        result.has(point)
      }
    }
  }

  front = to_finish.front.points()
  so_far.filter(
    point => least_energy(front, -point.level) is some(rest) and point.energy + rest < cap
  )
}

// The costs so far as a minute ends, from those as it begins.
fn Job.step_on(self, minute: Minute, earlier: [Point]) -> List<Point> {
  require minute < @corridor.last_minute()
  claim every course: Course {
    if @is_done_by(course) and undercuts_so_far(@zone, course, minute, earlier) {
      undercuts_so_far(@zone, course, minute + 1, result)
    }
  }

  heated = merged(@step_on_in(:hold, minute, earlier), @step_on_in(:warm, minute, earlier))
  merged(@step_on_in(:off, minute, earlier), heated)
}

fn Job.step_on_in(self, mode: Mode, minute: Minute, earlier: [Point]) -> List<Point> {
  require minute < @corridor.last_minute()
  claim every course: Course {
    if @is_done_by(course)
        and undercuts_so_far(@zone, course, minute, earlier)
        and course.settings[minute].mode() == mode {
      undercuts_so_far(@zone, course, minute + 1, result)
    }
  }

  if not @allows(minute, mode) { return [] }

  price = energy_of(@zone.power_in(mode), 1)
  var points = earlier.map(point => Point {
    level: -@warmest_after(minute, -point.level, mode),
    energy: point.energy + price,
  })

  // The coldest come last.
  while points.last() is some(last) and -last.level < @corridor.floors[minute + 1] {
    _ = points.pop()
  }

  points
}

pub fn Job.allows(self, minute: Minute, mode: Mode) -> Bool {
  mode is :off or @zone.power_in(mode) <= @spare[minute]
}

// The warmest that a minute in `mode` can leave the zone, without it ever getting too hot.
pub fn Job.warmest_after(self, minute: Minute, now: Temperature, mode: Mode) -> Temperature {
  setpoint = min(@corridor.ceilings[minute + 1], @zone.max_setpoint)
  @zone.step(now, @air[minute + 1], mode.at(setpoint))
}
