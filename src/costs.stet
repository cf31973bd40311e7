// Works out the least energy that keeps a zone inside its corridor. A warmer zone can do whatever a
// colder one can, since its thermostat keeps it under the ceiling. So each minute only needs a
// front, which has the best temperature for each amount of energy.
import ./corridors { Corridor, Course, Demand }
import ./fronts { Point, covers, is_front, is_rising, merged }
import ./thermal { Mode, Zone }
import ./units { Minute, Temperature, Watts, energy_of }

// One zone, the power that's left for its heater in each minute, and what's asked of it.
pub data Job { zone: read Zone, air: [Temperature], spare: [Watts], corridor: Corridor }

pub fn Job.of(zone: Zone, air: [Temperature], spare: [Watts], demands: [Demand]) -> Job {
  claim if succeeds { identical(result.zone, zone) }
  claim every course: Course {
    if course.is_possible(zone, air, spare) and course.meets(demands) {
      succeeds and result.is_done_by(course)
    }
  }

  var corridor = Corridor.of(zone, air, spare, demands)
  corridor.keep_reachable(zone, air, spare)
  Job { zone, air, spare, corridor }
}

pub spec fn Job.is_done_by(self, course: Course) -> Bool {
  course.is_possible(@zone, @air, @spare) and course.is_inside(@corridor)
}

// Whether these costs to finish are no higher than what a course spends from one minute on.
pub spec fn Job.undercuts(self, course: Course, minute: Size, costs: [Point]) -> Bool {
  minute < course.temperatures.size
    and covers(costs, course.temperatures[minute], course.milliwatt_minutes(@zone, minute))
}

// For each minute, the energy that's still to be spent, by the temperature that it takes.
pub fn Job.costs_to_finish(self) -> List<List<Point>> {
  claim result.size >= 1
  claim every costs in result { is_rising(costs) }
  claim every course: Course {
    if @is_done_by(course) {
      every minute, costs in result { @undercuts(course, minute, costs) }
    }
  }

  last = @corridor.last_minute()
  var costs = List.filled(last + 1, List<Point>())
  costs[last] = [Point { level: @corridor.floors[last], energy: 0 }]
  for minute in reverse 0..last {
    invariant every course: Course {
      if @is_done_by(course) {
        every later in minute..last + 1 { @undercuts(course, later, costs[later]) }
      }
    }

    costs[minute] = @step_back(minute, costs[minute + 1])
  }

  costs
}

// The costs to finish as a minute begins, from those as it ends.
pub fn Job.step_back(self, minute: Minute, later: [Point]) -> List<Point> {
  require minute < @corridor.last_minute()
  claim if is_rising(later) { is_front(result) }
  claim every course: Course {
    if @is_done_by(course) and @undercuts(course, minute + 1, later) {
      @undercuts(course, minute, result)
    }
  }

  heated = merged(@step_back_in(:hold, minute, later), @step_back_in(:warm, minute, later))
  merged(@step_back_in(:off, minute, later), heated)
}

fn Job.step_back_in(self, mode: Mode, minute: Minute, later: [Point]) -> List<Point> {
  require minute < @corridor.last_minute() and minute + 1 < @air.size
  claim if is_rising(later) { is_rising(result) }
  claim every course: Course {
    if @is_done_by(course)
        and @undercuts(course, minute + 1, later)
        and course.settings[minute].mode() == mode {
      @undercuts(course, minute, result)
    }
  }

  var points = List<Point>()
  if not @allows(minute, mode) { return points }

  points.reserve(later.size)
  price = energy_of(@zone.power_in(mode), 1)
  for at, point in later {
    invariant every course: Course {
      if @is_done_by(course)
          and @undercuts(course, minute + 1, later[..at])
          and course.settings[minute].mode() == mode {
        @undercuts(course, minute, points)
      }
    }

    invariant if is_rising(later) and points.last() is some(kept) {
      at > 0
        and Temperature.of(later[at - 1].level) is some(goal)
        and kept.level
          <= max(@zone.lowest_reaching(goal, @air[minute + 1], mode), @corridor.floors[minute])
    }

    lowest = @zone.lowest_reaching(point.level, @air[minute + 1], mode)
    if lowest > @corridor.ceilings[minute] { continue }
    points.push(Point {
      level: max(lowest, @corridor.floors[minute]),
      energy: point.energy + price,
    })
  }

  points
}

// The same costs to finish, for the temperatures that this corridor allows as a minute begins.
pub fn Job.inside_corridor(self, minute: Minute, costs: [Point]) -> List<Point> {
  claim if is_rising(costs) { is_front(result) }
  claim every course: Course {
    if @is_done_by(course) and @undercuts(course, minute, costs) {
      @undercuts(course, minute, result)
    }
  }

  (floor, ceiling) = (@corridor.floors[minute], @corridor.ceilings[minute])
  allowed = costs.filter(point => point.level <= ceiling)
  merged(allowed.map(point => Point { ..point, level: max(point.level, floor) }), [])
}

// Whether these costs so far are no higher than what a course has spent as one minute begins.
pub spec fn undercuts_so_far(zone: Zone, course: Course, minute: Size, costs: [Point]) -> Bool {
  spent = course.milliwatt_minutes(zone, 0) - course.milliwatt_minutes(zone, minute)
  minute < course.temperatures.size and covers(costs, -course.temperatures[minute], spent)
}

// For each minute, the energy that has been spent, by the temperature that it gets to. Warmer is
// better here, so each level is a temperature negated.
pub fn Job.costs_so_far(self) -> List<List<Point>> {
  claim every course: Course {
    if @is_done_by(course) {
      every minute, costs in result { undercuts_so_far(@zone, course, minute, costs) }
    }
  }

  var costs: List<List<Point>> = [[Point { level: -@zone.start_temperature, energy: 0 }]]
  for minute in 0..@corridor.last_minute() { costs.push(@step_on(minute, costs[minute])) }

  costs
}

// The costs so far as a minute ends, from those as it begins.
fn Job.step_on(self, minute: Minute, earlier: [Point]) -> List<Point> {
  require minute < @corridor.last_minute()
  claim every course: Course {
    if @is_done_by(course) and undercuts_so_far(@zone, course, minute, earlier) {
      undercuts_so_far(@zone, course, minute + 1, result)
    }
  }

  heated = merged(@step_on_in(:hold, minute, earlier), @step_on_in(:warm, minute, earlier))
  merged(@step_on_in(:off, minute, earlier), heated)
}

fn Job.step_on_in(self, mode: Mode, minute: Minute, earlier: [Point]) -> List<Point> {
  require minute < @corridor.last_minute()
  claim every course: Course {
    if @is_done_by(course)
        and undercuts_so_far(@zone, course, minute, earlier)
        and course.settings[minute].mode() == mode {
      undercuts_so_far(@zone, course, minute + 1, result)
    }
  }

  var points = List<Point>()
  if not @allows(minute, mode) { return points }

  points.reserve(earlier.size)
  price = energy_of(@zone.power_in(mode), 1)
  for at, point in earlier {
    invariant every course: Course {
      if @is_done_by(course)
          and undercuts_so_far(@zone, course, minute, earlier[..at])
          and course.settings[minute].mode() == mode {
        undercuts_so_far(@zone, course, minute + 1, points)
      }
    }

    warmest = @warmest_after(minute, -point.level, mode)
    if warmest < @corridor.floors[minute + 1] { continue }
    points.push(Point { level: -warmest, energy: point.energy + price })
  }

  points
}

pub fn Job.allows(self, minute: Minute, mode: Mode) -> Bool {
  mode is :off or @zone.power_in(mode) <= @spare[minute]
}

// The warmest that a minute in `mode` can leave the zone, without it ever getting too hot.
pub fn Job.warmest_after(self, minute: Minute, now: Temperature, mode: Mode) -> Temperature {
  setpoint = min(@corridor.ceilings[minute + 1], @zone.max_setpoint)
  @zone.step(now, @air[minute + 1], mode.at(setpoint))
}
