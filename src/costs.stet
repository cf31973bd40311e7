// Works out the least energy that keeps a zone inside its corridor, backward from the corridor's
// end. A warmer zone can do whatever a colder one can, since its thermostat keeps it under the
// ceiling. So each minute only needs a front: the lowest temperature for each amount of energy.
import ./corridors { Corridor, Course, Demand }
import ./fronts { Point, merged }
import ./thermal { Mode, Zone }
import ./units { Minute, Temperature, Watts, energy_of }

// One zone, the power that's left for its heater in each minute, and what's asked of it.
pub data Job { zone: read Zone, air: [Temperature], spare: [Watts], corridor: Corridor }

pub fn Job.of(zone: Zone, air: [Temperature], spare: [Watts], demands: [Demand]) -> Job {
  var corridor = Corridor.of(zone, air, spare, demands)
  corridor.keep_reachable(zone, air, spare)
  Job { zone, air, spare, corridor }
}

// For each minute, the energy that's still to be spent, by the temperature that it takes.
pub fn Job.costs_to_finish(self) -> List<List<Point>> {
  last = @corridor.last_minute()
  var costs = List.filled(last + 1, List<Point>())
  costs[last] = [Point { level: @corridor.floors[last], energy: 0 }]
  for minute in reverse 0..last { costs[minute] = @step_back(minute, costs[minute + 1]) }
  costs
}

// The costs to finish as a minute begins, from those as it ends.
pub fn Job.step_back(self, minute: Minute, later: [Point]) -> List<Point> {
  heated = merged(@step_back_in(:hold, minute, later), @step_back_in(:warm, minute, later))
  merged(@step_back_in(:off, minute, later), heated)
}

fn Job.step_back_in(self, mode: Mode, minute: Minute, later: [Point]) -> List<Point> {
  var points = List<Point>()
  if not @allows(minute, mode) { return points }

  points.reserve(later.size)
  price = energy_of(@zone.power_in(mode), 1)
  for point in later {
    lowest = @zone.lowest_reaching(point.level, @air[minute + 1], mode)
    if lowest > @corridor.ceilings[minute] { continue }
    points.push(Point {
      level: max(lowest, @corridor.floors[minute]),
      energy: point.energy + price,
    })
  }

  points
}

pub fn Job.allows(self, minute: Minute, mode: Mode) -> Bool {
  mode is :off or @zone.power_in(mode) <= @spare[minute]
}

// The warmest that a minute in `mode` can leave the zone, without it ever getting too hot.
pub fn Job.warmest_after(self, minute: Minute, now: Temperature, mode: Mode) -> Temperature {
  setpoint = min(@corridor.ceilings[minute + 1], @zone.max_setpoint)
  @zone.step(now, @air[minute + 1], mode.at(setpoint))
}
