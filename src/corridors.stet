// Works out, backward from a zone's last movement, the band of temperatures from which all of its
// later movements can still be served. Any heating that stays inside that corridor will do.
import ./thermal { Setting, Zone }
import ./units { Celsius, Minute, Temperature, Watts, coldest, hottest }

// The zone has to be between `min` and `max` from `start` to `end`, both included. A margin can put
// `min` above `max`, or even above every temperature.
pub data Demand { start: Minute, end: Minute, min: Celsius, max: Temperature } where start < end

pub type Trouble = too_cold | too_hot

// It has a floor and a ceiling for the start of each minute, up to the end of the last demand.
pub data Corridor { floors: List<Temperature>, ceilings: List<Temperature> }
  where floors.size == ceilings.size and floors.size >= 1

// `spare` is the power that's left for this zone's heater in each minute.
pub fn Corridor.of(zone: Zone, air: [Temperature], spare: [Watts], demands: [Demand]) -> Corridor {
  claim every course: Course {
    if course.is_possible(zone, air, spare) and course.meets(demands) {
      succeeds and course.is_inside(result)
    }
  }

  var corridor = Corridor.demanded(demands)
  corridor.narrow(zone, air, spare)

  // No floor can stand for these. They come last, so that a zone that's too hot is still called so.
  if demands.any(demand => demand.min > hottest) { fail Trouble.too_cold }
  corridor
}

fn Corridor.demanded(demands: [Demand]) -> Corridor {
  claim every course: Course {
    if course.meets(demands) { course.is_inside(result) }
  }

  last = demands.map(demand => demand.end).max() else 0
  var floors = List.filled(last + 1, coldest), ceilings = List.filled(last + 1, hottest)
  for demand in demands {
    floor: Temperature = min(demand.min, hottest)
    for minute in demand.start..demand.end + 1 {
      floors[minute] = max(floors[minute], floor)
      ceilings[minute] = min(ceilings[minute], demand.max)
    }
  }

  Corridor { floors, ceilings }
}

fn Corridor.narrow(edit self, zone: Zone, air: [Temperature], spare: [Watts]) {
  // It rules out no course that the zone could really take, and so only fails if there is none.
  claim every course: Course {
    if course.is_possible(zone, air, spare) and course.is_inside(old self) {
      succeeds and course.is_inside(self)
    }
  }

  last = @floors.size - 1
  for minute in reverse 0..last {
    ceiling = zone.highest_drifting_to(@ceilings[minute + 1], air[minute + 1])
    if ceiling < coldest { fail Trouble.too_hot }
    @ceilings[minute] = min(@ceilings[minute], ceiling)
  }

  if zone.start_temperature > @ceilings[0] { fail Trouble.too_hot }

  if @floors[last] > @ceilings[last] { fail Trouble.too_cold }
  for minute in reverse 0..last {
    invariant every course: Course {
      if course.is_possible(zone, air, spare) and course.is_inside(old self) {
        course.is_inside(self)
      }
    }

    reaching = lowest_reaching(zone, @floors[minute + 1], air[minute + 1], spare[minute])
    floor = max(@floors[minute], reaching)
    if floor > @ceilings[minute] { fail Trouble.too_cold }
    @floors[minute] = floor
  }

  if zone.start_temperature < @floors[0] { fail Trouble.too_cold }
}

// Leaves out the temperatures that the zone can't get to from where it starts the day.
pub fn Corridor.keep_reachable(edit self, zone: Zone, air: [Temperature], spare: [Watts]) {
  claim every course: Course {
    if course.is_possible(zone, air, spare) and course.is_inside(old self) {
      course.is_inside(self)
    }
  }

  @floors[0] = zone.start_temperature
  @ceilings[0] = zone.start_temperature
  for minute in 0..@last_minute() {
    strongest = zone.strongest_mode(spare[minute]).at(zone.max_setpoint)
    lowest = zone.drift(@floors[minute], air[minute + 1])
    highest = zone.step(@ceilings[minute], air[minute + 1], strongest)
    @floors[minute + 1] = max(@floors[minute + 1], lowest)
    @ceilings[minute + 1] = min(@ceilings[minute + 1], highest)
  }
}

pub fn Corridor.last_minute(self) -> Size { @floors.size - 1 }

// The lowest temperature from which a zone can be at `goal` a minute later, using `spare` at most.
fn lowest_reaching(zone: Zone, goal: Temperature, air: Temperature, spare: Watts) -> Celsius {
  // No setting gets there from any lower, and one does from there or above.
  claim every now: Temperature {
    every setting: Setting {
      if is_allowed(zone, setting, spare) and zone.step(now, air, setting) >= goal { now >= result }
    }
  }

  claim every now: Temperature {
    if now >= result {
      zone.step(now, air, :off) >= goal
        or (is_allowed(zone, :hold(goal), spare) and zone.step(now, air, :hold(goal)) >= goal)
        or (is_allowed(zone, :warm(goal), spare) and zone.step(now, air, :warm(goal)) >= goal)
    }
  }

  zone.lowest_reaching(goal, air, zone.strongest_mode(spare))
}

spec fn is_allowed(zone: Zone, setting: Setting, spare: Watts) -> Bool {
  match setting {
    :off => true
    :hold(setpoint) | :warm(setpoint) =>
      setpoint <= zone.max_setpoint and zone.power(setting) <= spare
  }
}

// A setting for each minute, and a temperature for the start of each and for the end of the last.
pub data Course { settings: List<Setting>, temperatures: List<Temperature> }

pub spec fn Course.is_possible(self, zone: Zone, air: [Temperature], spare: [Watts]) -> Bool {
  @temperatures.size == @settings.size + 1
    and @settings.size < air.size
    and @settings.size <= spare.size
    and @temperatures[0] == zone.start_temperature
    and every minute, setting in @settings {
      is_allowed(zone, setting, spare[minute])
        and @temperatures[minute + 1] == zone.step(@temperatures[minute], air[minute + 1], setting)
    }
}

pub spec fn Course.is_inside(self, corridor: Corridor) -> Bool {
  @temperatures.size >= corridor.floors.size and every minute in 0..corridor.floors.size {
    corridor.floors[minute] <= @temperatures[minute] <= corridor.ceilings[minute]
  }
}

pub spec fn Course.meets(self, demands: [Demand]) -> Bool {
  @temperatures.size >= 1 and every demand in demands {
    demand.end < @temperatures.size and every minute in demand.start..demand.end + 1 {
      demand.min <= @temperatures[minute] <= demand.max
    }
  }
}

// What its heater draws from one minute on.
pub spec fn Course.milliwatt_minutes(self, zone: Zone, from: Size) -> Int {
  claim result >= 0

  if from >= @settings.size { return 0 }
  zone.power(@settings[from]).units + @milliwatt_minutes(zone, from + 1)
}
