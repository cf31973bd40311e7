// Works out, backward from a zone's last movement, the band of temperatures from which all of its
// later movements can still be served. Any heating that stays inside that corridor will do.
import ./thermal { Zone }
import ./units { Celsius, Minute, Temperature, Watts, coldest, hottest }

// The zone has to be between `min` and `max` from `start` to `end`, both included.
pub data Demand { start: Minute, end: Minute, min: Temperature, max: Temperature } where start < end

pub type Trouble = too_cold | too_hot

// It has a floor and a ceiling for the start of each minute, up to the end of the last demand.
pub data Corridor { floors: List<Temperature>, ceilings: List<Temperature> }
  where floors.size == ceilings.size and floors.size >= 1

// `spare` is the power that's left for this zone's heater in each minute.
pub fn Corridor.of(zone: Zone, air: [Temperature], spare: [Watts], demands: [Demand]) -> Corridor {
  var corridor = Corridor.demanded(demands)
  corridor.narrow(zone, air, spare)
  corridor
}

fn Corridor.demanded(demands: [Demand]) -> Corridor {
  last = demands.map(demand => demand.end).max() else 0
  var floors = List.filled(last + 1, coldest), ceilings = List.filled(last + 1, hottest)
  for demand in demands {
    for minute in demand.start..=demand.end {
      floors[minute] = max(floors[minute], demand.min)
      ceilings[minute] = min(ceilings[minute], demand.max)
    }
  }

  Corridor { floors, ceilings }
}

fn Corridor.narrow(edit self, zone: Zone, air: [Temperature], spare: [Watts]) {
  last = @floors.size - 1
  for minute in reverse 0..last {
    ceiling = zone.highest_drifting_to(@ceilings[minute + 1], air[minute + 1])
    if ceiling < coldest { fail Trouble.too_hot }
    @ceilings[minute] = min(@ceilings[minute], ceiling)
  }

  if zone.start_temperature > @ceilings[0] { fail Trouble.too_hot }

  if @floors[last] > @ceilings[last] { fail Trouble.too_cold }
  for minute in reverse 0..last {
    reaching = lowest_reaching(zone, @floors[minute + 1], air[minute + 1], spare[minute])
    floor = max(@floors[minute], reaching)
    if floor > @ceilings[minute] { fail Trouble.too_cold }
    @floors[minute] = floor
  }

  if zone.start_temperature < @floors[0] { fail Trouble.too_cold }
}

// The lowest temperature from which a zone can be at `goal` a minute later, using `spare` at most.
fn lowest_reaching(zone: Zone, goal: Temperature, air: Temperature, spare: Watts) -> Celsius {
  unheated = zone.lowest_drifting_to(goal, air)
  if goal > zone.max_setpoint or spare < zone.hold_power { return unheated }
  min(unheated, if spare < zone.warm_power { goal } else { goal - zone.warming_rate })
}
