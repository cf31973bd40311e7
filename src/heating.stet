// Plans one zone's heater. It heats as late and as little as the zone's corridor allows.
import ./corridors { Corridor, Demand }
import ./schedules { Period }
import ./thermal { Setting, Zone }
import ./units { Minute, Temperature, WattMinutes, Watts, energy_of }

pub data Heating { periods: List<Period> = [], energy: WattMinutes = 0 }

// `spare` is the power that's left for this heater in each minute. This only fails if no heating
// at all would meet the demands.
pub fn plan_heating(zone: Zone, air: [Temperature], spare: [Watts], demands: [Demand]) -> Heating {
  heater = Heater { zone, air, spare, corridor: Corridor.of(zone, air, spare, demands) }
  var heating = Heating {}, now = zone.start_temperature
  for minute in 0..heater.corridor.floors.size - 1 {
    setting = heater.least_setting(minute, now)
    heating.add(zone, minute, setting)
    now = zone.step(now, air[minute + 1], setting)
  }

  heating
}

fn Heating.add(edit self, zone: Zone, minute: Minute, setting: Setting) {
  if setting is :off { return }
  @energy += energy_of(zone.power(setting), 1)
  if edit @periods.last() is some(last) and last.end == minute and last.setting == setting {
    last.end += 1
  } else {
    @periods.push(Period { start: minute, end: minute + 1, setting })
  }
}

type Heater { zone: read Zone, air: [Temperature], spare: [Watts], corridor: Corridor }

// The setting that just keeps a zone that's inside its corridor from falling out of it.
fn Heater.least_setting(self, minute: Minute, now: Temperature) -> Setting {
  floor = @corridor.floors[minute + 1]
  if @zone.drift(now, @air[minute + 1]) >= floor { return :off }

  // Aiming at the top of the floor's climb makes a whole warm-up one period with one setpoint.
  top = min(@top_of_climb(minute + 1), min(@corridor.ceilings[minute + 1], @zone.max_setpoint))
  if now < top and @spare[minute] >= @zone.warm_power { :warm(top) } else { :hold(floor) }
}

fn Heater.top_of_climb(self, from: Minute) -> Temperature {
  var at = from
  while @corridor.floors.get(at + 1) is some(next) and next > @corridor.floors[at] { at += 1 }
  @corridor.floors[at]
}
