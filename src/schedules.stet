// What the rover is told to do, and the temperatures, power and energy that follow from it. The
// spec functions here are the terms in which the rules are stated.
import ./missions { Mission }
import ./thermal { Setting, Zone }
import ./units { Minute, Temperature, WattMinutes, Watts }

// A heater keeps one setting from `start` until just before `end`.
pub data Period { start: Minute, end: Minute, setting: Setting } where start < end

pub fn Period.energy(self, zone: Zone) -> WattMinutes {
  units.energy_of(zone.power(@setting), @end - @start)
}

pub data Schedule {
  // When each of the mission's activities starts, or none if it's dropped.
  starts: List<Minute?>,
  // When each of the mission's zones is heated.
  heaters: List<List<Period>>,
}

pub fn Schedule.matches(self, mission: Mission) -> Bool {
  @starts.size == mission.activities.size and @heaters.size == mission.zones.size
}

pub fn setting_at(periods: [Period], minute: Minute) -> Setting {
  periods.first_where(period => period.start <= minute < period.end)?.setting else :off
}

// A zone's temperature as a minute begins.
pub spec fn temperature_at(
  zone: Zone,
  air: [Temperature],
  periods: [Period],
  minute: Minute,
) -> Temperature {
  if minute == 0 or minute >= air.size { return zone.start_temperature }
  before = temperature_at(zone, air, periods, minute - 1)
  zone.step(before, air[minute], setting_at(periods, minute - 1))
}

// A zone's temperature as each minute begins, and as the last one ends.
pub fn Schedule.temperatures(self, mission: Mission, zone: Size) -> List<Temperature> {
  require @matches(mission) and zone < mission.zones.size
  claim result.size == mission.air.size
  claim every minute in 0..result.size {
    result[minute] == temperature_at(mission.zones[zone], mission.air, @heaters[zone], minute)
  }

  var history: List<Temperature> = [mission.zones[zone].start_temperature]
  for minute in 0..mission.minutes() {
    setting = setting_at(@heaters[zone], minute)
    history.push(mission.zones[zone].step(history[minute], mission.air[minute + 1], setting))
  }

  history
}

pub fn Schedule.is_moving(self, mission: Mission, activity: Size, minute: Minute) -> Bool {
  require @matches(mission) and activity < @starts.size

  @starts[activity] is some(start)
    and start <= minute < start + mission.activities[activity].minutes
}

// What all the heaters and motors draw in one minute.
pub spec fn milliwatts_at(mission: Mission, schedule: Schedule, minute: Minute) -> Int {
  require schedule.matches(mission)

  heaters = range_list(0, mission.zones.size)
    .sum(zone => mission.zones[zone].power(setting_at(schedule.heaters[zone], minute)).units)
  motors = range_list(0, mission.activities.size).sum(activity => {
    is_moving = schedule.is_moving(mission, activity, minute)
    if is_moving { mission.activities[activity].motor_power.units } else { 0 }
  })

  heaters + motors
}

// What they draw over the whole day.
pub spec fn milliwatt_minutes(mission: Mission, schedule: Schedule) -> Int {
  require schedule.matches(mission)

  range_list(0, mission.minutes()).sum(minute => milliwatts_at(mission, schedule, minute))
}

pub fn Schedule.power_at(self, mission: Mission, minute: Minute) -> Watts {
  require @matches(mission)
  claim result.units == milliwatts_at(mission, self, minute)

  var heaters: Watts = 0, motors: Watts = 0
  for at, zone in mission.zones { heaters += zone.power(setting_at(@heaters[at], minute)) }
  for at, activity in mission.activities {
    if @is_moving(mission, at, minute) { motors += activity.motor_power }
  }

  heaters + motors
}

pub fn Schedule.energy(self, mission: Mission) -> WattMinutes {
  require @matches(mission)
  claim result.units == milliwatt_minutes(mission, self)

  var total = 0
  for minute in 0..mission.minutes() { total += @power_at(mission, minute).units }
  WattMinutes.units(total)
}
