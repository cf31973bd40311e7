// What the rover is told to do, and the temperatures, power and energy that follow from it. The
// spec functions here are the terms in which the rules are stated.
import ./missions { Activity, Mission }
import ./thermal { Setting, Zone }
import ./units { Minute, Temperature, WattMinutes, Watts }

// A heater keeps one setting from `start` until just before `end`.
pub data Period { start: Minute, end: Minute, setting: Setting } where start < end

pub fn Period.energy(self, zone: Zone) -> WattMinutes {
  units.energy_of(zone.power(@setting), @end - @start)
}

pub data Schedule {
  // When each of the mission's activities starts, or none if it's dropped.
  starts: List<Minute?>,
  // When each of the mission's zones is heated.
  heaters: List<List<Period>>,
}

pub fn Schedule.matches(self, mission: Mission) -> Bool {
  @starts.size == mission.activities.size and @heaters.size == mission.zones.size
}

pub fn setting_at(periods: [Period], minute: Minute) -> Setting {
  periods.first_where(period => period.start <= minute < period.end)?.setting else :off
}

// A zone's temperature as a minute begins.
pub spec fn temperature_at(
  zone: Zone,
  air: [Temperature],
  periods: [Period],
  minute: Minute,
) -> Temperature {
  if minute == 0 or minute >= air.size { return zone.start_temperature }
  before = temperature_at(zone, air, periods, minute - 1)
  zone.step(before, air[minute], setting_at(periods, minute - 1))
}

// A zone's temperature as each minute begins, and as the last one ends.
pub fn Schedule.temperatures(self, mission: Mission, zone: Size) -> List<Temperature> {
  require @matches(mission) and zone < mission.zones.size
  claim result.size == mission.air.size
  claim every minute in 0..result.size {
    result[minute] == temperature_at(mission.zones[zone], mission.air, @heaters[zone], minute)
  }

  var history: List<Temperature> = [mission.zones[zone].start_temperature]
  for minute in 0..mission.minutes() {
    setting = setting_at(@heaters[zone], minute)
    history.push(mission.zones[zone].step(history[minute], mission.air[minute + 1], setting))
  }

  history
}

pub fn is_moving(activity: Activity, start: Minute?, minute: Minute) -> Bool {
  start is some(first) and first <= minute < first + activity.minutes
}

// What all the heaters and motors draw in one minute.
pub spec fn milliwatts_at(mission: Mission, schedule: Schedule, minute: Minute) -> Int {
  require schedule.matches(mission)

  heaters = range_list(0, mission.zones.size)
    .sum(zone => heater_milliwatts(mission.zones[zone], schedule.heaters[zone], minute))
  heaters + motor_milliwatts(mission, schedule.starts, minute)
}

pub spec fn heater_milliwatts(zone: Zone, periods: [Period], minute: Minute) -> Int {
  claim result >= 0

  zone.power(setting_at(periods, minute)).units
}

pub spec fn motor_milliwatts(mission: Mission, starts: [Minute?], minute: Minute) -> Int {
  require starts.size == mission.activities.size

  range_list(0, starts.size).sum(at => {
    activity = mission.activities[at]
    if is_moving(activity, starts[at], minute) { activity.motor_power.units } else { 0 }
  })
}

// What they draw over the whole day.
pub spec fn milliwatt_minutes(mission: Mission, schedule: Schedule) -> Int {
  require schedule.matches(mission)

  range_list(0, mission.minutes()).sum(minute => milliwatts_at(mission, schedule, minute))
}

pub fn Schedule.power_at(self, mission: Mission, minute: Minute) -> Watts {
  require @matches(mission)
  claim result.units == milliwatts_at(mission, self, minute)

  var heaters: Watts = 0, motors: Watts = 0
  for at, zone in mission.zones { heaters += zone.power(setting_at(@heaters[at], minute)) }
  for at, activity in mission.activities {
    if is_moving(activity, @starts[at], minute) { motors += activity.motor_power }
  }

  heaters + motors
}

pub fn Schedule.energy(self, mission: Mission) -> WattMinutes {
  require @matches(mission)
  claim result.units == milliwatt_minutes(mission, self)

  var total = 0
  for minute in 0..mission.minutes() { total += @power_at(mission, minute).units }
  WattMinutes.units(total)
}

// What one zone's heater draws over the whole day.
pub spec fn heater_milliwatt_minutes(mission: Mission, schedule: Schedule, zone: Size) -> Int {
  require schedule.matches(mission) and zone < mission.zones.size

  range_list(0, mission.minutes())
    .sum(minute => heater_milliwatts(mission.zones[zone], schedule.heaters[zone], minute))
}

pub fn Schedule.heater_energy(self, mission: Mission, zone: Size) -> WattMinutes {
  require @matches(mission) and zone < mission.zones.size
  claim result.units == heater_milliwatt_minutes(mission, self, zone)

  var total = 0
  for minute in 0..mission.minutes() {
    total += mission.zones[zone].power(setting_at(@heaters[zone], minute)).units
  }

  WattMinutes.units(total)
}

// What the motors draw over the whole day.
pub spec fn motor_milliwatt_minutes(mission: Mission, starts: [Minute?]) -> Int {
  require starts.size == mission.activities.size

  range_list(0, starts.size).sum(at => motors_take(mission.activities[at], starts[at]))
}

pub spec fn motors_take(activity: Activity, start: Minute?) -> Int {
  if start is none { 0 } else { activity.motor_power.units * activity.minutes }
}

pub fn motor_energy(mission: Mission, starts: [Minute?]) -> WattMinutes {
  require starts.size == mission.activities.size
  claim result.units == motor_milliwatt_minutes(mission, starts)

  var total: WattMinutes = 0
  for at, activity in mission.activities {
    if starts[at] is not none { total += activity.motor_energy() }
  }

  total
}

// The power that the motors leave for the heaters in each minute.
pub fn spare_after_motors(mission: Mission, starts: [Minute?]) -> List<Watts> {
  require starts.size == mission.activities.size
  claim result.size == mission.minutes()
  claim every minute in 0..mission.minutes() {
    result[minute].units == mission.power_limit.units - motor_milliwatts(mission, starts, minute)
  }

  var spare = List.filled(mission.minutes(), Watts(mission.power_limit))
  for at, activity in mission.activities {
    invariant every minute in 0..mission.minutes() {
      spare[minute].units
        == mission.power_limit.units - range_list(0, at).sum(done => {
          if is_moving(mission.activities[done], starts[done], minute) {
            mission.activities[done].motor_power.units
          } else {
            0
          }
        })
    }

    start = starts[at] else continue
    for edit watts in spare[start..start + activity.minutes] { watts -= activity.motor_power }
  }

  spare
}
