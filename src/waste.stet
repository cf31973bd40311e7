// The rule that no heater wastes energy, and a check of it. The check works from the finished
// schedule alone, and knows nothing of the draft that it came from.
import parallel
import ./courses { course_costs_its_heat, course_is_possible, course_of, demands_on, serves }
import ./missions { Mission }
import ./schedules {
  Schedule, heater_milliwatt_minutes, heater_milliwatts, milliwatts_at, setting_at,
}
import ./thrift { least_heat }
import ./units { Minute, Watts }

// No heater could take less energy, with the movements and the other heaters as they are.
pub spec fn is_thrifty(mission: Mission, schedule: Schedule) -> Bool {
  schedule.matches(mission)
    and every zone in 0..mission.zones.size { is_thrifty_in(mission, schedule, zone) }
}

spec fn is_thrifty_in(mission: Mission, schedule: Schedule, zone: Size) -> Bool {
  require schedule.matches(mission) and zone < mission.zones.size

  every other: Schedule {
    if reheats(mission, schedule, zone, other) {
      heater_milliwatt_minutes(mission, schedule, zone)
        <= heater_milliwatt_minutes(mission, other, zone)
    }
  }
}

// `other` serves the same movements, and only differs in one zone's heating.
spec fn reheats(mission: Mission, schedule: Schedule, zone: Size, other: Schedule) -> Bool {
  require schedule.matches(mission)

  serves(mission, other, schedule.starts) and every at in 0..mission.zones.size {
    at == zone or other.heaters[at] == schedule.heaters[at]
  }
}

// Returns the first zone that could be heated for less.
pub fn find_waste(mission: Mission, schedule: Schedule) -> Size? {
  require schedule.matches(mission)
  claim if result is none { is_thrifty(mission, schedule) }

  parallel.filled_by(mission.zones.size, zone => is_wasteful(mission, schedule, zone)).find(true)
}

fn is_wasteful(mission: Mission, schedule: Schedule, zone: Size) -> Bool {
  require schedule.matches(mission) and zone < mission.zones.size
  claim result or is_thrifty_in(mission, schedule, zone)

  (spare, demands) =
    (spare_for(mission, schedule, zone), demands_on(mission, schedule.starts, zone))
  least = least_heat(mission.zones[zone], mission.air, spare, demands) catch _ {
    panic("it has a heating, so one is found")
  }

  prove every other: Schedule {
    if reheats(mission, schedule, zone, other) {
      least.units <= heater_milliwatt_minutes(mission, other, zone)
    }
  } by {
    others_leave_enough(mission, schedule, zone, other)
    course_is_possible(mission, other, zone, spare)
    course_costs_its_heat(mission, other, zone)
  }

  schedule.heater_energy(mission, zone) > least
}

// The power that the motors and the other heaters leave a zone in each minute.
fn spare_for(mission: Mission, schedule: Schedule, zone: Size) -> List<Watts> {
  require schedule.matches(mission) and zone < mission.zones.size
  claim result.size == mission.minutes()
  claim every minute in 0..mission.minutes() {
    result[minute].units
      == mission.power_limit.units - milliwatts_beside(mission, schedule, zone, minute)
  }

  List.filled_by(mission.minutes(), minute => {
    own = mission.zones[zone].power(setting_at(schedule.heaters[zone], minute))
    mission.power_limit - schedule.power_at(mission, minute) + own
  })
}

// What everything but one heater draws in a minute.
spec fn milliwatts_beside(mission: Mission, schedule: Schedule, zone: Size, minute: Minute) -> Int {
  require schedule.matches(mission) and zone < mission.zones.size

  milliwatts_at(mission, schedule, minute)
    - heater_milliwatts(mission.zones[zone], schedule.heaters[zone], minute)
}

proof fn others_leave_enough(mission: Mission, schedule: Schedule, zone: Size, other: Schedule) {
  require schedule.matches(mission),
    zone < mission.zones.size,
    reheats(mission, schedule, zone, other)
  claim every minute in 0..mission.minutes() {
    heater_milliwatts(mission.zones[zone], other.heaters[zone], minute)
      <= mission.power_limit.units - milliwatts_beside(mission, schedule, zone, minute)
  } by {
    sum_differs_at(
      range_list(0, mission.zones.size),
      zone,
      at => heater_milliwatts(mission.zones[at], schedule.heaters[at], minute),
      at => heater_milliwatts(mission.zones[at], other.heaters[at], minute),
    )
  }
}
