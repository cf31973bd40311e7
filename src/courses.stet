// A schedule as one zone's heater sees it. The rules speak of whole schedules, and a heater is
// planned in terms of a course, its demands and the spare power. This ties the two together, so
// that what's proved of every course holds of every schedule.
import ./corridors { Course, Demand }
import ./missions { Activity, Mission }
import ./safety { is_workable }
import ./schedules {
  Schedule, heater_milliwatt_minutes, heater_milliwatts, milliwatts_at, motor_milliwatts,
  setting_at, temperature_at,
}
import ./units { Margin, Minute, Watts }

pub spec fn course_of(mission: Mission, schedule: Schedule, zone: Size) -> Course {
  opaque

  require schedule.matches(mission) and zone < mission.zones.size
  claim result.settings.size == mission.minutes() and result.temperatures.size == mission.air.size
  claim every minute in 0..mission.minutes() {
    result.settings[minute] == setting_at(schedule.heaters[zone], minute)
  }

  claim every minute in 0..mission.air.size {
    result.temperatures[minute]
      == temperature_at(mission.zones[zone], mission.air, schedule.heaters[zone], minute)
  }

  periods = schedule.heaters[zone]
  Course {
    settings: range_list(0, mission.minutes()).map(minute => setting_at(periods, minute)),
    temperatures: range_list(0, mission.air.size)
      .map(minute => temperature_at(mission.zones[zone], mission.air, periods, minute)),
  }
}

// A schedule with just these starts, that keeps every rule but perhaps the battery's and the waits.
pub spec fn serves(mission: Mission, schedule: Schedule, starts: [Minute?]) -> Bool {
  is_workable(mission, schedule) and schedule.starts == starts
}

// The same, but with one more activity, which may start at any time.
pub spec fn serves_with(
  mission: Mission,
  schedule: Schedule,
  starts: [Minute?],
  added: Size,
) -> Bool {
  added < starts.size
    and schedule.starts.size == starts.size
    and schedule.starts[added] is some(start)
    and serves(mission, schedule, starts.with_item_at(added, start))
}

// What the movements at these starts ask of a zone.
pub fn demands_on(mission: Mission, starts: [Minute?], zone: Size) -> List<Demand> {
  require starts.size == mission.activities.size and zone < mission.zones.size

  // They ask no more than the rules do, of any schedule that has those movements.
  claim every schedule: Schedule {
    if is_workable(mission, schedule) and has_all(schedule, starts) {
      course_of(mission, schedule, zone).meets(result)
    }
  }

  var demands = List<Demand>()
  for at, activity in mission.activities {
    start = starts[at] else continue
    demands.append(demands_of(activity, mission.margin, zone, start, start + activity.minutes))
  }

  demands
}

pub spec fn has_all(schedule: Schedule, starts: [Minute?]) -> Bool {
  schedule.starts.size == starts.size
    and every at, start in starts { start is none or schedule.starts[at] == start }
}

pub fn demands_of(
  activity: Activity,
  margin: Margin,
  zone: Size,
  start: Minute,
  end: Minute,
) -> List<Demand> {
  claim every demand in result {
    demand.start == start and demand.end == end and any joint in activity.joints {
      joint.zone == zone and joint.min + margin == demand.min and joint.max == demand.max
    }
  }

  activity.joints.filter_map(joint => {
    if joint.zone != zone { return none }
    Demand { start, end, min: joint.min_with(margin), max: joint.max }
  })
}

// A heater's course is possible on any power that's at least what it draws.
pub proof fn course_is_possible(mission: Mission, schedule: Schedule, zone: Size, spare: [Watts]) {
  require is_workable(mission, schedule), zone < mission.zones.size, spare.size == mission.minutes()
  require every minute in 0..mission.minutes() {
    heater_milliwatts(mission.zones[zone], schedule.heaters[zone], minute) <= spare[minute].units
  }

  claim course_of(mission, schedule, zone).is_possible(mission.zones[zone], mission.air, spare)
}

// No heater draws more than the motors leave.
pub proof fn motors_leave_enough(mission: Mission, schedule: Schedule, zone: Size) {
  require is_workable(mission, schedule), zone < mission.zones.size
  claim every minute in 0..mission.minutes() {
    heater_milliwatts(mission.zones[zone], schedule.heaters[zone], minute)
      <= mission.power_limit.units - motor_milliwatts(mission, schedule.starts, minute)
  }
}

// A course costs just what the schedule's heater draws.
pub proof fn course_costs_its_heat(mission: Mission, schedule: Schedule, zone: Size) {
  require schedule.matches(mission), zone < mission.zones.size
  claim course_of(mission, schedule, zone).milliwatt_minutes(mission.zones[zone], 0)
    == heater_milliwatt_minutes(mission, schedule, zone)

  course_costs_the_rest(mission, schedule, zone, 0)
}

proof fn course_costs_the_rest(mission: Mission, schedule: Schedule, zone: Size, from: Minute) {
  require schedule.matches(mission), zone < mission.zones.size, from <= mission.minutes()
  decreases mission.minutes() - from
  claim course_of(mission, schedule, zone).milliwatt_minutes(mission.zones[zone], from)
    == range_list(from, mission.minutes())
      .sum(minute => heater_milliwatts(mission.zones[zone], schedule.heaters[zone], minute))

  if from < mission.minutes() { course_costs_the_rest(mission, schedule, zone, from + 1) }
}
