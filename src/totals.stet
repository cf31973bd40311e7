// A day's energy is the same whether it's added up by the minute, as the battery's rule does, or by
// heater and activity, as the planner and the budget do. Only proofs use this module.
import ./missions { Activity, Mission }
import ./safety { is_workable }
import ./schedules {
  Schedule, heater_milliwatt_minutes, heater_milliwatts, is_moving, milliwatt_minutes,
  motor_milliwatt_minutes, motor_milliwatts, motors_take,
}
import ./units { Minute }

pub proof fn energy_adds_up(mission: Mission, schedule: Schedule) {
  require is_workable(mission, schedule)
  claim milliwatt_minutes(mission, schedule)
    == range_list(0, mission.zones.size)
        .sum(zone => heater_milliwatt_minutes(mission, schedule, zone))
      + motor_milliwatt_minutes(mission, schedule.starts)

  heaters_add_up(mission, schedule, mission.minutes())
  motors_add_up(mission, schedule.starts, mission.minutes())
  prove every at, activity in mission.activities {
    spent_by(activity, schedule.starts[at], mission.minutes())
      == motors_take(activity, schedule.starts[at])
  }

  (minutes, zones) = (range_list(0, mission.minutes()), range_list(0, mission.zones.size))
  motors = minutes.sum(minute => motor_milliwatts(mission, schedule.starts, minute))
  heaters = minutes.sum(
    minute => zones.sum(
      zone => heater_milliwatts(mission.zones[zone], schedule.heaters[zone], minute)
    )
  )
  prove motors == motor_milliwatt_minutes(mission, schedule.starts)
  prove heaters == zones.sum(zone => heater_milliwatt_minutes(mission, schedule, zone))
  prove milliwatt_minutes(mission, schedule) == heaters + motors
}

pub proof fn one_more_adds_its_motors(
  mission: Mission,
  starts: [Minute?],
  added: Size,
  start: Minute,
) {
  require starts.size == mission.activities.size, added < starts.size, starts[added] is none
  claim motor_milliwatt_minutes(mission, starts.with_item_at(added, start))
    == motor_milliwatt_minutes(mission, starts) + mission.activities[added].motor_energy().units

  more = starts.with_item_at(added, start)
  sum_differs_at(
    range_list(0, starts.size),
    added,
    at => motors_take(mission.activities[at], starts[at]),
    at => motors_take(mission.activities[at], more[at]),
  )
}

proof fn heaters_add_up(mission: Mission, schedule: Schedule, until: Minute) {
  require schedule.matches(mission)

  spec minutes = range_list(0, until)
  spec zones = range_list(0, mission.zones.size)
  claim minutes.sum(
    minute => zones.sum(
      zone => heater_milliwatts(mission.zones[zone], schedule.heaters[zone], minute)
    )
  )
    == zones.sum(
      zone => minutes.sum(
        minute => heater_milliwatts(mission.zones[zone], schedule.heaters[zone], minute)
      )
    )

  if until > 0 { heaters_add_up(mission, schedule, until - 1) }
}

proof fn motors_add_up(mission: Mission, starts: [Minute?], until: Minute) {
  require starts.size == mission.activities.size
  claim range_list(0, until).sum(minute => motor_milliwatts(mission, starts, minute))
    == range_list(0, starts.size).sum(at => spent_by(mission.activities[at], starts[at], until))

  if until > 0 {
    motors_add_up(mission, starts, until - 1)
    prove every at, activity in mission.activities {
      spent_by(activity, starts[at], until)
        == spent_by(activity, starts[at], until - 1)
          + if is_moving(activity, starts[at], until - 1) { activity.motor_power.units } else { 0 }
    }
  }
}

// What an activity's motors have drawn as a minute begins.
spec fn spent_by(activity: Activity, start: Minute?, minute: Minute) -> Int {
  first = start else return 0
  activity.motor_power.units * min(max(minute - first, 0), activity.minutes)
}
