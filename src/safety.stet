// The rules that make a schedule safe to send to the rover, and a check of them. The check replays
// the schedule from scratch, and knows nothing of how it was found.
import ./missions { Activity, Mission }
import ./schedules { Period, Schedule, milliwatt_minutes, milliwatts_at, temperature_at }
import ./thermal { Zone }
import ./units { Minute, Temperature }

pub spec fn is_safe(mission: Mission, schedule: Schedule) -> Bool {
  is_workable(mission, schedule)
    and keeps_waits(mission, schedule)
    and keeps_battery(mission, schedule)
}

// It would be safe on a battery that was large enough, if no activity had to follow another.
pub spec fn is_workable(mission: Mission, schedule: Schedule) -> Bool {
  schedule.matches(mission)
    and keeps_windows(mission, schedule)
    and keeps_joints_apart(mission, schedule)
    and keeps_heaters_sane(mission, schedule)
    and keeps_joints_in_range(mission, schedule)
    and keeps_power_limit(mission, schedule)
}

// Every joint is in its range, and has its margin above the minimum, from the moment its movement
// starts to the moment it ends.
spec fn keeps_joints_in_range(mission: Mission, schedule: Schedule) -> Bool {
  require schedule.matches(mission)

  every at, activity in mission.activities {
    if schedule.starts[at] is some(start) {
      is_in_range(mission, schedule.heaters, activity, start)
    }
  }
}

pub spec fn is_in_range(
  mission: Mission,
  heaters: [List<Period>],
  activity: Activity,
  start: Minute,
) -> Bool {
  require heaters.size == mission.zones.size

  start + activity.minutes <= mission.minutes() and every joint in activity.joints {
    joint.zone < mission.zones.size and every minute in start..=start + activity.minutes {
      joint.min + mission.margin
        <= temperature_at(mission.zones[joint.zone], mission.air, heaters[joint.zone], minute)
        <= joint.max
    }
  }
}

// Heaters and motors together are within the power limit in every minute.
spec fn keeps_power_limit(mission: Mission, schedule: Schedule) -> Bool {
  require schedule.matches(mission)

  every minute in 0..mission.minutes() {
    milliwatts_at(mission, schedule, minute) <= mission.power_limit.units
  }
}

pub spec fn keeps_battery(mission: Mission, schedule: Schedule) -> Bool {
  require schedule.matches(mission)

  if mission.battery is some(battery) {
    milliwatt_minutes(mission, schedule) <= battery.units
  } else {
    true
  }
}

fn keeps_windows(mission: Mission, schedule: Schedule) -> Bool {
  require schedule.matches(mission)

  every at, activity in mission.activities {
    schedule.starts[at] is not some(start)
      or (activity.earliest_start <= start and start + activity.minutes <= activity.latest_end)
  }
}

// All that an activity follows runs and has ended, with every wait inside its limits.
pub fn keeps_waits(mission: Mission, schedule: Schedule) -> Bool {
  require schedule.matches(mission)

  every at, activity in mission.activities {
    schedule.starts[at] is not some(start) or may_follow(mission, schedule.starts, activity, start)
  }
}

pub fn may_follow(mission: Mission, starts: [Minute?], activity: Activity, start: Int) -> Bool {
  require starts.size == mission.activities.size

  activity.after.all(link => {
    link.activity < starts.size
      and starts[link.activity] is some(earlier)
      and earlier + mission.activities[link.activity].minutes + link.min_wait <= start
      and (link.max_wait is not some(most)
        or start <= earlier + mission.activities[link.activity].minutes + most)
  })
}

// Two activities that share a joint don't overlap.
fn keeps_joints_apart(mission: Mission, schedule: Schedule) -> Bool {
  require schedule.matches(mission)

  every later, second in mission.activities {
    every earlier, first in mission.activities[..later] {
      (schedule.starts[earlier], schedule.starts[later]) is not (some(a), some(b))
        or a + first.minutes <= b
        or b + second.minutes <= a
        or not first.shares_joint(second)
    }
  }
}

// A heater has one setting at a time, only during the day, and never one that's too hot.
fn keeps_heaters_sane(mission: Mission, schedule: Schedule) -> Bool {
  require schedule.matches(mission)

  every at, zone in mission.zones { is_sane(zone, schedule.heaters[at], mission.minutes()) }
}

fn is_sane(zone: Zone, periods: [Period], day_ends: Minute) -> Bool {
  every at, period in periods {
    (at == 0 or periods[at - 1].end <= period.start)
      and period.end <= day_ends
      and match period.setting {
        :off => true
        :hold(setpoint) | :warm(setpoint) => setpoint <= zone.max_setpoint
      }
  }
}

// In any minute that a joint ends above its maximum, moving or idle, its heater gave it no heat.
pub spec fn never_overheats(mission: Mission, schedule: Schedule) -> Bool {
  schedule.matches(mission) and every joint in mission.joints {
    (zone, periods) = (mission.zones[joint.zone], schedule.heaters[joint.zone])
    every minute in 0..mission.minutes() {
      before = temperature_at(zone, mission.air, periods, minute)
      after = temperature_at(zone, mission.air, periods, minute + 1)
      after <= joint.max or after == zone.drift(before, mission.air[minute + 1])
    }
  }
}

pub proof fn safe_heaters_never_overheat(mission: Mission, schedule: Schedule) {
  require is_safe(mission, schedule)
  claim never_overheats(mission, schedule)
}

// Nothing starts until all that it needs has run and ended, however far back in its chain.
pub spec fn never_jumps_ahead(mission: Mission, schedule: Schedule) -> Bool {
  schedule.matches(mission)
    and every at in 0..mission.activities.size { needs_have_ended(mission, schedule, at) }
}

spec fn needs_have_ended(mission: Mission, schedule: Schedule, at: Size) -> Bool {
  require schedule.matches(mission) and at < mission.activities.size

  schedule.starts[at] is not some(start) or every need_at, need in mission.activities {
    if mission.activities[at].needs.has(need_at) {
      schedule.starts[need_at] is some(earlier) and earlier + need.minutes <= start
    }
  }
}

pub proof fn safe_chains_never_jump_ahead(mission: Mission, schedule: Schedule) {
  require is_safe(mission, schedule)
  claim never_jumps_ahead(mission, schedule)

  prove every at in 0..mission.activities.size { needs_have_ended(mission, schedule, at) } by {
    chain_has_ended(mission, schedule, at)
  }
}

proof fn chain_has_ended(mission: Mission, schedule: Schedule, at: Size) {
  require schedule.matches(mission), keeps_waits(mission, schedule), at < mission.activities.size
  decreases schedule.starts[at] else 0
  claim needs_have_ended(mission, schedule, at)

  if schedule.starts[at] is not none {
    prove every link in mission.activities[at].after {
      needs_have_ended(mission, schedule, link.activity)
    } by {
      chain_has_ended(mission, schedule, link.activity)
    }
  }
}

pub type Breach = shape | window | wait | joint_clash | heater | temperature | power | battery

// Returns the first rule that the schedule breaks.
pub fn find_breach(mission: Mission, schedule: Schedule) -> Breach? {
  // It accepts every safe schedule, and no other.
  claim (result is none) == is_safe(mission, schedule)
  claim (result is none | some(:battery))
    == (is_workable(mission, schedule) and keeps_waits(mission, schedule))

  if not schedule.matches(mission) { return :shape }
  if not keeps_windows(mission, schedule) { return :window }
  if not keeps_waits(mission, schedule) { return :wait }
  if not keeps_joints_apart(mission, schedule) { return :joint_clash }
  if not keeps_heaters_sane(mission, schedule) { return :heater }
  if not checks_temperatures(mission, schedule) { return :temperature }
  if not checks_power(mission, schedule) { return :power }
  if mission.battery is some(battery) and schedule.energy(mission) > battery { return :battery }
  none
}

fn checks_temperatures(mission: Mission, schedule: Schedule) -> Bool {
  require schedule.matches(mission)
  claim result == keeps_joints_in_range(mission, schedule)

  replay = Replay.of(mission, schedule)
  every at, activity in mission.activities {
    schedule.starts[at] is not some(start) or replay.is_in_range(activity, start)
  }
}

fn checks_power(mission: Mission, schedule: Schedule) -> Bool {
  require schedule.matches(mission)
  claim result == keeps_power_limit(mission, schedule)

  every minute in 0..mission.minutes() { schedule.power_at(mission, minute) <= mission.power_limit }
}

// Every zone's temperature through the day.
pub type Replay {
  zones: List<List<Temperature>>,
  pub readonly mission: read Mission,
  pub readonly heaters: [List<Period>],
}
  claim @zones.size == @mission.zones.size and @heaters.size == @zones.size
  claim every zone in 0..@zones.size {
    @zones[zone].size == @mission.air.size and every minute in 0..@mission.air.size {
      @zones[zone][minute]
        == temperature_at(@mission.zones[zone], @mission.air, @heaters[zone], minute)
    }
  }

pub fn Replay.of(mission: Mission, schedule: Schedule) -> Replay {
  require schedule.matches(mission)
  claim identical(result.mission, mission) and identical(result.heaters, schedule.heaters)

  Replay {
    zones: List.filled_by(mission.zones.size, zone => schedule.temperatures(mission, zone)),
    mission,
    heaters: schedule.heaters,
  }
}

pub fn Replay.is_in_range(self, activity: Activity, start: Minute) -> Bool {
  claim result == is_in_range(@mission, @heaters, activity, start)

  end = start + activity.minutes
  if end > @mission.minutes() { return false }
  for joint in activity.joints {
    if joint.zone >= @zones.size { return false }
    lowest = joint.min_with(@mission.margin)
    for minute in start..end + 1 {
      if not lowest <= @zones[joint.zone][minute] <= joint.max { return false }
    }
  }

  true
}
