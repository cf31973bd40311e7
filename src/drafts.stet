// A schedule in the making. This file adds and removes its movements. Each change replans the
// heaters that it affects, so a draft always keeps every safety rule but the battery's and the
// waits, which are left to the planner.
//
// There are very many changes, so that replanning, in reheating.stet, is quick and may waste heat.
// What a draft really costs is the energy of `economized`, in sharing.stet.
part reheating, sharing

import parallel
import ./courses { course_is_possible, course_of, demands_on, motors_leave_enough, serves }
import ./heating { Heating, plan_heating }
import ./missions { Activity, Mission }
import ./pricing { least_plan_energy }
import ./routes { Pulses }
import ./schedules { Schedule, spare_after_motors }
import ./thermal { Mode }
import ./thrift { cheapest_heating }
import ./units { Minute, WattMinutes, Watts }

// Why an activity can't start at some minute.
pub type Refusal =
  | joints_busy(activity: Size)
  | motor_power
  | too_hot(zone: Size)
  | too_cold(zone: Size)
  | starves(zone: Size)  // It doesn't use that zone, but would take the power that heats it.
  | heater_power

// It calls no zone too hot or too cold unless the activity has a joint there.
pub spec fn Refusal.blames_own_zone(self, activity: Activity) -> Bool {
  match self {
    :too_hot(zone) | :too_cold(zone) => any joint in activity.joints { joint.zone == zone }
    else => true
  }
}

// An activity can only trouble a zone that it doesn't use by drawing power.
fn Refusal.put_to(self, activity: Activity) -> Refusal {
  match self {
    :too_hot(zone) | :too_cold(zone) if not activity.uses_zone(zone) => :starves(zone)
    else => self
  }
}

// The energy is the whole draft's.
pub type Trial = fits(start: Minute, energy: WattMinutes) | refused(Refusal)

pub type Draft {
  pub readonly starts: List<Minute?>,
  pub readonly energy: WattMinutes,
  heatings: List<Heating>,
  // The power that's unused in each minute.
  spare: List<Watts>,
}

pub fn Draft.empty(mission: Mission) -> Draft {
  Draft {
    starts: List.filled_by(mission.activities.size, _ => none),
    energy: 0,
    heatings: List.filled(mission.zones.size, Heating {}),
    spare: List.filled(mission.minutes(), Watts(mission.power_limit)),
  }
}

// A draft of a safe schedule, without any heat that it wastes.
pub fn Draft.of(mission: Mission, schedule: Schedule) -> Draft {
  var draft = Draft { ..Draft.empty(mission), starts: schedule.starts }
  for at, activity in mission.activities {
    start = schedule.starts[at] else continue
    draft.spend(start, start + activity.minutes, activity.motor_power)
  }

  for at, periods in schedule.heaters {
    energy = periods.sum(period => period.energy(mission.zones[at]))
    draft.replace_heating(mission, at, Heating { periods, energy })
  }

  draft.trim(mission)
  draft
}

pub fn Draft.schedule(self) -> Schedule {
  Schedule { starts: @starts, heaters: @heatings.map(heating => heating.periods) }
}

// It has every activity that `other` has, though perhaps at other times.
pub spec fn Draft.keeps(self, other: Draft) -> Bool {
  @starts.size == other.starts.size
    and every at, start in other.starts { start is none or @starts[at] is not none }
}

pub fn Draft.has_more_than(self, other: Draft) -> Bool {
  require @starts.size == other.starts.size
  claim if result { @keeps(other) }

  (every at, start in other.starts { start is none or @starts[at] is not none })
    and any at, start in other.starts { start is none and @starts[at] is not none }
}

pub spec fn Draft.has_all(self, activities: [Int]) -> Bool {
  every at, start in @starts { start is not none or not activities.has(at) }
}

// The activities that it has, most important first.
pub fn Draft.running(self, mission: Mission) -> List<Int> {
  mission.by_priority().filter(at => @starts[at] is not none)
}

// Those of them that are moving at some time from `from` until just before `to`.
pub fn Draft.running_between(self, mission: Mission, from: Int, to: Int) -> List<Int> {
  @running(mission).filter(at => {
    @starts[at] is some(start) and start < to and from < start + mission.activities[at].minutes
  })
}

// This draft with one more activity. No other movement changes.
pub fn Draft.adding(self, mission: Mission, at: Size, start: Minute) -> Draft fails Refusal {
  require @starts.size == mission.activities.size and @starts[at] is none
  claim if succeeds { result.starts == @starts.with_item_at(at, start) }

  // Unless it blames the sharing of power among heaters, no heating at all would have done.
  claim if fails refusal and refusal is not :heater_power {
    every schedule: Schedule {
      not serves(mission, schedule, @starts.with_item_at(at, start))
    }
  }

  claim if fails refusal { refusal.blames_own_zone(mission.activities[at]) }

  // An activity that it blames does share a joint, and is moving at the time.
  claim if fails :joints_busy(rival) {
    mission.activities[rival].shares_joint(mission.activities[at])
      and @starts[rival] is some(other)
      and start - mission.activities[rival].minutes < other < start + mission.activities[at].minutes
  }

  activity = mission.activities[at]
  if @rival_of(mission, activity, start) is some(rival) { fail :joints_busy(rival) }

  var draft = copy self
  if not draft.start_motors(mission, at, start) { fail :motor_power }
  draft.reheat(mission, mission.zones_of(at)) catch refusal { fail refusal.put_to(activity) }
  draft
}

// This draft with several more activities, if they fit. Each zone is only replanned once.
pub fn Draft.adding_all(self, mission: Mission, added: [Int], starts: [Minute]) -> Draft? {
  claim if result is some(fuller) { fuller.keeps(self) and fuller.has_all(added) }

  var draft = copy self
  for index, at in added {
    if draft.rival_of(mission, mission.activities[at], starts[index]) is not none { return none }
    if not draft.start_motors(mission, at, starts[index]) { return none }
  }

  draft.reheat(mission, mission.zones_used_by(added)) catch _ { return none }
  draft
}

// Gives an activity its start and its power, and leaves the heaters as they are. Returns false if
// the motors would pass the power limit even with every heater off.
fn Draft.start_motors(edit self, mission: Mission, at: Size, start: Minute) -> Bool {
  require @starts.size == mission.activities.size and at < @starts.size
  claim @starts == (old @starts).with_item_at(at, start)
  claim result or every schedule: Schedule { not serves(mission, schedule, @starts) }

  activity = mission.activities[at]
  end = start + activity.minutes
  @starts[at] = start
  @spend(start, end, activity.motor_power)

  // The first test is much the quicker, and is usually enough.
  not @is_overloaded(start, end)
    or spare_after_motors(mission, @starts)[start..end].all(spare => spare >= 0)
}

// Whether adding these activities looks sure to bring the energy up to `limit`. It goes a zone at a
// time, as if no other needed power, so it can often tell much sooner than `adding_all`.
pub fn Draft.would_reach(
  self,
  mission: Mission,
  added: [Int],
  starts: [Minute],
  limit: WattMinutes,
) -> Bool {
  planned = @starts_with(added, starts)
  var energy = @energy + mission.motor_energy_of(added)
  spare = spare_after_motors(mission, planned)
  for zone in mission.zones_used_by(added) {
    demands = demands_on(mission, planned, zone)
    heating = plan_heating(mission.zones[zone], mission.air, spare, demands) catch _ { return true }
    energy += heating.energy - @heatings[zone].energy
    if energy >= limit { return true }
  }

  false
}

pub fn Draft.starts_of(self, running: [Int]) -> List<Minute> {
  running.map(at => @starts[at] else panic("it's running"))
}

pub fn Draft.starts_with(self, added: [Int], starts: [Minute]) -> List<Minute?> {
  var planned = copy @starts
  for index, at in added { planned[at] = starts[index] }
  planned
}

// The first activity that would have one of this one's joints.
fn Draft.rival_of(self, mission: Mission, activity: Activity, start: Minute) -> Size? {
  for at, other in mission.activities {
    other_start = @starts[at] else continue
    overlaps = other_start < start + activity.minutes and start < other_start + other.minutes
    if overlaps and other.shares_joint(activity) { return at }
  }

  none
}

// Those of these starts at which an activity's joints are free, and there's power for its motors.
pub fn Draft.free_among(self, mission: Mission, at: Size, starts: [Int]) -> List<Int> {
  (activity, spare) = (mission.activities[at], spare_after_motors(mission, @starts))
  starts.filter(start => {
    @rival_of(mission, activity, start) is none
      and spare[start..start + activity.minutes].all(watts => watts >= activity.motor_power)
  })
}

// What would come of adding an activity at each of these starts. Unlike a search for fits, it says
// why each of the others is refused, which an appeal has to know.
pub fn Draft.try_starts(self, mission: Mission, at: Size, starts: [Int]) -> List<Trial> {
  require at < @starts.size
  claim result.size == starts.size
  claim every index, trial in result {
    match trial {
      :fits(start, _) => start == starts[index]
      :refused(refusal) => refusal is :heater_power or every schedule: Schedule {
        not serves(mission, schedule, @starts.with_item_at(at, starts[index]))
      }
    }
  }

  claim every trial in result {
    if trial is :refused(refusal) { refusal.blames_own_zone(mission.activities[at]) }
  }

  parallel.filled_by(starts.size, index => {
    added = @adding(mission, at, starts[index]) catch refusal { return :refused(refusal) }
    :fits(start: starts[index], energy: added.energy)
  })
}

// An activity's own zones, and the heated ones that its motors could leave with less to work with.
pub fn Draft.zones_affected_by(self, mission: Mission, at: Size) -> List<Int> {
  claim result == range_list(0, mission.zones.size).filter(zone => result.has(zone))

  (activity, spare) = (mission.activities[at], spare_after_motors(mission, @starts))
  mission.zone_positions().filter(zone => {
    heater = mission.zones[zone]
    can_starve = spare[activity.earliest_start..activity.latest_end].any(watts => {
      heater.strongest_mode(watts - activity.motor_power) != heater.strongest_mode(watts)
    })

    activity.uses_zone(zone) or (can_starve and not @heatings[zone].periods.is_empty())
  })
}

// Adds an activity at a start that a trial has shown to fit.
pub fn Draft.adding_tried(self, mission: Mission, at: Size, start: Minute) -> Draft {
  @adding(mission, at, start) catch _ { panic("that start was tried, and it fits") }
}

// This draft without some of its activities, or the heat that only they needed. It never takes more
// energy than it did with them.
pub fn Draft.without(self, mission: Mission, removed: [Int]) -> Draft {
  claim result.starts.size == @starts.size
  claim every at, start in @starts {
    result.starts[at] == if removed.has(at) { none } else { start }
  }

  var draft = copy self
  for at in removed {
    start = draft.starts[at] else continue
    activity = mission.activities[at]
    draft.starts[at] = none
    draft.spend(start, start + activity.minutes, -activity.motor_power)
  }

  draft.trim(mission)
  draft
}
