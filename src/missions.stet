// One day's work for the rover, and the conditions that it has to be done in. Its minutes count
// from the start of the forecast.
import graph
import ./thermal { Zone }
import ./units { Celsius, Margin, Minute, Power, Temperature, TimeOfSol, WattMinutes, energy_of }

// `zone` is a position in the mission's zones.
pub data Joint { name: Text, zone: Size, min: Temperature, max: Temperature } where min <= max

// The coldest that it may move at. That can be above its maximum, and then it can't move at all.
pub fn Joint.min_with(self, margin: Margin) -> Celsius { @min + margin }

// 1 is the highest.
pub type Priority = Int where it >= 1

// An activity that another follows, by its position in the mission. The wait runs from its end to
// the other's start, and both limits are included.
pub data Link { activity: Size, min_wait: Minute = 0, max_wait: Minute? = none }

pub data Activity {
  name: Text,
  priority: Priority,
  minutes: Minute,
  motor_power: Power,
  joints: List<Joint>,
  earliest_start: Minute,
  latest_end: Minute,
  after: List<Link> = [],
  // The activities that it follows, and all that they need. `with_needs` works these out.
  needs: Set<Int> = Set(),
} where minutes >= 1 and earliest_start + minutes <= latest_end

pub data Mission {
  begins: TimeOfSol,
  // The air's temperature at the start of each minute, and at the end of the last.
  air: List<Temperature>,
  zones: List<Zone>,
  // All of the rover's joints, including any that no activity moves.
  joints: List<Joint>,
  activities: List<Activity>,
  power_limit: Power,
  battery: WattMinutes?,
  margin: Margin = 0,
}
  where 2 <= air.size <= units.minutes_per_sol + 1,
    joints.all(joint => joint.zone < zones.size and zones[joint.zone].max_setpoint <= joint.max),
    activities.all(activity => activity.joints.all(joint => joints.has(joint))),
    needs_add_up(activities)

// Each activity needs just those that it follows and all that they need, and never itself.
fn needs_add_up(activities: [Activity]) -> Bool {
  every at, activity in activities {
    not activity.needs.has(at)
      and (activity.after.all(link => {
        link.activity < activities.size
          and activity.needs.has(link.activity)
          and activity.needs.has_all(activities[link.activity].needs)
      }))
      and activity.needs.all(need => {
        activity.after.any(link => {
          link.activity == need or activities[link.activity].needs.has(need)
        })
      })
  }
}

// An activity that's in a circle comes out needing itself.
pub fn with_needs(activities: [Activity]) -> List<Activity> {
  claim result.size == activities.size
  claim every at, activity in activities {
    identical(result[at], Activity { ..activity, needs: result[at].needs })
  }

  var linked = copy activities
  for edit activity in linked {
    activity.needs = graph.reachable(activity.followed(), at => activities[at].followed())
  }

  linked
}

pub fn Mission.minutes(self) -> Minute { @air.size - 1 }

pub fn Mission.zone_positions(self) -> List<Int> {
  claim result == range_list(0, @zones.size)

  List.filled_by(@zones.size, at => at)
}

// The order in which zones take their turns at the power. The file's order must never decide that.
pub fn Mission.zones_by_name(self) -> List<Int> {
  @zone_positions().sorted_by(zone => @zones[zone].name[..])
}

// The zones that one activity's joints are in, by name.
pub fn Mission.zones_of(self, at: Size) -> List<Int> {
  @zones_by_name().filter(zone => @activities[at].uses_zone(zone))
}

// The same, for any of several activities.
pub fn Mission.zones_used_by(self, these: [Int]) -> List<Int> {
  @zones_by_name().filter(zone => these.any(at => @activities[at].uses_zone(zone)))
}

pub fn Mission.motor_energy_of(self, these: [Int]) -> WattMinutes {
  these.sum(at => @activities[at].motor_energy())
}

// The activities' positions, most important first. Those that tie stay in the file's order.
pub fn Mission.by_priority(self) -> List<Int> {
  claim every at in result { 0 <= at < @activities.size }
  claim every at in 0..@activities.size { result.count_of(at) == 1 }
  claim every later in 0..result.size {
    every earlier in 0..later {
      (first, second) = (result[earlier], result[later])
      (@activities[first].priority, first) < (@activities[second].priority, second)
    }
  }

  List.filled_by(@activities.size, at => at).sorted_by(at => @activities[at].priority)
}

// An activity's place in that order, for comparing with another's.
pub fn Mission.turn_of(self, at: Size) -> (Priority, Size) { (@activities[at].priority, at) }

// Those of strictly lower priority than one activity, in the same order.
pub fn Mission.outranked_by(self, at: Size) -> List<Int> {
  require at < @activities.size
  claim every other_at, other in @activities {
    result.has(other_at) == (other.priority > @activities[at].priority)
  }

  @by_priority().filter(other => @activities[other].priority > @activities[at].priority)
}

// Those of strictly higher priority.
pub fn Mission.outranking(self, at: Size) -> List<Int> {
  @by_priority().filter(other => @activities[other].priority < @activities[at].priority)
}

pub fn Mission.without_battery(self) -> Mission { Mission { ..self, battery: none } }

// How much more than the battery has this is, or none if it can pay.
pub fn Mission.shortfall(self, energy: WattMinutes) -> WattMinutes? {
  if @battery is some(battery) and energy > battery { energy - battery } else { none }
}

pub fn Mission.can_afford(self, energy: WattMinutes) -> Bool { @shortfall(energy) is none }

pub fn Activity.latest_start(self) -> Minute { @latest_end - @minutes }

// Every start that its window allows.
pub fn Activity.starts(self) -> List<Int> {
  claim result == range_list(@earliest_start, @latest_end - @minutes + 1)
  claim every start in @earliest_start..@latest_end - @minutes + 1 { result.has(start) }

  List.filled_by(@latest_start() - @earliest_start + 1, delay => @earliest_start + delay)
}

pub fn Activity.followed(self) -> List<Int> { @after.map(link => link.activity) }

pub fn Activity.follows(self, at: Int) -> Bool { @after.any(link => link.activity == at) }

pub fn Activity.motor_energy(self) -> WattMinutes { energy_of(@motor_power, @minutes) }

pub fn Activity.uses_zone(self, zone: Int) -> Bool { @joints.any(joint => joint.zone == zone) }

pub fn Activity.shares_joint(self, other: Activity) -> Bool {
  claim result == any ours in @joints {
    any theirs in other.joints { ours.name == theirs.name }
  }

  @joints.any(ours => other.joints.any(theirs => ours.name == theirs.name))
}
