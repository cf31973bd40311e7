// A small rover that the tests share, with numbers that are easy to work out by hand.
import ./drafts { Draft }
import ./missions { Activity, Joint, Link, Mission, with_needs }
import ./safety { find_breach }
import ./thermal { Zone }
import ./units { Minute, Temperature, TimeOfSol }

// From -80, it takes 20 minutes to warm either zone for its joints.
pub const arm = Zone {
  name: "arm",
  start_temperature: -80,
  warming_rate: 2,
  cooling_rate: 1,
  warm_power: 60,
  hold_power: 10,
  max_setpoint: 50,
}

pub const mast = Zone { ..arm, name: "mast" }

pub const elbow = Joint { name: "elbow", zone: 0, min: -40, max: 50 }
pub const wrist = Joint { name: "wrist", zone: 0, min: -40, max: 50 }
pub const pan = Joint { name: "pan", zone: 1, min: -40, max: 50 }

// Ten minutes at 20 W, at any time between `from` and `to`.
pub fn movement(name: Str, priority: Int, joints: [Joint], from: Minute, to: Minute) -> Activity {
  Activity {
    name,
    priority,
    minutes: 10,
    motor_power: 20,
    joints,
    earliest_start: from,
    latest_end: to,
  }
}

// The same activity, following one more.
pub fn following(activity: Activity, at: Size, min: Minute = 0, max: Minute? = none) -> Activity {
  Activity {
    ..activity,
    after: activity.after + [Link { activity: at, min_wait: min, max_wait: max }],
  }
}

// Five hours at -80, with power to spare.
pub fn cold_day(activities: [Activity]) -> Mission {
  var joints: List<Joint> = [elbow, wrist, pan], zones: List<Zone> = [arm, mast]
  for joint in activities.flat_map(activity => activity.joints) {
    joints.push_unique(joint)
    zones[joint.zone].max_setpoint = min(zones[joint.zone].max_setpoint, joint.max)
  }

  Mission {
    begins: TimeOfSol { minute: 0 },
    air: List.filled(301, Temperature(-80)),
    zones,
    joints,
    activities: with_needs(activities),
    power_limit: 200,
    battery: none,
  }
}

// The air warms by half a degree a minute until minute 200, where it's `peak`, and then cools.
pub fn day_peaking_at(peak: Temperature, activities: [Activity]) -> Mission {
  air: List<Temperature> = List.filled_by(301, at => peak - Temperature(0.5) * (at - 200).abs())
  zones = [arm, mast].map(zone => Zone { ..zone, start_temperature: air[0] })
  Mission { ..cold_day(activities), air, zones }
}

// Adds the mission's activities at these starts, one at a time, and checks the outcome by replaying
// it.
pub fn drafted(mission: Mission, starts: [Minute]) -> Draft {
  var draft = Draft.empty(mission)
  for at, start in starts { draft = draft.adding(mission, at, start) }
  expect find_breach(mission, draft.schedule()) is none
  expect draft.energy == draft.schedule().energy(mission)
  draft
}
