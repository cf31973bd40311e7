// Builds mission files, for the tests in this folder and in main.tests. They give one to the real
// main, and compare all that it prints. These types aren't the reader's, so that a slip in a
// field's name can't be in both.
import json { Json }

pub data MissionFile {
  power_limit_w: Int = 100,
  battery_wh: F64? = none,
  margin_c: F64? = none,
  forecast: List<Reading>,
  zones: List<Zone>,
  activities: List<Activity>,
}

pub MissionFile is Json

pub data Reading { time: Text, air_c: F64 }

pub fn readings(air_by_time: [(Str, F64)]) -> List<Reading> {
  air_by_time.map(((time, air_c)) => Reading { time, air_c })
}

// The forty minutes from 06:00.
pub fn morning_air(first_c: F64, last_c: F64) -> List<Reading> {
  readings([("06:00", first_c), ("06:40", last_c)])
}

pub data Zone {
  name: Text,
  warm_w: Int,
  hold_w: Int,
  warming_c_per_min: F64,
  cooling_c_per_min: F64,
  start_c: F64? = none,
  joints: List<Joint>,
}

pub data Joint { name: Text, min_c: F64, max_c: F64 }

pub fn joint(name: Str, min_c: F64 = -40, max_c: F64 = 50) -> Joint { Joint { name, min_c, max_c } }

// It takes five minutes to warm from -50.
pub const arm = Zone {
  name: "arm",
  warm_w: 60,
  hold_w: 12,
  warming_c_per_min: 2,
  cooling_c_per_min: 1,
  joints: [joint("shoulder")],
}

pub const mast = Zone { ..arm, name: "mast", joints: [joint("pan")] }

// Forty minutes at -50, with just that arm.
pub fn morning(activities: [Activity]) -> MissionFile {
  MissionFile { forecast: morning_air(-50, -50), zones: [arm], activities }
}

pub data Activity {
  name: Text,
  priority: Int,
  minutes: Int,
  motor_w: F64,
  joints: List<Text>,
  earliest_start: Text? = none,
  latest_end: Text? = none,
  after: List<Link>? = none,
}

pub data Link { activity: Text, min_wait_minutes: Int?, max_wait_minutes: Int? }

// It moves the arm's shoulder, at any time.
pub fn work(name: Str, priority: Int, minutes: Int, motor_w: F64) -> Activity {
  Activity { name, priority, minutes, motor_w, joints: ["shoulder"] }
}

pub fn Activity.moving(self, joints: [Text]) -> Activity { Activity { ..self, joints } }

pub fn Activity.starting_from(self, time: Text) -> Activity {
  Activity { ..self, earliest_start: time }
}

pub fn Activity.ending_by(self, time: Text) -> Activity { Activity { ..self, latest_end: time } }

pub fn Activity.between(self, from: Text, to: Text) -> Activity {
  @starting_from(from).ending_by(to)
}

// The same activity, following one more.
pub fn Activity.following(self, activity: Str, min: Int? = none, max: Int? = none) -> Activity {
  link = Link { activity, min_wait_minutes: min, max_wait_minutes: max }
  Activity { ..self, after: (@after else []) + [link] }
}
