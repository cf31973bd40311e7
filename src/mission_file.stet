// Reads a mission from JSON, and refuses one that doesn't make sense.
import json { Json }
import ./missions { Activity, Joint, Mission, Priority }
import ./thermal { Zone }
import ./units { Celsius, Minute, Power, Rate, Temperature, TimeOfSol, WattMinutes }

pub data Invalid { pub message: Text }

type Name = Text where not it.is_blank(), "can't be blank"
type WattHours = Decimal(3)
type Battery = WattHours where 0 <= it <= 1_000_000_000
type Minutes = Int where 1 <= it <= units.minutes_per_sol
type Forecast = List<Reading> where it.size >= 2, "needs at least two readings"
type JointEntries = List<JointEntry> where it.size >= 1, "needs at least one joint"
type JointNames = List<Text> where it.size >= 1, "needs at least one joint"

data MissionFile is Json {
  power_limit_w: Power,
  battery_wh: Battery?,
  forecast: Forecast,
  zones: List<ZoneEntry>,
  activities: List<ActivityEntry>,
}

data Reading { time: TimeOfSol, air_c: Temperature }

data ZoneEntry {
  name: Name,
  warm_w: Power,
  hold_w: Power,
  warming_c_per_min: Rate,
  cooling_c_per_min: Rate,
  start_c: Temperature?,
  joints: JointEntries,
} where hold_w <= warm_w, "hold_w can't be above warm_w"

data JointEntry { name: Name, min_c: Temperature, max_c: Temperature }
  where min_c <= max_c, "min_c can't be above max_c"

data ActivityEntry {
  name: Name,
  priority: Priority,
  minutes: Minutes,
  motor_w: Power,
  joints: JointNames,
  earliest_start: TimeOfSol?,
  latest_end: TimeOfSol?,
}

pub fn parse(source: [u8]) -> Mission {
  file = json.decode_strict<MissionFile>(source) catch e { fail Invalid { message: "{e}" } }
  air = air_by_minute(file.forecast)

  var joints = List<Joint>()
  for zone, entry in file.zones {
    for joint in entry.joints {
      joints.push(Joint { name: joint.name, zone, min: joint.min_c, max: joint.max_c })
    }
  }

  refuse_repeats("zones", file.zones.map(zone => Text(zone.name)))
  refuse_repeats("joints", joints.map(joint => joint.name))
  refuse_repeats("activities", file.activities.map(activity => Text(activity.name)))

  Mission {
    begins: file.forecast[0].time,
    zones: file.zones.map(entry => entry.to_zone(air[0])),
    activities: file.activities.map(entry => entry.to_activity(joints, file.forecast)),
    joints,
    air,
    power_limit: file.power_limit_w,
    battery: file.battery_wh.map(watt_hours => WattMinutes.units(watt_hours.units * 60)),
  }
}

// Joins the readings by straight lines, rounding toward cold.
fn air_by_minute(forecast: Forecast) -> List<Temperature> {
  var air: List<Temperature> = [forecast[0].air_c]
  for at in 1..forecast.size {
    (from, to) = (forecast[at - 1], forecast[at])
    span = to.time.minute - from.time.minute
    if span <= 0 {
      fail Invalid { message: "the forecast's times must rise, but {to.time} follows {from.time}" }
    }

    rise = to.air_c - from.air_c
    for elapsed in 1..=span {
      air.push(from.air_c + Celsius.units((rise.units * elapsed).floor_div(span)))
    }
  }

  air
}

fn refuse_repeats(kind: Str, names: [Text]) {
  var seen = Set<Text>()
  for name in names {
    if seen.has(name) {
      fail Invalid { message: "two {kind} are named {json.quote(name)}" }
    }

    seen.add(name)
  }
}

fn ZoneEntry.to_zone(self, first_air: Temperature) -> Zone {
  Zone {
    name: @name,
    start_temperature: @start_c else first_air,
    warming_rate: @warming_c_per_min,
    cooling_rate: @cooling_c_per_min,
    warm_power: @warm_w,
    hold_power: @hold_w,
    max_setpoint: @joints.map(joint => joint.max_c).min() else panic("a zone has a joint"),
  }
}

fn ActivityEntry.to_activity(self, known_joints: [Joint], forecast: Forecast) -> Activity {
  var joints = List<Joint>()
  for name in @joints {
    joint = known_joints.first_where(known => known.name == name)
      else fail @invalid("no zone has a joint named {json.quote(name)}")
    if not joints.has(joint) { joints.push(joint) }
  }

  (begins, ends) = (forecast[0].time, forecast[forecast.size - 1].time)
  (from, to) = (@earliest_start else begins, @latest_end else ends)
  if [from, to].any(time => not begins.minute <= time.minute <= ends.minute) {
    fail @invalid("its window must be inside the forecast, which is from {begins} to {ends}")
  }

  if from.minute + @minutes > to.minute {
    fail @invalid("it takes {@minutes} min, which doesn't fit between {from} and {to}")
  }

  Activity {
    name: @name,
    priority: @priority,
    minutes: @minutes,
    motor_power: @motor_w,
    joints,
    earliest_start: from.minute - begins.minute,
    latest_end: to.minute - begins.minute,
  }
}

fn ActivityEntry.invalid(self, problem: Str) -> Invalid {
  Invalid { message: "activity {json.quote(@name)}: {problem}" }
}
