// Reads a mission from JSON, and refuses one that doesn't make sense.
import json { Json }
import ./missions { Activity, Joint, Link, Mission, Priority, with_needs }
import ./thermal { Zone }
import ./units { Celsius, Margin, Minute, Power, Rate, Temperature, TimeOfSol, WattMinutes }

pub data Invalid { pub message: Text }

type Name = Text where not it.is_blank(), "can't be blank"
type WattHours = Decimal(3)
type Battery = WattHours where 0 <= it <= 1_000_000_000
type Minutes = Int where 1 <= it <= units.minutes_per_sol
type Forecast = List<Reading> where it.size >= 2, "needs at least two readings"
type JointEntries = List<JointEntry> where it.size >= 1, "needs at least one joint"
type JointNames = List<Text> where it.size >= 1, "needs at least one joint"

data MissionFile is Json {
  power_limit_w: Power,
  margin_c: Margin?,
  battery_wh: Battery?,
  forecast: Forecast,
  zones: List<ZoneEntry>,
  activities: List<ActivityEntry>,
}

data Reading { time: TimeOfSol, air_c: Temperature }

data ZoneEntry {
  name: Name,
  warm_w: Power,
  hold_w: Power,
  warming_c_per_min: Rate,
  cooling_c_per_min: Rate,
  start_c: Temperature?,
  joints: JointEntries,
} where hold_w <= warm_w, "hold_w can't be above warm_w"

data JointEntry { name: Name, min_c: Temperature, max_c: Temperature }
  where min_c <= max_c, "min_c can't be above max_c"

data ActivityEntry {
  name: Name,
  priority: Priority,
  minutes: Minutes,
  motor_w: Power,
  joints: JointNames,
  earliest_start: TimeOfSol?,
  latest_end: TimeOfSol?,
  after: List<LinkEntry>?,
}

data LinkEntry { activity: Text, min_wait_minutes: Minute?, max_wait_minutes: Minute? }

pub fn parse(source: [u8]) -> Mission {
  claim if succeeds {
    json.decode_strict<MissionFile>(source) returns file and file.describes(result)
  }

  file = json.decode_strict<MissionFile>(source) catch e { fail Invalid { message: "{e}" } }
  if file.margin_c is not none { refuse_quoted_margin(source) }
  file.to_mission()
}

// The decoder takes text such as "4" for a decimal, but a margin has to be a number.
fn refuse_quoted_margin(source: [u8]) {
  document = json.parse(source) catch e { fail Invalid { message: "{e}" } }
  if document.at("margin_c").as_text() is not none {
    fail Invalid { message: `"margin_c": must be a number` }
  }
}

// The mission has all that the file gives, with the same numbers, and nothing more.
spec fn MissionFile.describes(self, mission: Mission) -> Bool {
  mission.begins == @forecast[0].time
    and follows(@forecast, mission.air)
    and mission.power_limit == @power_limit_w
    and mission.margin == (@margin_c else 0)
    and match @battery_wh {
      none => mission.battery is none
      some(watt_hours) =>
        mission.battery is some(battery) and battery.units == watt_hours.units * 60
    }
    and mission.zones.size == @zones.size
    and (every at, entry in @zones { entry.describes(mission.zones[at], @forecast[0].air_c) })
    and are_joints_of(@zones, mission.joints)
    and mission.joints.all_distinct(joint => joint.name)
    and mission.activities.size == @activities.size
    and every at, entry in @activities {
      entry.describes(mission.activities[at], @forecast)
        and are_links_of(entry.after else [], mission.activities[at].after, @activities)
    }
}

fn MissionFile.to_mission(self) -> Mission {
  claim if succeeds { @describes(result) }

  (air, joints) = (air_by_minute(@forecast), joints_of(@zones))
  refuse_repeats("zones", @zones.map(zone => Text(zone.name)))
  refuse_repeats("joints", joints.map(joint => joint.name))
  refuse_repeats("activities", @activities.map(activity => Text(activity.name)))

  var listed = @activities.map(entry => entry.to_activity(joints, @forecast))
  for at, entry in @activities {
    invariant listed.size == @activities.size
    invariant every done, other in @activities {
      other.describes(listed[done], @forecast)
        and (done >= at or are_links_of(other.after else [], listed[done].after, @activities))
    }

    listed[at].after = entry.to_links(@activities)
  }

  activities = with_needs(listed)
  for at, activity in activities {
    if activity.needs.has(at) { fail @activities[at].invalid("it needs itself, in a circle") }
  }

  Mission {
    begins: @forecast[0].time,
    zones: @zones.map(entry => entry.to_zone(air[0])),
    activities,
    joints,
    air,
    power_limit: @power_limit_w,
    battery: @battery_wh.map(watt_hours => WattMinutes.units(watt_hours.units * 60)),
    margin: @margin_c else 0,
  }
}

// The air runs from the first reading to the last, along the straight lines between them.
spec fn follows(readings: [Reading], air: [Temperature]) -> Bool {
  require readings.size >= 1

  begins = readings[0].time.minute
  air.size == readings[readings.size - 1].time.minute - begins + 1
    and air[0] == readings[0].air_c
    and every at in 1..readings.size {
      (from, to) = (readings[at - 1], readings[at])
      begins <= from.time.minute < to.time.minute < begins + air.size
        and every minute in from.time.minute + 1..to.time.minute + 1 {
          is_on_line(from, to, minute, air[minute - begins])
        }
    }
}

// It's never warmer than the line, and is colder by less than a thousandth of a degree.
spec fn is_on_line(from: Reading, to: Reading, minute: Int, air: Temperature) -> Bool {
  span = to.time.minute - from.time.minute
  exact = (to.air_c.units - from.air_c.units) * (minute - from.time.minute)
  0 <= exact - (air.units - from.air_c.units) * span < span
}

fn air_by_minute(forecast: Forecast) -> List<Temperature> {
  claim succeeds
    == every at in 1..forecast.size { forecast[at - 1].time.minute < forecast[at].time.minute }
  claim if succeeds { follows(forecast, result) }

  var air: List<Temperature> = [forecast[0].air_c]
  for at in 1..forecast.size {
    invariant follows(forecast[..at], air)

    (from, to) = (forecast[at - 1], forecast[at])
    span = to.time.minute - from.time.minute
    if span <= 0 {
      fail Invalid { message: "the forecast's times must rise, but {to.time} follows {from.time}" }
    }

    rise = to.air_c - from.air_c
    for elapsed in 1..=span {
      air.push(from.air_c + Celsius.units((rise.units * elapsed).floor_div(span)))
    }
  }

  air
}

spec fn are_joints_of(zones: [ZoneEntry], joints: [Joint]) -> Bool {
  (every joint in joints {
    joint.zone < zones.size and any entry in zones[joint.zone].joints { entry.describes(joint) }
  })
    and every at, zone in zones {
      every entry in zone.joints {
        any joint in joints { joint.zone == at and entry.describes(joint) }
      }
    }
}

spec fn JointEntry.describes(self, joint: Joint) -> Bool {
  joint.name == @name and joint.min == @min_c and joint.max == @max_c
}

fn joints_of(zones: [ZoneEntry]) -> List<Joint> {
  claim are_joints_of(zones, result)

  var joints = List<Joint>()
  for zone, entry in zones {
    for joint in entry.joints {
      joints.push(Joint { name: joint.name, zone, min: joint.min_c, max: joint.max_c })
    }
  }

  joints
}

fn refuse_repeats(kind: Str, names: [Text]) {
  claim succeeds == names.all_distinct(name => name)

  var seen = Set<Text>()
  for at, name in names {
    invariant every other: Text { seen.has(other) == names[..at].has(other) }

    if seen.has(name) {
      fail Invalid { message: "two {kind} are named {json.quote(name)}" }
    }

    seen.add(name)
  }
}

spec fn ZoneEntry.describes(self, zone: Zone, first_air: Temperature) -> Bool {
  zone.name == @name
    and zone.start_temperature == (@start_c else first_air)
    and (zone.warming_rate, zone.cooling_rate) == (@warming_c_per_min, @cooling_c_per_min)
    and (zone.warm_power, zone.hold_power) == (@warm_w, @hold_w)
    and (every joint in @joints { zone.max_setpoint <= joint.max_c })
    and any joint in @joints { zone.max_setpoint == joint.max_c }
}

fn ZoneEntry.to_zone(self, first_air: Temperature) -> Zone {
  claim @describes(result, first_air)

  Zone {
    name: @name,
    start_temperature: @start_c else first_air,
    warming_rate: @warming_c_per_min,
    cooling_rate: @cooling_c_per_min,
    warm_power: @warm_w,
    hold_power: @hold_w,
    max_setpoint: @joints.map(joint => joint.max_c).min() else panic("a zone has a joint"),
  }
}

spec fn ActivityEntry.describes(self, activity: Activity, forecast: Forecast) -> Bool {
  (begins, ends) = (forecast[0].time, forecast[forecast.size - 1].time)
  activity.name == @name
    and (activity.priority, activity.minutes, activity.motor_power)
      == (@priority, @minutes, @motor_w)
    and begins.minute + activity.earliest_start == (@earliest_start else begins).minute
    and begins.minute + activity.latest_end == (@latest_end else ends).minute <= ends.minute
    and (every joint in activity.joints { @joints.has(joint.name) })
    and every name in @joints {
      any joint in activity.joints { joint.name == name }
    }
}

// Its joints exist, and its window is inside the forecast and long enough.
spec fn ActivityEntry.makes_sense(self, known_joints: [Joint], forecast: Forecast) -> Bool {
  (begins, ends) = (forecast[0].time, forecast[forecast.size - 1].time)
  (from, to) = ((@earliest_start else begins).minute, (@latest_end else ends).minute)
  begins.minute <= from and from + @minutes <= to <= ends.minute and every name in @joints {
    any joint in known_joints { joint.name == name }
  }
}

fn ActivityEntry.to_activity(self, known_joints: [Joint], forecast: Forecast) -> Activity {
  claim succeeds == @makes_sense(known_joints, forecast)
  claim if succeeds { @describes(result, forecast) }

  var joints = List<Joint>()
  for name in @joints {
    joint = known_joints.first_where(known => known.name == name)
      else fail @invalid("no zone has a joint named {json.quote(name)}")
    if not joints.has(joint) { joints.push(joint) }
  }

  (begins, ends) = (forecast[0].time, forecast[forecast.size - 1].time)
  (from, to) = (@earliest_start else begins, @latest_end else ends)
  if [from, to].any(time => not begins.minute <= time.minute <= ends.minute) {
    fail @invalid("its window must be inside the forecast, which is from {begins} to {ends}")
  }

  if from.minute + @minutes > to.minute {
    fail @invalid("it takes {@minutes} min, which doesn't fit between {from} and {to}")
  }

  Activity {
    name: @name,
    priority: @priority,
    minutes: @minutes,
    motor_power: @motor_w,
    joints,
    earliest_start: from.minute - begins.minute,
    latest_end: to.minute - begins.minute,
  }
}

spec fn are_links_of(entries: [LinkEntry], links: [Link], known: [ActivityEntry]) -> Bool {
  links.size == entries.size and every at, entry in entries {
    links[at].activity < known.size
      and known[links[at].activity].name == entry.activity
      and links[at].min_wait == (entry.min_wait_minutes else 0)
      and links[at].max_wait == entry.max_wait_minutes
  }
}

fn ActivityEntry.to_links(self, known: [ActivityEntry]) -> List<Link> {
  claim if succeeds { are_links_of(@after else [], result, known) }

  var links = List<Link>()
  for entry in @after else [] {
    name = json.quote(entry.activity)
    activity = known.find_where(other => other.name == entry.activity)
      else fail @invalid("it follows {name}, but no activity has that name")
    if links.any(link => link.activity == activity) { fail @invalid("it follows {name} twice") }

    (min_wait, max_wait) = (entry.min_wait_minutes else 0, entry.max_wait_minutes)
    if max_wait is some(most) and most < min_wait {
      fail @invalid("after {name}, max_wait_minutes can't be below min_wait_minutes")
    }

    links.push(Link { activity, min_wait, max_wait })
  }

  links
}

fn ActivityEntry.invalid(self, problem: Str) -> Invalid {
  Invalid { message: "activity {json.quote(@name)}: {problem}" }
}
