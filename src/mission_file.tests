const sample = """
  \{
    "power_limit_w": 100, "battery_wh": 2.5,
    "forecast": [\{"time": "06:00", "air_c": -80}, \{"time": "06:03", "air_c": -79},
                 \{"time": "08:00", "air_c": -20}],
    "zones": [
      \{"name": "arm", "warm_w": 60, "hold_w": 10, "warming_c_per_min": 2,
       "cooling_c_per_min": 0.5,
       "joints": [\{"name": "elbow", "min_c": -40, "max_c": 50},
                  \{"name": "wrist", "min_c": -55, "max_c": 30}]},
      \{"name": "mast", "warm_w": 20, "hold_w": 4, "warming_c_per_min": 1,
       "cooling_c_per_min": 0.25, "start_c": -60,
       "joints": [\{"name": "pan", "min_c": -50, "max_c": 60}]}
    ],
    "activities": [
      \{"name": "Reach", "priority": 1, "minutes": 30, "motor_w": 25.5, "joints": ["elbow", "pan"],
       "earliest_start": "07:00", "latest_end": "07:45"},
      \{"name": "Look", "priority": 2, "minutes": 10, "motor_w": 5, "joints": ["pan"]}
    ]
  }
  """

// What the reader says of the sample after one edit.
fn complaint(original: Str, edited: Str) -> Text {
  _ = parse(sample.replace(original, edited)) catch e { return e.message }
  "accepted"
}

test "the forecast is filled in for every minute" {
  mission = parse(sample)
  expect mission.begins.minute == 360 and mission.minutes() == 120
  expect mission.air[..4] == [-80, -79.667, -79.334, -79] and mission.air[120] == -20
}

test "a number may be written with all three of its places" {
  expect parse(sample.replace("-80", "-80.000")) == parse(sample)
}

test "limits are read in their units" {
  expect parse(sample).power_limit == 100 and parse(sample).battery == WattMinutes(150)
  expect parse(sample.replace(`"battery_wh": 2.5,`, "")).battery is none
}

test "a zone starts as cold as the air, and its heater respects its most delicate joint" {
  [arm, mast] = parse(sample).zones else panic("there are two zones")
  expect arm == Zone {
    name: "arm",
    start_temperature: -80,
    warming_rate: 2,
    cooling_rate: 0.5,
    warm_power: 60,
    hold_power: 10,
    max_setpoint: 30,
  }

  expect mast.start_temperature == -60
}

test "a window counts from the forecast's start, and is all of it by default" {
  [reach, look] = parse(sample).activities else panic("there are two activities")
  expect reach == Activity {
    name: "Reach",
    priority: 1,
    minutes: 30,
    motor_power: 25.5,
    joints: [
      Joint { name: "elbow", zone: 0, min: -40, max: 50 },
      Joint { name: "pan", zone: 1, min: -50, max: 60 },
    ],
    earliest_start: 60,
    latest_end: 105,
  }

  expect look.earliest_start == 0 and look.latest_end == 120
}

test "a mistake in the mission is named" {
  expect complaint("06:03", "06:00") == "the forecast's times must rise, but 06:00 follows 06:00"
  expect complaint(`"mast"`, `"arm"`) == `two zones are named "arm"`
  expect complaint(`"wrist"`, `"pan"`) == `two joints are named "pan"`
  expect complaint(`"Look"`, `"Reach"`) == `two activities are named "Reach"`
  expect complaint(`["pan"]`, `["tilt"]`) == `activity "Look": no zone has a joint named "tilt"`
  expect complaint("07:45", "07:29")
    == `activity "Reach": it takes 30 min, which doesn't fit between 07:00 and 07:29`
  outside = `activity "Reach": its window must be inside the forecast, which is from 06:00 to 08:00`
  expect complaint("07:45", "08:01") == outside and complaint("07:00", "05:59") == outside
}

test "a value that's out of range is named by its place in the file" {
  expect complaint(`"hold_w": 10`, `"hold_w": 61`) == `"zones[0]": hold_w can't be above warm_w`
  expect complaint(`"max_c": 30`, `"max_c": -56`)
    == `"zones[0].joints[1]": min_c can't be above max_c`
  expect complaint("07:45", "25:00")
    == `"activities[0].latest_end": must be a time from 00:00 to 24:40`
  expect complaint(`["pan"]`, "[]") == `"activities[1].joints": needs at least one joint`
  expect complaint(`"priority": 1`, `"priority": 0`).starts_with(`"activities[0].priority"`)
  expect complaint("25.5", each("-1", "25.5001", "1e30")).starts_with(`"activities[0].motor_w"`)
  expect complaint("battery_wh", "batery_wh").contains("batery_wh")
}

fn sample_with_margin(margin: Str) -> Text {
  sample.replace("2.5,", `2.5, "margin_c": ` + margin + ",")
}

test "a margin is from 0 to 50, and is 0 if it's left out or null" {
  margin = each(Margin(0), 0.001, 2.5, 49.999, 50)
  expect parse(sample_with_margin("{margin}")) == Mission { ..parse(sample), margin }
  expect parse(sample).margin == 0 and parse(sample_with_margin("null")) == parse(sample)
}

test "any other margin is a mistake that names the field" {
  margin = each("-0.001", "50.001", "1.0001", "1e30", "true", "[4]", `{}`, `"4"`, `"four"`, `""`)
  expect complaint(sample, sample_with_margin(margin)).starts_with(`"margin_c": `)
}

// The sample with a third activity, Stow, and these entries in each activity's `after`.
fn linked_sample(reach: Str = "", look: Str = "", stow: Str = "") -> Text {
  third = `{"name": "Stow", "priority": 3, "minutes": 5, "motor_w": 5, "joints": ["elbow"]`
  sample
    .replace(`"07:45"`, `"07:45", "after": [` + reach + "]")
    .replace(
      `["pan"]}`,
      `["pan"], "after": [` + look + "]}, " + third + `, "after": [` + stow + "]}",
    )
}

fn link_complaint(reach: Str = "", look: Str = "", stow: Str = "") -> Text {
  _ = parse(linked_sample(reach, look, stow)) catch e { return e.message }
  "accepted"
}

const after_reach = `{"activity": "Reach"}`
const after_look = `{"activity": "Look"}`
const after_stow = `{"activity": "Stow"}`

test "an activity may follow a later one, and needs all that it needs" {
  waiting = `{"activity": "Look", "min_wait_minutes": 5, "max_wait_minutes": 1480}`
  mission = parse(linked_sample(reach: waiting, look: after_stow))
  expect mission.activities.map(activity => activity.after)
    == [[Link { activity: 1, min_wait: 5, max_wait: 1480 }], [Link { activity: 2 }], []]
  expect mission.activities.map(activity => activity.needs.keys().sorted()) == [[1, 2], [2], []]
}

test "an empty `after` means nothing" {
  expect parse(linked_sample()).activities[..2] == parse(sample).activities
  expect parse(linked_sample().replace("[]", "null")) == parse(linked_sample())
}

test "a mistake in `after` names the activity" {
  expect link_complaint(look: `{"activity": "Peek"}`)
    == `activity "Look": it follows "Peek", but no activity has that name`
  expect link_complaint(look: "{after_reach}, {after_stow}, {after_reach}")
    == `activity "Look": it follows "Reach" twice`

  limits = `{"activity": "Reach", "min_wait_minutes": 5, "max_wait_minutes": 5}`
  expect link_complaint(look: limits) == "accepted"
  expect link_complaint(look: limits.replace("5}", "4}"))
    == `activity "Look": after "Reach", max_wait_minutes can't be below min_wait_minutes`
  expect link_complaint(look: limits.replace("5,", each("-1,", "1.5,", "1481,")))
    .starts_with(`"activities[1].after[0].min_wait_minutes"`)
  expect link_complaint(look: limits.replace("5}", "1481}"))
    .starts_with(`"activities[1].after[0].max_wait_minutes"`)
}

test "a circle is blamed on an activity that's in it" {
  circle = `activity "Look": it needs itself, in a circle`
  expect link_complaint(look: after_look) == circle
  expect link_complaint(reach: after_look, look: after_stow, stow: after_look) == circle
  expect link_complaint(look: after_reach, stow: "{after_reach}, {after_look}") == "accepted"
}

test "a damaged file is read or refused, and never panics" (position: u16, new_byte: u8?) {
  var source = copy sample.bytes
  at = Int(position) % source.size
  if new_byte is some(byte) { source[at] = byte } else { source.truncate(at) }
  _ = parse(source) catch _ { return }
}

test "damaged links are read or refused, and never panic" (position: u16, new_byte: u8) {
  waiting = `{"activity": "Look", "min_wait_minutes": 5, "max_wait_minutes": 9}`
  var source = copy linked_sample(reach: waiting, look: after_stow).bytes
  source[Int(position) % source.size] = new_byte
  _ = parse(source) catch _ { return }
}
