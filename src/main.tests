// These tests run the real main on a simulated machine.
import json
import server/scenarios { CommandResult, run_command }
import ./printed/files { Activity, MissionFile, Zone, joint, readings }
import ./units { Celsius }

const elbow_arm = Zone { ..files.arm, hold_w: 10, joints: [joint("elbow")] }
const reach = files.work("Reach", 1, 10, 20.5).moving(["elbow"]).between("07:00", "07:10")

const morning = MissionFile {
  battery_wh: 30,
  forecast: readings([("06:00", -80), ("08:00", -80)]),
  zones: [elbow_arm],
  activities: [reach],
}

const morning_plan = """
  TIMELINE
    Start  End    Do    What      W     Wh  Temperature (°C)
    06:40  07:00  warm  arm      60  20.00  from -80 to -40
    07:00  07:10  hold  arm      10   1.67  at -40
    07:00  07:10  MOVE  Reach  20.5   3.42  arm -40

  ENERGY BUDGET
    Heating arm   21.67  Wh
    Motors         3.42  Wh
    Total         25.08  Wh
    Battery left   4.92  Wh of 30.00
    Peak power       60  W of 100

  DROPPED
    None.

  """

fn with_tool(scene: fn()) {
  scenarios.run(main, autostart: false, files: [("morning.json", json.encode(morning))], scene)
}

// What the command does with a mission on its standard input.
pub fn run(mission: MissionFile) -> CommandResult {
  var outcome = CommandResult {}
  with_tool(() => outcome = run_command("-", input: json.encode(mission)))
  outcome
}

test "a mission is read from a file or from standard input" with scenarios {
  with_tool(() => {
    expect run_command("morning.json") == CommandResult { stdout: morning_plan }
    expect run_command("-", input: json.encode(morning)) == CommandResult { stdout: morning_plan }
  })
}

// The lines under DROPPED.
fn drops(mission: MissionFile) -> List<Text> {
  printed = run(mission).stdout
  (printed.cut_text("DROPPED\n").1 else panic("it has that section")).lines()
    .map(line => Text(line))
}

fn morning_of(activities: [Activity]) -> MissionFile { MissionFile { ..morning, activities } }

fn morning_in(zone: Zone) -> MissionFile { MissionFile { ..morning, zones: [zone] } }

test "a dropped activity is listed with the reason" with scenarios {
  expect drops(MissionFile { ..morning, battery_wh: 25 })
    == ["  Activity  Priority  Why", "  Reach            1  the battery is 0.09 Wh short"]
  expect drops(morning_of([Activity { ..reach, motor_w: 101 }]))[1]
    .ends_with("  motors would pass the power limit")
  expect drops(morning_in(Zone { ..elbow_arm, warm_w: 101 }))[1]
    .ends_with("  arm can't be warmed into range")
  expect drops(morning_in(Zone {
    ..elbow_arm,
    joints: [joint("elbow", min_c: -99, max_c: -90)],
  }))[1].ends_with("  arm is too hot")

  sweep = files.work("Sweep", 2, 70, 1).moving(["elbow"])
  expect drops(morning_of([sweep, reach]))[1]
    == "  Sweep            2  its joints are busy with Reach"
}

fn morning_with_lens(max_c: F64) -> MissionFile {
  morning_in(Zone {
    ..elbow_arm,
    joints: [joint("lens", min_c: -90, max_c: max_c), joint("elbow")],
  })
}

test "an idle joint isn't overheated for the sake of one that moves" with scenarios {
  expect drops(morning_with_lens(max_c: -40)) == ["  None."]
  expect drops(morning_with_lens(max_c: -40.001))[1].ends_with("  arm can't be warmed into range")
}

test "each kind of failure has its exit code" with scenarios {
  with_tool(() => {
    expect run_command("-", input: json.encode(morning_of([reach.moving(["knee"])])))
      == CommandResult {
        exit_code: 1,
        stderr: "warmup: activity \"Reach\": no zone has a joint named \"knee\"\n",
      }

    expect run_command("x")
      == CommandResult { exit_code: 2, stderr: "warmup: \"x\": no such file or folder\n" }
    expect run_command("").exit_code == 2
    expect run_command("--help").stdout.contains("MISSION")
  })
}

test "a name can't put control characters on the terminal" with scenarios {
  printed = run(morning_of([Activity { ..reach, name: "Re\u{1b}\nach" }])).stdout
  expect printed.contains("Re\u{fffd}\u{fffd}ach")
}

// A zone with one joint. Its heater is given as the watts to warm and to hold, and then the rates
// of warming and cooling.
fn zone_with(name: Str, joint: Str, heater: (Int, Int, F64, F64), min_c: Int = -40) -> Text {
  """
    \{"name": "{name}", "warm_w": {heater.0}, "hold_w": {heater.1},
     "warming_c_per_min": {heater.2}, "cooling_c_per_min": {heater.3},
     "joints": [\{"name": "{joint}", "min_c": {min_c}, "max_c": 50}]}
    """
}

// Forty minutes with one arm, which takes five of them to warm from -50.
fn arm_morning(
  activities: [Text],
  air_c: (Celsius, Celsius) = (-50, -50),
  battery_wh: Int? = none,
) -> Text {
  battery = if battery_wh is some(amount) { ` "battery_wh": ` + "{amount}," } else { "" }
  """
    \{"power_limit_w": 100,{battery}
     "forecast": [\{"time": "06:00", "air_c": {air_c.0}}, \{"time": "06:40", "air_c": {air_c.1}}],
     "zones": [{zone_with("arm", "shoulder", (60, 12, 2.0, 1.0))}],
     "activities": [{activities.join(", ")}]}
    """
}

// An activity for that arm. `more` is its other fields.
fn arm_work(name: Str, priority: Int, minutes: Int, motor_w: Int, more: [Text] = []) -> Text {
  fields = [`"joints": ["shoulder"]`] + more
  """
    \{"name": "{name}", "priority": {priority}, "minutes": {minutes}, "motor_w": {motor_w},
     {fields.join(", ")}}
    """
}

fn between(from: Str, to: Str) -> Text {
  "\"earliest_start\": \"{from}\", \"latest_end\": \"{to}\""
}

fn after(links: [Text]) -> Text { "\"after\": [{links.join(", ")}]" }

fn link(activity: Str, min: Int? = none, max: Int? = none) -> Text {
  var fields = "\"activity\": \"{activity}\""
  if min is some(minutes) { fields.add(", \"min_wait_minutes\": {minutes}") }
  if max is some(minutes) { fields.add(", \"max_wait_minutes\": {minutes}") }
  "\{{fields}}"
}

fn with_margin(margin_c: Str, mission: Str) -> Text {
  mission.replace(`"forecast"`, `"margin_c": ` + margin_c + `, "forecast"`)
}

const fixed_drill = arm_work("Drill", 1, 10, 60, [between("06:20", "06:30")])

test "a joint is warmed and held to its margin" with scenarios {
  with_tool(() => {
    mission = with_margin("4", arm_morning([fixed_drill], air_c: (-60, -60)))
    plan = """
      TIMELINE
        Start  End    Do    What    W     Wh  Temperature (°C)
        06:08  06:20  warm  arm    60  12.00  from -60 to -36
        06:20  06:30  hold  arm    12   2.00  at -36
        06:20  06:30  MOVE  Drill  60  10.00  arm -36

      ENERGY BUDGET
        Heating arm  14.00  Wh
        Motors       10.00  Wh
        Total        24.00  Wh
        Peak power      72  W of 100

      DROPPED
        None.

      """

    expect run_command("-", input: mission) == CommandResult { stdout: plan }
  })
}

test "air that gives exactly the margin calls for no heat" with scenarios {
  with_tool(() => {
    mission = with_margin("2.5", arm_morning([fixed_drill], air_c: (-37.5, -37.5)))
    plan = """
      TIMELINE
        Start  End    Do    What    W     Wh  Temperature (°C)
        06:20  06:30  MOVE  Drill  60  10.00  arm -37.5

      ENERGY BUDGET
        Heating arm   0.00  Wh
        Motors       10.00  Wh
        Total        10.00  Wh
        Peak power      60  W of 100

      DROPPED
        None.

      """

    expect run_command("-", input: mission) == CommandResult { stdout: plan }
  })
}

test "the heater makes up the part of the margin that the air doesn't give" with scenarios {
  with_tool(() => {
    mission = with_margin("4", arm_morning([fixed_drill], air_c: (-38, -38)))
    plan = """
      TIMELINE
        Start  End    Do    What    W     Wh  Temperature (°C)
        06:19  06:20  warm  arm    60   1.00  from -38 to -36
        06:20  06:30  hold  arm    12   2.00  at -36
        06:20  06:30  MOVE  Drill  60  10.00  arm -36

      ENERGY BUDGET
        Heating arm   3.00  Wh
        Motors       10.00  Wh
        Total        13.00  Wh
        Peak power      72  W of 100

      DROPPED
        None.

      """

    expect run_command("-", input: mission) == CommandResult { stdout: plan }
  })
}

test "an activity is dropped if there's no time to warm it to its margin" with scenarios {
  with_tool(() => {
    early = arm_work("Drill", 1, 10, 60, [between("06:10", "06:20")])
    mission = with_margin("4", arm_morning([early], air_c: (-60, -60)))
    plan = """
      TIMELINE
        Nothing runs.

      ENERGY BUDGET
        Heating arm  0.00  Wh
        Motors       0.00  Wh
        Total        0.00  Wh
        Peak power      0  W of 100

      DROPPED
        Activity  Priority  Why
        Drill            1  arm can't be warmed into range

      """

    expect run_command("-", input: mission) == CommandResult { stdout: plan }
  })
}

test "a follow-up's shortfall includes the margin's heat" with scenarios {
  with_tool(() => {
    activities = [fixed_drill, arm_work("Photograph", 2, 5, 24, [after([link("Drill", max: 0)])])]
    mission = with_margin("4", arm_morning(activities, air_c: (-60, -60), battery_wh: 26))
    plan = """
      TIMELINE
        Start  End    Do    What    W     Wh  Temperature (°C)
        06:08  06:20  warm  arm    60  12.00  from -60 to -36
        06:20  06:30  hold  arm    12   2.00  at -36
        06:20  06:30  MOVE  Drill  60  10.00  arm -36

      ENERGY BUDGET
        Heating arm   14.00  Wh
        Motors        10.00  Wh
        Total         24.00  Wh
        Battery left   2.00  Wh of 26.00
        Peak power       72  W of 100

      DROPPED
        Activity    Priority  Why
        Photograph         2  the battery is 1.00 Wh short

      """

    expect run_command("-", input: mission) == CommandResult { stdout: plan }
  })
}

test "each joint has the margin above its own minimum" with scenarios {
  with_tool(() => {
    arm = zone_with("arm", "shoulder", (60, 12, 2.0, 1.0))
      .replace("}]", `}, {"name": "bit", "min_c": -30, "max_c": 40}], "start_c": -58`)
    mast = zone_with("mast", "pan", (30, 6, 2.0, 1.0), min_c: -50)
    activity = fixed_drill.replace(`"shoulder"`, `"shoulder", "bit", "pan"`)
    mission = """
      \{"power_limit_w": 100, "margin_c": 6,
       "forecast": [\{"time": "06:00", "air_c": -60}, \{"time": "06:40", "air_c": -60}],
       "zones": [{arm}, {mast}], "activities": [{activity}]}
      """

    plan = """
      TIMELINE
        Start  End    Do    What    W     Wh  Temperature (°C)
        06:00  06:17  warm  arm    60  17.00  from -58 to -24
        06:12  06:20  warm  mast   30   4.00  from -60 to -44
        06:17  06:30  hold  arm    12   2.60  at -24
        06:20  06:30  hold  mast    6   1.00  at -44
        06:20  06:30  MOVE  Drill  60  10.00  arm -24, mast -44

      ENERGY BUDGET
        Heating arm   19.60  Wh
        Heating mast   5.00  Wh
        Motors        10.00  Wh
        Total         34.60  Wh
        Peak power       90  W of 100

      DROPPED
        None.

      """

    expect run_command("-", input: mission) == CommandResult { stdout: plan }
  })
}

test "a margin outside 0 to 50 is a mistake in the mission" with scenarios {
  with_tool(() => {
    for margin_c in ["-1", "50.001"] {
      mission = with_margin(margin_c, arm_morning([fixed_drill], air_c: (-60, -60)))
      refused = run_command("-", input: mission)
      expect refused.exit_code == 1 and refused.stdout == "" and refused.stderr.contains("margin_c")
    }
  })
}

// Dig and then Scoop, on a night that's coldest at 03:30. `heater` is the arm's holding and
// cooling.
fn dig_and_scoop(limits: Str, air_c: (Int, Int), heater: (Int, F64), dig: Str, scoop: Str) -> Text {
  arm = zone_with("arm", "shoulder", (60, heater.0, 2.0, heater.1))
    .replace("}]", `}, {"name": "wrist", "min_c": -40, "max_c": 50}]`)
  """
    \{{limits},
     "forecast": [\{"time": "02:00", "air_c": -60}, \{"time": "03:30", "air_c": {air_c.0}},
                  \{"time": "05:00", "air_c": {air_c.1}}],
     "zones": [{arm}], "activities": [{dig}, {scoop}]}
    """
}

test "a battery that's exactly enough for the unlimited plan keeps all of it" with scenarios {
  with_tool(() => {
    dig = arm_work("Dig", 1, 10, 30, [`"latest_end": "03:40"`])
    scoop = arm_work("Scoop", 1, 10, 30, [between("03:40", "04:00")])
    mission =
      dig_and_scoop(`"power_limit_w": 100, "battery_wh": 31.6`, (-78, -42), (18, 0.5), dig, scoop)
    plan = """
      TIMELINE
        Start  End    Do    What    W     Wh  Temperature (°C)
        03:12  03:33  warm  arm    60  21.00  from -74.4 to -32.5
        03:30  03:40  MOVE  Dig    30   5.00  arm -38.4 to -32.5
        03:40  03:50  MOVE  Scoop  30   5.00  arm -40 to -36
        03:48  03:50  hold  arm    18   0.60  at -40

      ENERGY BUDGET
        Heating arm   21.60  Wh
        Motors        10.00  Wh
        Total         31.60  Wh
        Battery left   0.00  Wh of 31.60
        Peak power       90  W of 100

      DROPPED
        None.

      """

    expect run_command("-", input: mission) == CommandResult { stdout: plan }
  })
}

test "two activities on one joint both move to run back to back" with scenarios {
  with_tool(() => {
    dig = arm_work("Dig", 1, 10, 30, [`"latest_end": "03:20"`])
    scoop = arm_work("Scoop", 1, 10, 30, [between("03:20", "04:20")])
    mission = dig_and_scoop(`"power_limit_w": 100`, (-69, -51), (24, 1.0), dig, scoop)
    plan = """
      TIMELINE
        Start  End    Do    What    W     Wh  Temperature (°C)
        02:57  03:16  warm  arm    60  19.00  from -65.7 to -28
        03:10  03:20  MOVE  Dig    30   5.00  arm -39.7 to -28
        03:20  03:30  MOVE  Scoop  30   5.00  arm -40 to -32
        03:28  03:30  hold  arm    24   0.80  at -40

      ENERGY BUDGET
        Heating arm  19.80  Wh
        Motors       10.00  Wh
        Total        29.80  Wh
        Peak power      90  W of 100

      DROPPED
        None.

      """

    expect run_command("-", input: mission) == CommandResult { stdout: plan }
  })
}

test "two activities in one zone both move to start together" with scenarios {
  with_tool(() => {
    dig = arm_work("Dig", 1, 10, 30, [`"latest_end": "03:20"`])
    scoop = arm_work("Scoop", 1, 10, 30, [between("03:10", "04:20")]).replace("shoulder", "wrist")
    mission = dig_and_scoop(`"power_limit_w": 100`, (-69, -51), (24, 1.0), dig, scoop)
    plan = """
      TIMELINE
        Start  End    Do    What    W     Wh  Temperature (°C)
        02:57  03:10  warm  arm    60  13.00  from -65.7 to -40
        03:10  03:20  hold  arm    24   4.00  at -40
        03:10  03:20  MOVE  Dig    30   5.00  arm -40
        03:10  03:20  MOVE  Scoop  30   5.00  arm -40

      ENERGY BUDGET
        Heating arm  17.00  Wh
        Motors       10.00  Wh
        Total        27.00  Wh
        Peak power      84  W of 100

      DROPPED
        None.

      """

    expect run_command("-", input: mission) == CommandResult { stdout: plan }
  })
}
