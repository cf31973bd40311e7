// These tests run the real main on a simulated machine.
import server/scenarios { CommandResult, run_command }

const morning = """
  \{
    "power_limit_w": 100,
    "battery_wh": 30,
    "forecast": [\{"time": "06:00", "air_c": -80}, \{"time": "08:00", "air_c": -80}],
    "zones": [
      \{"name": "arm", "warm_w": 60, "hold_w": 10,
       "warming_c_per_min": 2, "cooling_c_per_min": 1,
       "joints": [\{"name": "elbow", "min_c": -40, "max_c": 50}]}
    ],
    "activities": [
      \{"name": "Reach", "priority": 1, "minutes": 10, "motor_w": 20.5, "joints": ["elbow"],
       "earliest_start": "07:00", "latest_end": "07:10"}
    ]
  }
  """

const morning_plan = """
  TIMELINE
    Start  End    Do    What      W     Wh  Temperature (°C)
    06:40  07:00  warm  arm      60  20.00  from -80 to -40
    07:00  07:10  hold  arm      10   1.67  at -40
    07:00  07:10  MOVE  Reach  20.5   3.42  arm -40

  ENERGY BUDGET
    Heating arm   21.67  Wh
    Motors         3.42  Wh
    Total         25.08  Wh
    Battery left   4.92  Wh of 30.00
    Peak power       60  W of 100

  DROPPED
    None.

  """

fn with_tool(scene: fn()) {
  scenarios.run(main, autostart: false, files: [("morning.json", morning)], scene)
}

test "a mission is read from a file or from standard input" with scenarios {
  with_tool(() => {
    expect run_command("morning.json") == CommandResult { stdout: morning_plan }
    expect run_command("-", input: morning) == CommandResult { stdout: morning_plan }
  })
}

// The lines under DROPPED, after one edit to the mission.
fn dropped_after(original: Str, edited: Str) -> List<Text> {
  printed = run_command("-", input: morning.replace(original, edited)).stdout
  (printed.cut_text("DROPPED\n").1 else panic("it has that section")).lines()
    .map(line => Text(line))
}

test "a dropped activity is listed with the reason" with scenarios {
  with_tool(() => {
    expect dropped_after(`"battery_wh": 30`, `"battery_wh": 25`)
      == ["  Activity  Priority  Why", "  Reach            1  the battery is 0.09 Wh short"]
    expect dropped_after("20.5", "101")[1].ends_with("  motors would pass the power limit")
    expect dropped_after(`"warm_w": 60`, `"warm_w": 101`)[1]
      .ends_with("  arm can't be warmed into range")
    expect dropped_after(`-40, "max_c": 50`, `-99, "max_c": -90`)[1].ends_with("  arm is too hot")

    sweep = `{"name": "Sweep", "priority": 2, "minutes": 70, "motor_w": 1, "joints": ["elbow"]},`
    expect dropped_after(`"activities": [`, `"activities": [` + sweep)[1]
      == "  Sweep            2  its joints are busy with Reach"
  })
}

test "each kind of failure has its exit code" with scenarios {
  with_tool(() => {
    expect run_command("-", input: morning.replace(`["elbow"]`, `["knee"]`)) == CommandResult {
      exit_code: 1,
      stderr: "warmup: activity \"Reach\": no zone has a joint named \"knee\"\n",
    }

    expect run_command("x")
      == CommandResult { exit_code: 2, stderr: "warmup: \"x\": no such file or folder\n" }
    expect run_command("").exit_code == 2
    expect run_command("--help").stdout.contains("MISSION")
  })
}

test "a name can't put control characters on the terminal" with scenarios {
  with_tool(() => {
    printed = run_command("-", input: morning.replace("Reach", `Re\u001b\nach`)).stdout
    expect printed.contains("Re\u{fffd}\u{fffd}ach")
  })
}

// A zone that cools so slowly that a minute of warming does the work of 21 minutes of holding.
const slow_arm = `{"name": "arm", "warm_w": 30, "hold_w": 10,`
  + ` "warming_c_per_min": 2, "cooling_c_per_min": 0.1,`
  + ` "joints": [{"name": "drill", "min_c": -40, "max_c": 50}]}`

const drill = `{"name": "Drill", "priority": 1, "minutes": 21, "motor_w": 60, "joints": ["drill"],`
  + ` "earliest_start": "07:00", "latest_end": "07:21"}`

const brush = `{"name": "Brush", "priority": 2, "minutes": 2, "motor_w": 30, "joints": ["drill"],`
  + ` "earliest_start": "07:00", "latest_end": "07:02"}`

fn cold_hour(limits: Str, zones: [Str], activities: [Str]) -> Text {
  forecast = `[{"time": "06:50", "air_c": -60}, {"time": "08:00", "air_c": -60}]`
  """
    \{{limits}, "forecast": {forecast},
     "zones": [{zones.join(", ")}], "activities": [{activities.join(", ")}]}
    """
}

test "warming past the minimum and coasting lets the battery pay for an activity" with scenarios {
  with_tool(() => {
    mission = cold_hour(`"power_limit_w": 100, "battery_wh": 27`, [slow_arm], [drill, brush])
    plan = """
      TIMELINE
        Start  End    Do    What    W     Wh  Temperature (°C)
        06:50  07:01  warm  arm    30   5.50  from -60 to -38
        07:00  07:21  MOVE  Drill  60  21.00  arm -40 to -38

      ENERGY BUDGET
        Heating arm    5.50  Wh
        Motors        21.00  Wh
        Total         26.50  Wh
        Battery left   0.50  Wh of 27.00
        Peak power       90  W of 100

      DROPPED
        Activity  Priority  Why
        Brush            2  its joints are busy with Drill

      """

    expect run_command("-", input: mission) == CommandResult { stdout: plan }
  })
}

test "a shortfall is that of the cheapest heating" with scenarios {
  with_tool(() => {
    mission = cold_hour(`"power_limit_w": 100, "battery_wh": 26.4`, [slow_arm], [drill, brush])
    plan = """
      TIMELINE
        Start  End    Do    What    W    Wh  Temperature (°C)
        06:50  07:00  warm  arm    30  5.00  from -60 to -40
        07:00  07:02  hold  arm    10  0.33  at -40
        07:00  07:02  MOVE  Brush  30  1.00  arm -40

      ENERGY BUDGET
        Heating arm    5.33  Wh
        Motors         1.00  Wh
        Total          6.33  Wh
        Battery left  20.07  Wh of 26.40
        Peak power       40  W of 100

      DROPPED
        Activity  Priority  Why
        Drill            1  the battery is 0.10 Wh short

      """

    expect run_command("-", input: mission) == CommandResult { stdout: plan }
  })
}

test "a zone with a narrow range is warmed again and again" with scenarios {
  with_tool(() => {
    mission = cold_hour(
      `"power_limit_w": 100`,
      [slow_arm.replace(`"max_c": 50`, `"max_c": -39`)],
      [drill.replace(`"minutes": 21`, `"minutes": 22`).replace("07:21", "07:22")],
    )
    plan = """
      TIMELINE
        Start  End    Do    What    W     Wh  Temperature (°C)
        06:50  07:01  warm  arm    30   5.50  from -60 to -39
        07:00  07:22  MOVE  Drill  60  22.00  arm -40 to -39
        07:11  07:12  warm  arm    30   0.50  from -40 to -39

      ENERGY BUDGET
        Heating arm   6.00  Wh
        Motors       22.00  Wh
        Total        28.00  Wh
        Peak power      90  W of 100

      DROPPED
        None.

      """

    expect run_command("-", input: mission) == CommandResult { stdout: plan }
  })
}

test "a zone is held if the motors leave no power to warm it" with scenarios {
  with_tool(() => {
    mission = cold_hour(`"power_limit_w": 75`, [slow_arm], [drill])
    plan = """
      TIMELINE
        Start  End    Do    What    W     Wh  Temperature (°C)
        06:50  07:00  warm  arm    30   5.00  from -60 to -40
        07:00  07:21  hold  arm    10   3.50  at -40
        07:00  07:21  MOVE  Drill  60  21.00  arm -40

      ENERGY BUDGET
        Heating arm   8.50  Wh
        Motors       21.00  Wh
        Total        29.50  Wh
        Peak power      70  W of 75

      DROPPED
        None.

      """

    expect run_command("-", input: mission) == CommandResult { stdout: plan }
  })
}

test "a zone is held if that's cheaper than warming it further" with scenarios {
  with_tool(() => {
    mission =
      cold_hour(`"power_limit_w": 100`, [slow_arm.replace(`"hold_w": 10`, `"hold_w": 1`)], [drill])
    plan = """
      TIMELINE
        Start  End    Do    What    W     Wh  Temperature (°C)
        06:50  07:00  warm  arm    30   5.00  from -60 to -40
        07:00  07:21  hold  arm     1   0.35  at -40
        07:00  07:21  MOVE  Drill  60  21.00  arm -40

      ENERGY BUDGET
        Heating arm   5.35  Wh
        Motors       21.00  Wh
        Total        26.35  Wh
        Peak power      61  W of 100

      DROPPED
        None.

      """

    expect run_command("-", input: mission) == CommandResult { stdout: plan }
  })
}

test "the battery pays for two zones that each coast" with scenarios {
  with_tool(() => {
    mast = `{"name": "mast", "warm_w": 12, "hold_w": 12,`
      + ` "warming_c_per_min": 2, "cooling_c_per_min": 0.1,`
      + ` "joints": [{"name": "pan", "min_c": -40, "max_c": 50}]}`
    panorama = `{"name": "Panorama", "priority": 2, "minutes": 21, "motor_w": 20,`
      + ` "joints": ["pan"], "earliest_start": "07:00", "latest_end": "07:21"}`
    mission =
      cold_hour(`"power_limit_w": 200, "battery_wh": 35.7`, [slow_arm, mast], [drill, panorama])
    plan = """
      TIMELINE
        Start  End    Do    What       W     Wh  Temperature (°C)
        06:50  07:01  warm  arm       30   5.50  from -60 to -38
        06:50  07:01  warm  mast      12   2.20  from -60 to -38
        07:00  07:21  MOVE  Drill     60  21.00  arm -40 to -38
        07:00  07:21  MOVE  Panorama  20   7.00  mast -40 to -38

      ENERGY BUDGET
        Heating arm    5.50  Wh
        Heating mast   2.20  Wh
        Motors        28.00  Wh
        Total         35.70  Wh
        Battery left   0.00  Wh of 35.70
        Peak power      122  W of 200

      DROPPED
        None.

      """

    expect run_command("-", input: mission) == CommandResult { stdout: plan }
  })
}

test "an idle joint isn't overheated for the sake of one that moves" with scenarios {
  with_tool(() => {
    elbow = `{"name": "elbow"`
    expect dropped_after(elbow, `{"name": "lens", "min_c": -90, "max_c": -40}, ` + elbow)
      == ["  None."]
    expect dropped_after(elbow, `{"name": "lens", "min_c": -90, "max_c": -40.001}, ` + elbow)[1]
      .ends_with("  arm can't be warmed into range")
  })
}
