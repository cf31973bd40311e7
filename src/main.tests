// These tests run the real main on a simulated machine.
import server/scenarios { CommandResult, run_command }

const morning = """
  \{
    "power_limit_w": 100,
    "battery_wh": 30,
    "forecast": [\{"time": "06:00", "air_c": -80}, \{"time": "08:00", "air_c": -80}],
    "zones": [
      \{"name": "arm", "warm_w": 60, "hold_w": 10,
       "warming_c_per_min": 2, "cooling_c_per_min": 1,
       "joints": [\{"name": "elbow", "min_c": -40, "max_c": 50}]}
    ],
    "activities": [
      \{"name": "Reach", "priority": 1, "minutes": 10, "motor_w": 20.5, "joints": ["elbow"],
       "earliest_start": "07:00", "latest_end": "07:10"}
    ]
  }
  """

const morning_plan = """
  TIMELINE
    Start  End    Do    What      W     Wh  Temperature (°C)
    06:40  07:00  warm  arm      60  20.00  from -80 to -40
    07:00  07:10  hold  arm      10   1.67  at -40
    07:00  07:10  MOVE  Reach  20.5   3.42  arm -40

  ENERGY BUDGET
    Heating arm   21.67  Wh
    Motors         3.42  Wh
    Total         25.08  Wh
    Battery left   4.92  Wh of 30.00
    Peak power       60  W of 100

  DROPPED
    None.

  """

fn with_tool(scene: fn()) {
  scenarios.run(main, autostart: false, files: [("morning.json", morning)], scene)
}

test "a mission is read from a file or from standard input" with scenarios {
  with_tool(() => {
    expect run_command("morning.json") == CommandResult { stdout: morning_plan }
    expect run_command("-", input: morning) == CommandResult { stdout: morning_plan }
  })
}

// The lines under DROPPED, after one edit to the mission.
fn dropped_after(original: Str, edited: Str) -> List<Text> {
  printed = run_command("-", input: morning.replace(original, edited)).stdout
  (printed.cut_text("DROPPED\n").1 else panic("it has that section")).lines()
    .map(line => Text(line))
}

test "a dropped activity is listed with the reason" with scenarios {
  with_tool(() => {
    expect dropped_after(`"battery_wh": 30`, `"battery_wh": 25`)
      == ["  Activity  Priority  Why", "  Reach            1  the battery is 0.09 Wh short"]
    expect dropped_after("20.5", "101")[1].ends_with("  motors would pass the power limit")
    expect dropped_after(`"warm_w": 60`, `"warm_w": 101`)[1]
      .ends_with("  arm can't be warmed into range")
    expect dropped_after(`-40, "max_c": 50`, `-99, "max_c": -90`)[1].ends_with("  arm is too hot")

    sweep = `{"name": "Sweep", "priority": 2, "minutes": 70, "motor_w": 1, "joints": ["elbow"]},`
    expect dropped_after(`"activities": [`, `"activities": [` + sweep)[1]
      == "  Sweep            2  its joints are busy with Reach"
  })
}

test "each kind of failure has its exit code" with scenarios {
  with_tool(() => {
    expect run_command("-", input: morning.replace(`["elbow"]`, `["knee"]`)) == CommandResult {
      exit_code: 1,
      stderr: "warmup: activity \"Reach\": no zone has a joint named \"knee\"\n",
    }

    expect run_command("x")
      == CommandResult { exit_code: 2, stderr: "warmup: \"x\": no such file or folder\n" }
    expect run_command("").exit_code == 2
    expect run_command("--help").stdout.contains("MISSION")
  })
}

test "a name can't put control characters on the terminal" with scenarios {
  with_tool(() => {
    printed = run_command("-", input: morning.replace("Reach", `Re\u001b\nach`)).stdout
    expect printed.contains("Re\u{fffd}\u{fffd}ach")
  })
}
