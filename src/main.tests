// These tests run the real main on a simulated machine. Those in printed/ do too, by way of `run`.
import json
import server/scenarios { CommandResult, run_command }
import ./printed/files { Activity, MissionFile, Zone, joint, readings }

const elbow_arm = Zone { ..files.arm, hold_w: 10, joints: [joint("elbow")] }
const reach = files.work("Reach", 1, 10, 20.5).moving(["elbow"]).between("07:00", "07:10")

const morning = MissionFile {
  battery_wh: 30,
  forecast: readings([("06:00", -80), ("08:00", -80)]),
  zones: [elbow_arm],
  activities: [reach],
}

const morning_plan = """
  TIMELINE
    Start  End    Do    What      W     Wh  Temperature (°C)
    06:40  07:00  warm  arm      60  20.00  from -80 to -40
    07:00  07:10  hold  arm      10   1.67  at -40
    07:00  07:10  MOVE  Reach  20.5   3.42  arm -40

  ENERGY BUDGET
    Heating arm   21.67  Wh
    Motors         3.42  Wh
    Total         25.08  Wh
    Battery left   4.92  Wh of 30.00
    Peak power       60  W of 100

  DROPPED
    None.

  """

fn with_tool(scene: fn()) { scenarios.run(main, autostart: false, scene) }

// What the command does with a mission on its standard input.
pub fn run(mission: MissionFile) -> CommandResult {
  var outcome = CommandResult {}
  with_tool(() => outcome = run_command("-", input: json.encode(mission)))
  outcome
}

// The same, with the mission in a file.
pub fn run_from_file(path: Str, mission: MissionFile) -> CommandResult {
  var outcome = CommandResult {}
  scenarios.run(main, autostart: false, files: [(path, json.encode(mission))], () => {
    outcome = run_command(path)
  })

  outcome
}

test "a mission is read from a file or from standard input" with scenarios {
  expect run_from_file("morning.json", morning) == CommandResult { stdout: morning_plan }
  expect run(morning) == CommandResult { stdout: morning_plan }
}

// The lines under DROPPED.
fn drops(mission: MissionFile) -> List<Text> {
  printed = run(mission).stdout
  (printed.cut_text("DROPPED\n").1 else panic("it has that section")).lines()
    .map(line => Text(line))
}

fn morning_of(activities: [Activity]) -> MissionFile { MissionFile { ..morning, activities } }

fn morning_in(zone: Zone) -> MissionFile { MissionFile { ..morning, zones: [zone] } }

test "a dropped activity is listed with the reason" with scenarios {
  expect drops(MissionFile { ..morning, battery_wh: 25 })
    == ["  Activity  Priority  Why", "  Reach            1  the battery is 0.09 Wh short"]
  expect drops(morning_of([Activity { ..reach, motor_w: 101 }]))[1]
    .ends_with("  motors would pass the power limit")
  expect drops(morning_in(Zone { ..elbow_arm, warm_w: 101 }))[1]
    .ends_with("  arm can't be warmed into range")
  expect drops(morning_in(Zone {
    ..elbow_arm,
    joints: [joint("elbow", min_c: -99, max_c: -90)],
  }))[1].ends_with("  arm is too hot")

  sweep = files.work("Sweep", 2, 70, 1).moving(["elbow"])
  expect drops(morning_of([sweep, reach]))[1]
    == "  Sweep            2  its joints are busy with Reach"
}

fn morning_with_lens(max_c: F64) -> MissionFile {
  morning_in(Zone {
    ..elbow_arm,
    joints: [joint("lens", min_c: -90, max_c: max_c), joint("elbow")],
  })
}

test "an idle joint isn't overheated for the sake of one that moves" with scenarios {
  expect drops(morning_with_lens(max_c: -40)) == ["  None."]
  expect drops(morning_with_lens(max_c: -40.001))[1].ends_with("  arm can't be warmed into range")
}

test "each kind of failure has its exit code" with scenarios {
  expect run(morning_of([reach.moving(["knee"])])) == CommandResult {
    exit_code: 1,
    stderr: "warmup: activity \"Reach\": no zone has a joint named \"knee\"\n",
  }

  expect run(files.morning([files.work("Kneel", 1, 10, 60).moving(["knee"])])) == CommandResult {
    exit_code: 1,
    stderr: "warmup: activity \"Kneel\": no zone has a joint named \"knee\"\n",
  }

  with_tool(() => {
    for path in ["x", "nowhere.json"] {
      expect run_command(path)
        == CommandResult { exit_code: 2, stderr: "warmup: \"{path}\": no such file or folder\n" }
    }

    expect run_command("").exit_code == 2
    expect run_command("--help").stdout.contains("MISSION")
  })
}

test "a name can't put control characters on the terminal" with scenarios {
  printed = run(morning_of([Activity { ..reach, name: "Re\u{1b}\nach" }])).stdout
  expect printed.contains("Re\u{fffd}\u{fffd}ach")
}
