// Printed plans in which a zone is warmed, held or left to coast, whichever is cheapest.
import server/scenarios { CommandResult }
import ../main { run }
import ./files { Activity, MissionFile, Zone, arm, joint, mast, readings, work }

// A zone that cools so slowly that a minute of warming does the work of 21 minutes of holding.
const slow_arm = Zone {
  ..arm,
  warm_w: 30,
  hold_w: 10,
  cooling_c_per_min: 0.1,
  joints: [joint("drill")],
}

const drill = work("Drill", 1, 21, 60).moving(["drill"]).between("07:00", "07:21")
const brush = work("Brush", 2, 2, 30).moving(["drill"]).between("07:00", "07:02")

const cold_hour = MissionFile {
  forecast: readings([("06:50", -60), ("08:00", -60)]),
  zones: [slow_arm],
  activities: [drill],
}

test "warming past the minimum and coasting lets the battery pay for an activity" with scenarios {
  mission = MissionFile { ..cold_hour, battery_wh: 27, activities: [drill, brush] }
  plan = """
    TIMELINE
      Start  End    Do    What    W     Wh  Temperature (°C)
      06:50  07:01  warm  arm    30   5.50  from -60 to -38
      07:00  07:21  MOVE  Drill  60  21.00  arm -40 to -38

    ENERGY BUDGET
      Heating arm    5.50  Wh
      Motors        21.00  Wh
      Total         26.50  Wh
      Battery left   0.50  Wh of 27.00
      Peak power       90  W of 100

    DROPPED
      Activity  Priority  Why
      Brush            2  its joints are busy with Drill

    """

  expect run(mission) == CommandResult { stdout: plan }
}

test "a shortfall is that of the cheapest heating" with scenarios {
  mission = MissionFile { ..cold_hour, battery_wh: 26.4, activities: [drill, brush] }
  plan = """
    TIMELINE
      Start  End    Do    What    W    Wh  Temperature (°C)
      06:50  07:00  warm  arm    30  5.00  from -60 to -40
      07:00  07:02  hold  arm    10  0.33  at -40
      07:00  07:02  MOVE  Brush  30  1.00  arm -40

    ENERGY BUDGET
      Heating arm    5.33  Wh
      Motors         1.00  Wh
      Total          6.33  Wh
      Battery left  20.07  Wh of 26.40
      Peak power       40  W of 100

    DROPPED
      Activity  Priority  Why
      Drill            1  the battery is 0.10 Wh short

    """

  expect run(mission) == CommandResult { stdout: plan }
}

test "a zone with a narrow range is warmed again and again" with scenarios {
  mission = MissionFile {
    ..cold_hour,
    zones: [Zone { ..slow_arm, joints: [joint("drill", max_c: -39)] }],
    activities: [Activity { ..drill, minutes: 22, latest_end: "07:22" }],
  }

  plan = """
    TIMELINE
      Start  End    Do    What    W     Wh  Temperature (°C)
      06:50  07:01  warm  arm    30   5.50  from -60 to -39
      07:00  07:22  MOVE  Drill  60  22.00  arm -40 to -39
      07:11  07:12  warm  arm    30   0.50  from -40 to -39

    ENERGY BUDGET
      Heating arm   6.00  Wh
      Motors       22.00  Wh
      Total        28.00  Wh
      Peak power      90  W of 100

    DROPPED
      None.

    """

  expect run(mission) == CommandResult { stdout: plan }
}

test "a zone is held if the motors leave no power to warm it" with scenarios {
  mission = MissionFile { ..cold_hour, power_limit_w: 75 }
  plan = """
    TIMELINE
      Start  End    Do    What    W     Wh  Temperature (°C)
      06:50  07:00  warm  arm    30   5.00  from -60 to -40
      07:00  07:21  hold  arm    10   3.50  at -40
      07:00  07:21  MOVE  Drill  60  21.00  arm -40

    ENERGY BUDGET
      Heating arm   8.50  Wh
      Motors       21.00  Wh
      Total        29.50  Wh
      Peak power      70  W of 75

    DROPPED
      None.

    """

  expect run(mission) == CommandResult { stdout: plan }
}

test "a zone is held if that's cheaper than warming it further" with scenarios {
  mission = MissionFile { ..cold_hour, zones: [Zone { ..slow_arm, hold_w: 1 }] }
  plan = """
    TIMELINE
      Start  End    Do    What    W     Wh  Temperature (°C)
      06:50  07:00  warm  arm    30   5.00  from -60 to -40
      07:00  07:21  hold  arm     1   0.35  at -40
      07:00  07:21  MOVE  Drill  60  21.00  arm -40

    ENERGY BUDGET
      Heating arm   5.35  Wh
      Motors       21.00  Wh
      Total        26.35  Wh
      Peak power      61  W of 100

    DROPPED
      None.

    """

  expect run(mission) == CommandResult { stdout: plan }
}

test "the battery pays for two zones that each coast" with scenarios {
  mission = MissionFile {
    ..cold_hour,
    power_limit_w: 200,
    battery_wh: 35.7,
    zones: [slow_arm, Zone { ..mast, warm_w: 12, hold_w: 12, cooling_c_per_min: 0.1 }],
    activities: [drill, work("Panorama", 2, 21, 20).moving(["pan"]).between("07:00", "07:21")],
  }

  plan = """
    TIMELINE
      Start  End    Do    What       W     Wh  Temperature (°C)
      06:50  07:01  warm  arm       30   5.50  from -60 to -38
      06:50  07:01  warm  mast      12   2.20  from -60 to -38
      07:00  07:21  MOVE  Drill     60  21.00  arm -40 to -38
      07:00  07:21  MOVE  Panorama  20   7.00  mast -40 to -38

    ENERGY BUDGET
      Heating arm    5.50  Wh
      Heating mast   2.20  Wh
      Motors        28.00  Wh
      Total         35.70  Wh
      Battery left   0.00  Wh of 35.70
      Peak power      122  W of 200

    DROPPED
      None.

    """

  expect run(mission) == CommandResult { stdout: plan }
}

test "setpoints are printed exactly, and a plan may end with the sol" with scenarios {
  mission = MissionFile {
    forecast: readings([("24:00", -50), ("24:40", -50)]),
    zones: [Zone { ..arm, joints: [joint("shoulder", min_c: -39.875)] }],
    activities: [work("Drill", 1, 10, 60).starting_from("24:30")],
  }

  plan = """
    TIMELINE
      Start  End    Do    What    W     Wh  Temperature (°C)
      24:24  24:30  warm  arm    60   6.00  from -50 to -38.875
      24:30  24:40  MOVE  Drill  60  10.00  arm -39.9 to -38.9
      24:31  24:40  hold  arm    12   1.80  at -39.875

    ENERGY BUDGET
      Heating arm   7.80  Wh
      Motors       10.00  Wh
      Total        17.80  Wh
      Peak power      72  W of 100

    DROPPED
      None.

    """

  expect run(mission) == CommandResult { stdout: plan }
}
