// Printed plans for two zones, without the power for all that they'd do at once.
import server/scenarios { CommandResult }
import ../main { run }
import ./files {
  Activity, MissionFile, Zone, arm, joint, mast, morning, morning_air, readings, work,
}

const drill_arm = Zone { ..arm, joints: [joint("drill")] }
const thrifty_arm = Zone { ..drill_arm, warm_w: 48, hold_w: 6, warming_c_per_min: 1 }
const quick_mast = Zone { ..mast, hold_w: 18, cooling_c_per_min: 0.5 }

const drill_and_pan = work("Drill", 1, 6, 48).moving(["drill", "pan"]).between("06:15", "06:21")

test "the same activity runs whichever zone is listed first" with scenarios {
  brush = work("Brush", 2, 2, 30).moving(["drill"]).between("06:15", "06:17")
  arm_first = MissionFile {
    ..morning([drill_and_pan, brush]),
    battery_wh: 21,
    zones: [thrifty_arm, quick_mast],
  }

  arm_first_plan = """
    TIMELINE
      Start  End    Do    What    W    Wh  Temperature (°C)
      06:00  06:10  warm  arm    48  8.00  from -50 to -40
      06:10  06:21  hold  arm     6  1.10  at -40
      06:10  06:15  warm  mast   60  5.00  from -50 to -40
      06:15  06:21  hold  mast   18  1.80  at -40
      06:15  06:21  MOVE  Drill  48  4.80  arm -40, mast -40

    ENERGY BUDGET
      Heating arm    9.10  Wh
      Heating mast   6.80  Wh
      Motors         4.80  Wh
      Total         20.70  Wh
      Battery left   0.30  Wh of 21.00
      Peak power       72  W of 100

    DROPPED
      Activity  Priority  Why
      Brush            2  its joints are busy with Drill

    """

  expect run(arm_first) == CommandResult { stdout: arm_first_plan }

  mast_first = MissionFile { ..arm_first, zones: [quick_mast, thrifty_arm] }
  mast_first_plan = """
    TIMELINE
      Start  End    Do    What    W    Wh  Temperature (°C)
      06:00  06:10  warm  arm    48  8.00  from -50 to -40
      06:10  06:15  warm  mast   60  5.00  from -50 to -40
      06:10  06:21  hold  arm     6  1.10  at -40
      06:15  06:21  hold  mast   18  1.80  at -40
      06:15  06:21  MOVE  Drill  48  4.80  mast -40, arm -40

    ENERGY BUDGET
      Heating mast   6.80  Wh
      Heating arm    9.10  Wh
      Motors         4.80  Wh
      Total         20.70  Wh
      Battery left   0.30  Wh of 21.00
      Peak power       72  W of 100

    DROPPED
      Activity  Priority  Why
      Brush            2  its joints are busy with Drill

    """

  expect run(mast_first) == CommandResult { stdout: mast_first_plan }
}

test "the zone that's listed first may be the one that warms early and waits" with scenarios {
  drill = Activity { ..drill_and_pan, minutes: 12 }.between("06:17", "06:29")
  mission = MissionFile {
    ..morning([drill]),
    battery_wh: 32.6,
    zones: [
      Zone { ..mast, warm_w: 72, warming_c_per_min: 1 },
      Zone { ..drill_arm, warm_w: 48, hold_w: 18 },
    ],
  }

  plan = """
    TIMELINE
      Start  End    Do    What    W     Wh  Temperature (°C)
      06:02  06:12  warm  mast   72  12.00  from -50 to -40
      06:12  06:29  hold  mast   12   3.40  at -40
      06:12  06:17  warm  arm    48   4.00  from -50 to -40
      06:17  06:29  hold  arm    18   3.60  at -40
      06:17  06:29  MOVE  Drill  48   9.60  mast -40, arm -40

    ENERGY BUDGET
      Heating mast  15.40  Wh
      Heating arm    7.60  Wh
      Motors         9.60  Wh
      Total         32.60  Wh
      Battery left   0.00  Wh of 32.60
      Peak power       78  W of 100

    DROPPED
      None.

    """

  expect run(mission) == CommandResult { stdout: plan }
}

test "a shortfall is that of the cheaper order of warm-ups" with scenarios {
  mission = MissionFile {
    ..morning([drill_and_pan]),
    battery_wh: 20,
    zones: [thrifty_arm, quick_mast],
  }

  plan = """
    TIMELINE
      Nothing runs.

    ENERGY BUDGET
      Heating arm    0.00  Wh
      Heating mast   0.00  Wh
      Motors         0.00  Wh
      Total          0.00  Wh
      Battery left  20.00  Wh of 20.00
      Peak power        0  W of 100

    DROPPED
      Activity  Priority  Why
      Drill            1  the battery is 0.70 Wh short

    """

  expect run(mission) == CommandResult { stdout: plan }
}

test "the shortfall that's printed is the least that was found" with scenarios {
  quick_arm = Zone {
    ..arm,
    warm_w: 72,
    hold_w: 18,
    warming_c_per_min: 3,
    cooling_c_per_min: 0.5,
    joints: [joint("drill", min_c: -45)],
  }

  slow_mast = Zone { ..mast, warm_w: 48, hold_w: 30, warming_c_per_min: 1, cooling_c_per_min: 0.5 }
  drill = work("Drill", 1, 3, 12).moving(["drill", "pan"]).between("06:08", "06:19")
  mission = MissionFile { ..morning([drill]), battery_wh: 12, zones: [quick_arm, slow_mast] }
  plan = """
    TIMELINE
      Nothing runs.

    ENERGY BUDGET
      Heating arm    0.00  Wh
      Heating mast   0.00  Wh
      Motors         0.00  Wh
      Total          0.00  Wh
      Battery left  12.00  Wh of 12.00
      Peak power        0  W of 100

    DROPPED
      Activity  Priority  Why
      Drill            1  the battery is 0.90 Wh short

    """

  expect run(mission) == CommandResult { stdout: plan }
}

test "a shortfall is the least possible beside a zone that no activity uses" with scenarios {
  mission = MissionFile {
    battery_wh: 9,
    forecast: morning_air(-50, -42),
    zones: [
      Zone { ..arm, warm_w: 72, hold_w: 30, joints: [joint("drill", min_c: -45)] },
      Zone { ..mast, warm_w: 72, hold_w: 6, joints: [joint("pan", min_c: -45)] },
    ],
    activities: [work("Drill", 1, 6, 48).moving(["drill"]).between("06:05", "06:19")],
  }

  plan = """
    TIMELINE
      Nothing runs.

    ENERGY BUDGET
      Heating arm   0.00  Wh
      Heating mast  0.00  Wh
      Motors        0.00  Wh
      Total         0.00  Wh
      Battery left  9.00  Wh of 9.00
      Peak power       0  W of 100

    DROPPED
      Activity  Priority  Why
      Drill            1  the battery is 0.70 Wh short

    """

  expect run(mission) == CommandResult { stdout: plan }
}

test "a drop only says that a zone can't be warmed if the activity uses it" with scenarios {
  (pan_joint, cause) = each(
    ("pan", "it would leave too little power to heat arm"),
    ("wrist", "arm can't be warmed into range"),
  )

  // Holding the arm for Drill leaves too little power for Pan.
  drill_bit = joint("drill", min_c: -20, max_c: -19)
  mission = MissionFile {
    forecast: readings([("12:00", -30), ("13:00", -30)]),
    zones: [
      Zone { ..arm, warming_c_per_min: 1, joints: [drill_bit, joint("wrist")] },
      Zone {
        ..mast,
        warm_w: 30,
        hold_w: 5,
        warming_c_per_min: 1,
        joints: [joint("pan", min_c: -50)],
      },
    ],
    activities: [
      work("Drill", 1, 20, 70).moving(["drill"]).between("12:20", "12:40"),
      work("Pan", 2, 20, 25).moving([pan_joint]).between("12:20", "12:40"),
    ],
  }

  plan = """
    TIMELINE
      Start  End    Do    What    W     Wh  Temperature (°C)
      12:10  12:20  warm  arm    60  10.00  from -30 to -20
      12:20  12:40  hold  arm    12   4.00  at -20
      12:20  12:40  MOVE  Drill  70  23.33  arm -20

    ENERGY BUDGET
      Heating arm   14.00  Wh
      Heating mast   0.00  Wh
      Motors        23.33  Wh
      Total         37.33  Wh
      Peak power       82  W of 100

    DROPPED
      Activity  Priority  Why
      Pan              2  {cause}

    """

  expect run(mission) == CommandResult { stdout: plan }
}
