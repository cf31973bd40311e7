// Printed plans that keep a margin for colder air.
import server/scenarios { CommandResult }
import ../main { run }
import ./files { MissionFile, Zone, arm, joint, mast, morning, morning_air, work }

const drill = work("Drill", 1, 10, 60).between("06:20", "06:30")

const wary_morning = MissionFile {
  ..morning([drill]),
  margin_c: 4,
  forecast: morning_air(-60, -60),
}

test "a joint is warmed and held to its margin" with scenarios {
  plan = """
    TIMELINE
      Start  End    Do    What    W     Wh  Temperature (°C)
      06:08  06:20  warm  arm    60  12.00  from -60 to -36
      06:20  06:30  hold  arm    12   2.00  at -36
      06:20  06:30  MOVE  Drill  60  10.00  arm -36

    ENERGY BUDGET
      Heating arm  14.00  Wh
      Motors       10.00  Wh
      Total        24.00  Wh
      Peak power      72  W of 100

    DROPPED
      None.

    """

  expect run(wary_morning) == CommandResult { stdout: plan }
}

test "air that gives exactly the margin calls for no heat" with scenarios {
  mission = MissionFile { ..wary_morning, margin_c: 2.5, forecast: morning_air(-37.5, -37.5) }
  plan = """
    TIMELINE
      Start  End    Do    What    W     Wh  Temperature (°C)
      06:20  06:30  MOVE  Drill  60  10.00  arm -37.5

    ENERGY BUDGET
      Heating arm   0.00  Wh
      Motors       10.00  Wh
      Total        10.00  Wh
      Peak power      60  W of 100

    DROPPED
      None.

    """

  expect run(mission) == CommandResult { stdout: plan }
}

test "the heater makes up the part of the margin that the air doesn't give" with scenarios {
  mission = MissionFile { ..wary_morning, forecast: morning_air(-38, -38) }
  plan = """
    TIMELINE
      Start  End    Do    What    W     Wh  Temperature (°C)
      06:19  06:20  warm  arm    60   1.00  from -38 to -36
      06:20  06:30  hold  arm    12   2.00  at -36
      06:20  06:30  MOVE  Drill  60  10.00  arm -36

    ENERGY BUDGET
      Heating arm   3.00  Wh
      Motors       10.00  Wh
      Total        13.00  Wh
      Peak power      72  W of 100

    DROPPED
      None.

    """

  expect run(mission) == CommandResult { stdout: plan }
}

test "an activity is dropped if there's no time to warm it to its margin" with scenarios {
  mission = MissionFile { ..wary_morning, activities: [drill.between("06:10", "06:20")] }
  plan = """
    TIMELINE
      Nothing runs.

    ENERGY BUDGET
      Heating arm  0.00  Wh
      Motors       0.00  Wh
      Total        0.00  Wh
      Peak power      0  W of 100

    DROPPED
      Activity  Priority  Why
      Drill            1  arm can't be warmed into range

    """

  expect run(mission) == CommandResult { stdout: plan }
}

test "a follow-up's shortfall includes the margin's heat" with scenarios {
  photograph = work("Photograph", 2, 5, 24).following("Drill", max: 0)
  mission = MissionFile { ..wary_morning, battery_wh: 26, activities: [drill, photograph] }
  plan = """
    TIMELINE
      Start  End    Do    What    W     Wh  Temperature (°C)
      06:08  06:20  warm  arm    60  12.00  from -60 to -36
      06:20  06:30  hold  arm    12   2.00  at -36
      06:20  06:30  MOVE  Drill  60  10.00  arm -36

    ENERGY BUDGET
      Heating arm   14.00  Wh
      Motors        10.00  Wh
      Total         24.00  Wh
      Battery left   2.00  Wh of 26.00
      Peak power       72  W of 100

    DROPPED
      Activity    Priority  Why
      Photograph         2  the battery is 1.00 Wh short

    """

  expect run(mission) == CommandResult { stdout: plan }
}

test "each joint has the margin above its own minimum" with scenarios {
  mission = MissionFile {
    ..wary_morning,
    margin_c: 6,
    zones: [
      Zone {
        ..arm,
        start_c: -58,
        joints: [joint("shoulder"), joint("bit", min_c: -30, max_c: 40)],
      },
      Zone { ..mast, warm_w: 30, hold_w: 6, joints: [joint("pan", min_c: -50)] },
    ],
    activities: [drill.moving(["shoulder", "bit", "pan"])],
  }

  plan = """
    TIMELINE
      Start  End    Do    What    W     Wh  Temperature (°C)
      06:00  06:17  warm  arm    60  17.00  from -58 to -24
      06:12  06:20  warm  mast   30   4.00  from -60 to -44
      06:17  06:30  hold  arm    12   2.60  at -24
      06:20  06:30  hold  mast    6   1.00  at -44
      06:20  06:30  MOVE  Drill  60  10.00  arm -24, mast -44

    ENERGY BUDGET
      Heating arm   19.60  Wh
      Heating mast   5.00  Wh
      Motors        10.00  Wh
      Total         34.60  Wh
      Peak power       90  W of 100

    DROPPED
      None.

    """

  expect run(mission) == CommandResult { stdout: plan }
}

test "a margin outside 0 to 50 is a mistake in the mission" with scenarios {
  for margin_c in [-1.0, 50.001] {
    refused = run(MissionFile { ..wary_morning, margin_c })
    expect refused.exit_code == 1 and refused.stdout == "" and refused.stderr.contains("margin_c")
  }
}
