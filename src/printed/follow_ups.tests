// Printed plans for activities that follow others.
import server/scenarios { CommandResult }
import ../main { run }
import ./files { MissionFile, Zone, arm, joint, morning, morning_air, readings, work }

test "what a running follow-up needs counts at its priority" with scenarios {
  mission = morning([
    work("Unstow", 9, 5, 24).between("06:10", "06:15"),
    work("Drill", 1, 10, 60).between("06:15", "06:25").following("Unstow"),
    work("Survey", 2, 5, 12).between("06:10", "06:15"),
  ])
  plan = """
    TIMELINE
      Start  End    Do    What     W     Wh  Temperature (°C)
      06:05  06:10  warm  arm     60   5.00  from -50 to -40
      06:10  06:25  hold  arm     12   3.00  at -40
      06:10  06:15  MOVE  Unstow  24   2.00  arm -40
      06:15  06:25  MOVE  Drill   60  10.00  arm -40

    ENERGY BUDGET
      Heating arm   8.00  Wh
      Motors       12.00  Wh
      Total        20.00  Wh
      Peak power      72  W of 100

    DROPPED
      Activity  Priority  Why
      Survey           2  its joints are busy with Unstow

    """

  expect run(mission) == CommandResult { stdout: plan }
}

test "a follow-up that's dropped lends nothing, and says why it couldn't run anyway"
    with scenarios {
  mission = morning([
    work("Unstow", 9, 5, 24).between("06:10", "06:15"),
    work("Drill", 1, 10, 120).between("06:15", "06:25").following("Unstow"),
    work("Survey", 2, 5, 12).between("06:10", "06:15"),
  ])
  plan = """
    TIMELINE
      Start  End    Do    What     W    Wh  Temperature (°C)
      06:05  06:10  warm  arm     60  5.00  from -50 to -40
      06:10  06:15  hold  arm     12  1.00  at -40
      06:10  06:15  MOVE  Survey  12  1.00  arm -40

    ENERGY BUDGET
      Heating arm  6.00  Wh
      Motors       1.00  Wh
      Total        7.00  Wh
      Peak power     60  W of 100

    DROPPED
      Activity  Priority  Why
      Drill            1  motors would pass the power limit
      Unstow           9  its joints are busy with Survey

    """

  expect run(mission) == CommandResult { stdout: plan }
}

test "a follow-up is dropped with what it needs, and names the first in its list" with scenarios {
  activities = [
    work("Drill", 1, 10, 60).between("06:10", "06:20"),
    work("Photograph", 2, 5, 24).following("Drill"),
    work("Stow", 3, 2, 30).following("Photograph").following("Drill"),
    work("Survey", 4, 5, 12).between("06:30", "06:35"),
  ]

  mission = MissionFile { ..morning(activities), battery_wh: 12 }
  plan = """
    TIMELINE
      Start  End    Do    What     W    Wh  Temperature (°C)
      06:25  06:30  warm  arm     60  5.00  from -50 to -40
      06:30  06:35  hold  arm     12  1.00  at -40
      06:30  06:35  MOVE  Survey  12  1.00  arm -40

    ENERGY BUDGET
      Heating arm   6.00  Wh
      Motors        1.00  Wh
      Total         7.00  Wh
      Battery left  5.00  Wh of 12.00
      Peak power      60  W of 100

    DROPPED
      Activity    Priority  Why
      Drill              1  the battery is 5.00 Wh short
      Photograph         2  it needs Drill, which is dropped
      Stow               3  it needs Photograph, which is dropped

    """

  expect run(mission) == CommandResult { stdout: plan }
}

test "the longest wait is allowed, and a minute more causes a drop" with scenarios {
  mission = morning([
    work("Drill", 1, 10, 60).between("06:10", "06:20"),
    work("Photograph", 2, 5, 24).between("06:26", "06:40").following("Drill", max: 5),
    work("Brush", 3, 5, 24).between("06:25", "06:40").following("Drill", max: 5),
  ])
  plan = """
    TIMELINE
      Start  End    Do    What    W     Wh  Temperature (°C)
      06:05  06:10  warm  arm    60   5.00  from -50 to -40
      06:10  06:30  hold  arm    12   4.00  at -40
      06:10  06:20  MOVE  Drill  60  10.00  arm -40
      06:25  06:30  MOVE  Brush  24   2.00  arm -40

    ENERGY BUDGET
      Heating arm   9.00  Wh
      Motors       12.00  Wh
      Total        21.00  Wh
      Peak power      72  W of 100

    DROPPED
      Activity    Priority  Why
      Photograph         2  no start in its window keeps its waits

    """

  expect run(mission) == CommandResult { stdout: plan }
}

test "a follow-up's shortfall is that of the starts which keep its waits" with scenarios {
  activities = [
    work("Drill", 1, 10, 60).between("06:10", "06:20"),
    work("Photograph", 2, 5, 24).following("Drill", min: 4),
  ]

  mission = MissionFile { ..morning(activities), battery_wh: 20 }
  plan = """
    TIMELINE
      Start  End    Do    What    W     Wh  Temperature (°C)
      06:05  06:10  warm  arm    60   5.00  from -50 to -40
      06:10  06:20  hold  arm    12   2.00  at -40
      06:10  06:20  MOVE  Drill  60  10.00  arm -40

    ENERGY BUDGET
      Heating arm    7.00  Wh
      Motors        10.00  Wh
      Total         17.00  Wh
      Battery left   3.00  Wh of 20.00
      Peak power       72  W of 100

    DROPPED
      Activity    Priority  Why
      Photograph         2  the battery is 0.80 Wh short

    """

  expect run(mission) == CommandResult { stdout: plan }
}

test "a circle of follow-ups is a mistake in the mission" with scenarios {
  mission = morning([
    work("Drill", 1, 10, 60).following("Stow"),
    work("Photograph", 2, 5, 24).following("Drill"),
    work("Stow", 3, 2, 30).following("Photograph"),
  ])

  expect run(mission) == CommandResult {
    exit_code: 1,
    stderr: "warmup: activity \"Drill\": it needs itself, in a circle\n",
  }
}

test "a kept activity moves to make room for a lesser follow-up" with scenarios {
  activities = [
    work("Photograph", 2, 5, 24).between("06:00", "06:35").following("Drill"),
    work("Drill", 1, 10, 60),
  ]

  mission = MissionFile { ..morning(activities), forecast: morning_air(-70, -50) }
  plan = """
    TIMELINE
      Start  End    Do    What         W     Wh  Temperature (°C)
      06:06  06:20  warm  arm         60  14.00  from -67 to -39
      06:20  06:30  MOVE  Drill       60  10.00  arm -40 to -39
      06:21  06:35  hold  arm         12   2.80  at -40
      06:30  06:35  MOVE  Photograph  24   2.00  arm -40

    ENERGY BUDGET
      Heating arm  16.80  Wh
      Motors       12.00  Wh
      Total        28.80  Wh
      Peak power      72  W of 100

    DROPPED
      None.

    """

  expect run(mission) == CommandResult { stdout: plan }
}

test "a chain with fixed waits takes the warmest hours as one" with scenarios {
  activities = [
    work("Drill", 1, 6, 60),
    work("Photograph", 2, 4, 24).following("Drill", min: 3, max: 3),
    work("Stow", 3, 2, 30).following("Drill").following("Photograph", max: 0),
  ]

  mission = MissionFile { ..morning(activities), forecast: morning_air(-84, -44) }
  plan = """
    TIMELINE
      Start  End    Do    What         W     Wh  Temperature (°C)
      06:06  06:25  warm  arm         60  19.00  from -78 to -40
      06:25  06:40  hold  arm         12   3.00  at -40
      06:25  06:31  MOVE  Drill       60   6.00  arm -40
      06:34  06:38  MOVE  Photograph  24   1.60  arm -40
      06:38  06:40  MOVE  Stow        30   1.00  arm -40

    ENERGY BUDGET
      Heating arm  22.00  Wh
      Motors        8.60  Wh
      Total        30.60  Wh
      Peak power      72  W of 100

    DROPPED
      None.

    """

  expect run(mission) == CommandResult { stdout: plan }
}

// The drive leaves too little power to warm the arm, which then takes ten minutes.
fn drive_then_drill(max_wait: Int?) -> MissionFile {
  slow = Zone { ..arm, warming_c_per_min: 1 }
  MissionFile {
    power_limit_w: 120,
    forecast: readings([("12:00", -30), ("13:50", -30), ("15:00", -23)]),
    zones: [
      Zone { ..slow, name: "wheels", cooling_c_per_min: 0.5, joints: [joint("drive", min_c: -45)] },
      Zone { ..slow, joints: [joint("drill", min_c: -20, max_c: 40)] },
    ],
    activities: [
      work("Drive", 1, 60, 110).moving(["drive"]).starting_from("12:30"),
      work("Drill", 1, 10, 90)
        .moving(["drill"])
        .ending_by("13:50")
        .following("Drive", max: max_wait),
    ],
  }
}

test "a follow-up gets the pause that it needs to warm up" with scenarios {
  plan = """
    TIMELINE
      Start  End    Do    What     W      Wh  Temperature (°C)
      12:30  13:30  MOVE  Drive  110  110.00  wheels -30
      13:30  13:40  warm  arm     60   10.00  from -30 to -20
      13:40  13:50  hold  arm     12    2.00  at -20
      13:40  13:50  MOVE  Drill   90   15.00  arm -20

    ENERGY BUDGET
      Heating wheels    0.00  Wh
      Heating arm      12.00  Wh
      Motors          125.00  Wh
      Total           137.00  Wh
      Peak power         110  W of 120

    DROPPED
      None.

    """

  for max_wait in [none, some(10)] {
    expect run(drive_then_drill(max_wait)) == CommandResult { stdout: plan }
  }
}

test "a follow-up is dropped if its wait is too short to warm up in" with scenarios {
  plan = """
    TIMELINE
      Start  End    Do    What     W      Wh  Temperature (°C)
      14:00  15:00  MOVE  Drive  110  110.00  wheels -29 to -23

    ENERGY BUDGET
      Heating wheels    0.00  Wh
      Heating arm       0.00  Wh
      Motors          110.00  Wh
      Total           110.00  Wh
      Peak power         110  W of 120

    DROPPED
      Activity  Priority  Why
      Drill            1  no start in its window keeps its waits

    """

  expect run(drive_then_drill(max_wait: 9)) == CommandResult { stdout: plan }
}
