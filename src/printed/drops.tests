// Printed plans that give the reason for a drop.
import server/scenarios { CommandResult }
import ../main { run, run_from_file }
import ./files { MissionFile, Zone, arm, joint, mast, morning, morning_air, work }

const drill = work("Drill", 1, 10, 60)

test "a zone that starts too hot rules out one activity, and another waits for it to cool"
    with scenarios {
  activities = [drill.ending_by("06:19"), work("Stow", 2, 10, 30)]
  mission = MissionFile { ..morning(activities), zones: [Zone { ..arm, start_c: 60 }] }
  plan = """
    TIMELINE
      Start  End    Do    What   W    Wh  Temperature (°C)
      06:10  06:20  MOVE  Stow  30  5.00  arm 40 to 50

    ENERGY BUDGET
      Heating arm  0.00  Wh
      Motors       5.00  Wh
      Total        5.00  Wh
      Peak power     30  W of 100

    DROPPED
      Activity  Priority  Why
      Drill            1  arm is too hot

    """

  expect run_from_file("missions/hot.json", mission) == CommandResult { stdout: plan }
}

test "a drop gives each thing that rules out some of its starts" with scenarios {
  mission = morning([drill.between("06:08", "06:18"), work("Brush", 2, 5, 24).ending_by("06:15")])
  plan = """
    TIMELINE
      Start  End    Do    What    W     Wh  Temperature (°C)
      06:03  06:08  warm  arm    60   5.00  from -50 to -40
      06:08  06:18  hold  arm    12   2.00  at -40
      06:08  06:18  MOVE  Drill  60  10.00  arm -40

    ENERGY BUDGET
      Heating arm   7.00  Wh
      Motors       10.00  Wh
      Total        17.00  Wh
      Peak power      72  W of 100

    DROPPED
      Activity  Priority  Why
      Brush            2  arm can't be warmed into range; at other times, its joints are busy with Drill

    """

  expect run(mission) == CommandResult { stdout: plan }
}

test "an activity is dropped if there's no time for its zones to warm in turn" with scenarios {
  inspect = work("Inspect", 1, 10, 24).moving(["shoulder", "pan"]).between("06:09", "06:19")
  mission = MissionFile { ..morning([inspect]), zones: [arm, mast] }
  plan = """
    TIMELINE
      Nothing runs.

    ENERGY BUDGET
      Heating arm   0.00  Wh
      Heating mast  0.00  Wh
      Motors        0.00  Wh
      Total         0.00  Wh
      Peak power       0  W of 100

    DROPPED
      Activity  Priority  Why
      Inspect          1  there's too little power for all the heaters

    """

  expect run(mission) == CommandResult { stdout: plan }
}

test "of equal priorities, the battery goes to the first in the file" with scenarios {
  activities = [
    work("Survey", 1, 10, 20.5).between("06:20", "06:30"),
    work("Look", 1, 10, 20.2).between("06:00", "06:10"),
  ]

  mission = MissionFile { ..morning(activities), battery_wh: 6.7, forecast: morning_air(-30, -30) }
  plan = """
    TIMELINE
      Start  End    Do    What       W    Wh  Temperature (°C)
      06:20  06:30  MOVE  Survey  20.5  3.42  arm -30

    ENERGY BUDGET
      Heating arm   0.00  Wh
      Motors        3.42  Wh
      Total         3.42  Wh
      Battery left  3.28  Wh of 6.70
      Peak power    20.5  W of 100

    DROPPED
      Activity  Priority  Why
      Look             1  the battery is 0.09 Wh short

    """

  expect run(mission) == CommandResult { stdout: plan }
}

test "an idle joint's maximum rules out one joint of its zone, but not a hardier one"
    with scenarios {
  joints = [joint("shoulder"), joint("wrist", min_c: -44), joint("lens", min_c: -90, max_c: -41)]
  twist = work("Twist", 2, 10, 30).moving(["wrist"]).between("06:20", "06:30")
  mission = MissionFile { ..morning([drill, twist]), zones: [Zone { ..arm, joints }] }
  plan = """
    TIMELINE
      Start  End    Do    What    W    Wh  Temperature (°C)
      06:17  06:20  warm  arm    60  3.00  from -50 to -44
      06:20  06:30  hold  arm    12  2.00  at -44
      06:20  06:30  MOVE  Twist  30  5.00  arm -44

    ENERGY BUDGET
      Heating arm   5.00  Wh
      Motors        5.00  Wh
      Total        10.00  Wh
      Peak power      60  W of 100

    DROPPED
      Activity  Priority  Why
      Drill            1  arm can't be warmed into range

    """

  expect run(mission) == CommandResult { stdout: plan }
}
