// Printed plans in which two activities move to share a warm-up.
import server/scenarios { CommandResult }
import ../main { run }
import ./files { MissionFile, Zone, arm, joint, readings, work }

const dig = work("Dig", 1, 10, 30)
const scoop = work("Scoop", 1, 10, 30)
const wristed_arm = Zone { ..arm, hold_w: 24, joints: [joint("shoulder"), joint("wrist")] }

const night = MissionFile {
  forecast: readings([("02:00", -60), ("03:30", -69), ("05:00", -51)]),
  zones: [wristed_arm],
  activities: [],
}

test "two activities on one joint both move to run back to back" with scenarios {
  activities = [dig.ending_by("03:20"), scoop.between("03:20", "04:20")]
  mission = MissionFile { ..night, activities }
  plan = """
    TIMELINE
      Start  End    Do    What    W     Wh  Temperature (°C)
      02:57  03:16  warm  arm    60  19.00  from -65.7 to -28
      03:10  03:20  MOVE  Dig    30   5.00  arm -39.7 to -28
      03:20  03:30  MOVE  Scoop  30   5.00  arm -40 to -32
      03:28  03:30  hold  arm    24   0.80  at -40

    ENERGY BUDGET
      Heating arm  19.80  Wh
      Motors       10.00  Wh
      Total        29.80  Wh
      Peak power      90  W of 100

    DROPPED
      None.

    """

  expect run(mission) == CommandResult { stdout: plan }
}

test "two activities in one zone both move to start together" with scenarios {
  activities = [dig.ending_by("03:20"), scoop.moving(["wrist"]).between("03:10", "04:20")]
  mission = MissionFile { ..night, activities }
  plan = """
    TIMELINE
      Start  End    Do    What    W     Wh  Temperature (°C)
      02:57  03:10  warm  arm    60  13.00  from -65.7 to -40
      03:10  03:20  hold  arm    24   4.00  at -40
      03:10  03:20  MOVE  Dig    30   5.00  arm -40
      03:10  03:20  MOVE  Scoop  30   5.00  arm -40

    ENERGY BUDGET
      Heating arm  17.00  Wh
      Motors       10.00  Wh
      Total        27.00  Wh
      Peak power      84  W of 100

    DROPPED
      None.

    """

  expect run(mission) == CommandResult { stdout: plan }
}

test "a battery that's exactly enough for the unlimited plan keeps all of it" with scenarios {
  mission = MissionFile {
    battery_wh: 31.6,
    forecast: readings([("02:00", -60), ("03:30", -78), ("05:00", -42)]),
    zones: [Zone { ..wristed_arm, hold_w: 18, cooling_c_per_min: 0.5 }],
    activities: [dig.ending_by("03:40"), scoop.between("03:40", "04:00")],
  }

  plan = """
    TIMELINE
      Start  End    Do    What    W     Wh  Temperature (°C)
      03:12  03:33  warm  arm    60  21.00  from -74.4 to -32.5
      03:30  03:40  MOVE  Dig    30   5.00  arm -38.4 to -32.5
      03:40  03:50  MOVE  Scoop  30   5.00  arm -40 to -36
      03:48  03:50  hold  arm    18   0.60  at -40

    ENERGY BUDGET
      Heating arm   21.60  Wh
      Motors        10.00  Wh
      Total         31.60  Wh
      Battery left   0.00  Wh of 31.60
      Peak power       90  W of 100

    DROPPED
      None.

    """

  expect run(mission) == CommandResult { stdout: plan }
}
