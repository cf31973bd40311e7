import ./missions { Activity, Joint }
import ./samples { arm, cold_day, drafted, elbow, mast, movement, pan }
import ./schedules { Period }
import ./thermal { Zone }

const reach = movement("Reach", 1, [elbow], 0, 300)
const look = movement("Look", 2, [pan], 0, 300)

fn limited_to(power_limit: Watts, activities: [Activity]) -> Mission {
  Mission { ..cold_day(activities), power_limit }
}

test "movements that follow each other share one warm-up" {
  draft = drafted(cold_day([reach, reach]), [100, 110])
  expect draft.schedule().heaters[0] == [
    Period { start: 80, end: 100, setting: :warm(-40) },
    Period { start: 100, end: 120, setting: :hold(-40) },
  ]
}

test "a joint does one thing at a time" {
  expect drafted(cold_day([reach, reach]), [100, each(91, 109)]) fails :joints_busy(0)
}

test "zones take turns to warm up if there isn't power for both" {
  draft = drafted(limited_to(70, [reach, look]), [100, 100])
  expect draft.schedule().heaters.map(periods => periods[0].start) == [80, 60]
}

test "a heater makes way for another zone's motors" {
  hardy = Activity { ..look, joints: [Joint { ..pan, min: -80 }] }
  draft = drafted(limited_to(70, [reach, hardy]), [100, 90])
  expect draft.schedule().heaters[0][0] == Period { start: 70, end: 90, setting: :warm(-40) }
}

test "a zone that can't warm up early gets first pick of the power" {
  // The mast can't be warmed beyond -40 and left to cool, but the arm can.
  mission = Mission {
    ..limited_to(60, [reach, look]),
    zones: [arm, Zone { ..mast, max_setpoint: -40 }],
  }

  draft = drafted(mission, [100, 100])
  expect draft.schedule().heaters[0][0] == Period { start: 50, end: 80, setting: :warm(-20) }
}

test "each refusal gives its cause" {
  expect drafted(limited_to(19, [reach]), [100]) fails :motor_power
  expect drafted(limited_to(59, [reach]), [100]) fails :too_cold(0)
  expect drafted(limited_to(70, [reach, look]), [30, 30]) fails :heater_power
  frail = Activity { ..look, joints: [Joint { ..pan, min: -100, max: -90 }] }
  expect drafted(cold_day([frail]), [100]) fails :too_hot(1)
}

test "removing an activity removes the heat that only it needed" {
  mission = cold_day([reach, look, reach])
  expect drafted(mission, [100, 100, 130]).without(mission, [1, 2]) == drafted(mission, [100])
}

test "removing an activity gives its power back to other zones' heaters" {
  hardy = Activity { ..look, joints: [Joint { ..pan, min: -80 }] }
  mission = limited_to(70, [reach, hardy])
  expect drafted(mission, [100, 90]).without(mission, [1]) == drafted(mission, [100])
}

test "a draft of a schedule leaves out the heat that nothing needs" {
  mission = cold_day([reach, look])
  wasteful = Schedule { ..drafted(mission, [100, 100]).schedule(), starts: [100, none] }
  expect Draft.of(mission, wasteful) == drafted(mission, [100])
}

test "one pair of zones swaps turns, while a pair that's better off as it is doesn't" {
  // It's cheapest for the slow zone to warm first, and to wait while the quick one does.
  slow = Zone { ..arm, start_temperature: -50, warming_rate: 1, warm_power: 48, hold_power: 6 }
  quick = Zone { ..slow, warming_rate: 2, cooling_rate: 0.5, warm_power: 60, hold_power: 18 }
  var zones: List<Zone> = [slow, quick, quick, slow]
  for at, edit zone in zones { zone.name = "zone {at}" }
  joints = List.filled_by(4, zone => Joint { ..elbow, name: "joint {zone}", zone })
  early = Activity { ..movement("Early", 1, joints[..2], 0, 60), minutes: 6, motor_power: 48 }
  late = Activity { ..early, name: "Late", joints: joints[2..] }
  mission = Mission {
    ..limited_to(100, []),
    air: List.filled(61, units.Temperature(-50)),
    zones,
    joints,
    activities: [early, late],
  }

  both = drafted(mission, [15, 54])
  apart = [0, 1].map(at => both.without(mission, [at]).rebalanced(mission).energy)
  expect apart[1] == 1242
  expect both.rebalanced(mission).energy == apart[0] + apart[1]
}

test "a draft is affordable only if the battery also pays for its zones to take turns" {
  mission = limited_to(70, [reach, look])
  draft = drafted(mission, [100, 100])
  expect draft.is_affordable(Mission { ..mission, battery: 3200 })
  expect not draft.is_affordable(Mission { ..mission, battery: each(WattMinutes(3199.999), 2999) })
}
