// Plans for missions that were made or picked by hand. plans/ has drawn ones, and whole days.
import ./missions { Activity, Joint }
import ./model { drawn_mission, expect_harmless, expect_no_waste }
import ./samples { arm, cold_day, day_peaking_at, elbow, following, mast, movement, pan, wrist }
import ./thermal { Zone }
import ./units { Celsius, Margin, Temperature }

pub fn starts(mission: Mission) -> List<Minute?> { make_plan(mission).schedule.starts }

const reach = movement("Reach", 1, [elbow], 0, 300)

test "an empty mission has an empty plan" {
  expect make_plan(cold_day([])).schedule == Schedule { starts: [], heaters: [[], []] }
}

test "an activity slides to the warmest hour, even if it needs no heat" {
  expect starts(day_peaking_at(0, [reach])) == [195]
}

test "an activity that needs heat goes where the warm-up is shortest" {
  plan = make_plan(day_peaking_at(-60, [reach]))
  expect plan.schedule.starts == [210]
  expect plan.schedule.energy(plan.mission) == 10 * 60 + 10 * (10 + 20)
}

test "an activity goes as near to the warm hours as its window allows" {
  expect starts(day_peaking_at(-20, [Activity { ..reach, latest_end: 157 }])) == [147]
}

test "an activity joins another's warm-up" {
  fixed = movement("Twist", 1, [wrist], 103, 113)
  expect starts(cold_day([fixed, reach])) == [103, 103]
}

test "a more important activity slides to share a lesser one's warm-up" {
  fixed = movement("Twist", 2, [wrist], 203, 213)
  expect starts(cold_day([reach, fixed])) == [203, 203]
}

test "nothing is dropped for lack of energy that sharing a warm-up would save" {
  fixed = movement("Stow", 2, [elbow], 203, 213)
  expect starts(Mission { ..cold_day([reach, fixed]), battery: 1800 }) == [193, 203]
}

test "an activity that needs no heat gives up the warmest hours to one that does" {
  // The air is only warm enough for the drill from minute 195 to minute 205.
  drill = movement("Drill", 2, [elbow, Joint { ..wrist, min: -2.5 }], 0, 300)
  plan = make_plan(day_peaking_at(0, [reach, drill]))
  expect plan.schedule == Schedule { starts: [185, 195], heaters: [[], []] }
}

test "a more important activity moves aside for one that has nowhere else to go" {
  fixed = movement("Stow", 2, [elbow], 195, 205)
  expect starts(day_peaking_at(0, [reach, fixed])) == [185, 195]
}

test "activities are packed end to end if that's the only way to fit them all" {
  tight = Activity { ..reach, earliest_start: 180, latest_end: 220 }
  expect starts(day_peaking_at(0, [tight, tight, tight, tight])) == [180, 190, 200, 210]
}

test "an activity goes ahead of a more important one, if it can start sooner" {
  first = movement("First", 1, [elbow], 195, 210)
  second = movement("Second", 2, [elbow], 190, 210)
  third = movement("Third", 3, [elbow], 200, 215)
  expect starts(day_peaking_at(0, [first, second, third])) == [200, 190, none]
}

test "an activity moves aside to free up power" {
  fixed = movement("Look", 2, [pan], 195, 205)
  expect starts(Mission { ..day_peaking_at(0, [reach, fixed]), power_limit: 20 }) == [185, 195]
}

test "a chain of activities moves to make room" {
  first = movement("First", 1, [elbow], 195, 215)
  second = movement("Second", 2, [elbow], 205, 225)
  fixed = movement("Fixed", 3, [elbow], 195, 205)
  expect starts(day_peaking_at(0, [first, second, fixed])) == [205, 215, 195]
}

test "the higher priority gets a contested slot, and the first in the file wins a tie" {
  first = movement("First", 2, [elbow], 100, 115)
  expect starts(cold_day([first, Activity { ..first, priority: 1 }])) == [none, 100]
  expect starts(cold_day([first, first])) == [100, none]
}

test "the battery goes to the higher priority, and what's left to whatever it can pay for" {
  activities = [movement("Look", 2, [pan], 0, 300), reach, movement("Twist", 3, [wrist], 0, 300)]
  expect starts(Mission { ..cold_day(activities), battery: 1700 }) == [none, 20, 20]
  expect starts(Mission { ..cold_day(activities), battery: 1699.999 }) == [none, 20, none]
}

test "a lesser activity doesn't move the others to where they leave too little for a greater one" {
  // The battery only pays for the first two if the first starts at 203. The third draws it to 195.
  first = movement("First", 1, [wrist], 195, 220)
  second = movement("Second", 2, [elbow], 160, 175)
  third = movement("Third", 3, [wrist], 175, 195)
  mission = Mission { ..day_peaking_at(-45, [first, second]), power_limit: 70, battery: 1670 }
  expect starts(mission) == [203, 165]
  expect starts(Mission { ..mission, activities: [first, second, third] }) == [203, 165, none]
}

test "the zone that's cheaper to keep warm is the one that warms early, wherever it's listed" {
  // There isn't power to warm both at once, so one has to wait for 20 minutes at 10 W or at 30 W.
  var zones: List<Zone> = [arm, mast]
  zones[each(0, 1)].hold_power = 30
  both = movement("Both", 1, [elbow, pan], 100, 110)
  mission = Mission {
    ..cold_day([both, movement("Twist", 2, [wrist], 200, 210)]),
    zones,
    power_limit: 90,
    battery: 2 * 20 * 60 + 20 * 10 + 10 * (20 + 10 + 30),
  }

  expect starts(mission) == [100, none]
}

// The first activity that loses its appeal, though the finished heaters would serve it. The tests
// below expect one, so that they can't stop reaching that part of `finish` unnoticed.
fn first_wronged(mission: Mission) -> Size? {
  (schedule, _) = hear_appeals(mission, first_draft(mission))
  find_wronged(mission, schedule)?.activity
}

test "an activity runs if the finished heaters serve it, even though replanning them can't" {
  (lift, turn) = (Joint { ..elbow, min: 7 }, Joint { ..wrist, min: 4 })
  (look, tilt) = (Joint { ..pan, min: 2 }, Joint { ..pan, name: "tilt", min: 2 })
  late = movement("Late", 1, [look], 14, 24)
  activities = [
    Activity {
      ..late,
      priority: 2,
      joints: [tilt, turn],
      earliest_start: 20,
      minutes: 2,
      motor_power: 3,
    },
    Activity { ..late, minutes: 6, motor_power: 3 },
    Activity { ..late, joints: [lift, look], earliest_start: 15, minutes: 4, motor_power: 1 },
  ]

  // There isn't power to warm both zones at once.
  heater = Zone { ..arm, start_temperature: 0, warm_power: 5, hold_power: 3 }
  mission = Mission {
    ..cold_day(activities),
    air: List.filled_by(25, minute => Temperature(max(3 - (minute - 20).abs(), 0))),
    zones: [
      Zone { ..heater, warming_rate: 1, cooling_rate: 2, max_setpoint: 7 },
      Zone { ..heater, name: "mast", max_setpoint: 4 },
    ],
    power_limit: 9,
  }

  expect first_wronged(mission) == 0
  plan = make_plan(mission)
  expect plan.schedule.starts == [22, 14, 20] and plan.dropped.is_empty()
  expect_harmless(mission, plan.schedule)
}

// About one drawn mission in 50,000 is like these. In the first, a lesser activity has to make way.
test "a drawn mission's wronged activity runs in the end" {
  (seed, zone_count, wronged) =
    each((9850, 3, 0), (11_275, 3, 3), (11_748, 3, 0), (26_769, 3, 5), (53_282, 2, 2))
  mission = drawn_mission(seed, zone_count)
  expect first_wronged(mission) == wronged

  schedule = make_plan(mission).schedule
  expect schedule.starts[wronged] is not none
  expect_harmless(mission, schedule)
  expect_no_waste(mission, schedule)
}

test "an appeal is granted if the battery pays for it once the heaters have changed places" {
  mission = drawn_mission(9702, zone_count: 2)
  expect first_wronged(mission) is none

  schedule = make_plan(mission).schedule
  expect schedule.starts[5] is not none
  expect_harmless(mission, schedule)
  expect_no_waste(mission, schedule)
}

test "a need gives its slot back if the battery can't pay for its follow-up" {
  (unstow, survey) =
    (movement("Unstow", 9, [elbow], 100, 110), movement("Survey", 2, [elbow], 100, 110))
  mission = cold_day([unstow, following(movement("Drill", 1, [elbow], 0, 300), 0), survey])
  expect starts(Mission { ..mission, battery: 1800 }) == [100, 110, none]
  expect starts(Mission { ..mission, battery: 1799.999 }) == [none, none, 100]
}

// One movement of a joint with this range, on a day when it and the air stay at one temperature.
fn steady_day(air: Temperature, min: Temperature, max: Temperature, margin: Margin) -> Mission {
  joints: List<Joint> = [Joint { ..elbow, min, max }]
  Mission {
    ..cold_day([]),
    air: List.filled(31, air),
    zones: [Zone { ..arm, start_temperature: air, max_setpoint: max }],
    joints,
    activities: [movement("Reach", 1, joints, 20, 30)],
    margin,
  }
}

test "a margin may take up a joint's whole range, and any more causes a drop" {
  max = each(Temperature(-30), units.hottest)
  air = max - each(Celsius(0), 5, 20)
  expect starts(steady_day(air, max - 10, max, margin: 10)) == [20]
  expect make_plan(steady_day(air, max - 10, max, margin: each(Margin(10.001), 50))).dropped
    == [Dropped { activity: 0, reason: :blocked([:too_cold(0)]) }]
}

test "a zone that's too hot is called so, whatever the margin" {
  max = each(Temperature(-30), 999)
  expect make_plan(steady_day(max + 1, max - 10, max, margin: each(Margin(0), 5, 50))).dropped
    == [Dropped { activity: 0, reason: :blocked([:too_hot(0)]) }]
}

test "an idle joint needs no margin, and isn't overheated for another's" {
  day = cold_day([reach])
  mission = Mission {
    ..day,
    zones: [Zone { ..arm, max_setpoint: -35 }, mast],
    joints: day.joints + [Joint { name: "lens", zone: 0, min: -36, max: -35 }],
  }

  expect starts(Mission { ..mission, margin: 5 }) != [none]
  expect starts(Mission { ..mission, margin: 5.001 }) == [none]
}
