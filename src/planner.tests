import random
import ./missions { Activity, Joint }
import ./model {
  can_be_heated, drawn_mission, effort_of, expect_harmless, expect_no_waste, expect_whole_warm_ups,
  least_energy, least_shared_energy, linked_mission, with_drawn_links,
}
import ./rivalry { finds_rivalry }
import ./samples { arm, cold_day, day_peaking_at, elbow, following, mast, movement, pan, wrist }
import ./thermal { Zone }
import ./units { Celsius, Margin, Minute, Power, Temperature, WattMinutes, Watts, energy_of }

fn starts(mission: Mission) -> List<Minute?> { make_plan(mission).schedule.starts }

const reach = movement("Reach", 1, [elbow], 0, 300)

test "an empty mission has an empty plan" {
  expect make_plan(cold_day([])).schedule == Schedule { starts: [], heaters: [[], []] }
}

test "an activity slides to the warmest hour, even if it needs no heat" {
  expect starts(day_peaking_at(0, [reach])) == [195]
}

test "an activity that needs heat goes where the warm-up is shortest" {
  plan = make_plan(day_peaking_at(-60, [reach]))
  expect plan.schedule.starts == [210]
  expect plan.schedule.energy(plan.mission) == 10 * 60 + 10 * (10 + 20)
}

test "an activity goes as near to the warm hours as its window allows" {
  expect starts(day_peaking_at(-20, [Activity { ..reach, latest_end: 157 }])) == [147]
}

test "an activity joins another's warm-up" {
  fixed = movement("Twist", 1, [wrist], 103, 113)
  expect starts(cold_day([fixed, reach])) == [103, 103]
}

test "a more important activity slides to share a lesser one's warm-up" {
  fixed = movement("Twist", 2, [wrist], 203, 213)
  expect starts(cold_day([reach, fixed])) == [203, 203]
}

test "nothing is dropped for lack of energy that sharing a warm-up would save" {
  fixed = movement("Stow", 2, [elbow], 203, 213)
  expect starts(Mission { ..cold_day([reach, fixed]), battery: 1800 }) == [193, 203]
}

test "an activity that needs no heat gives up the warmest hours to one that does" {
  // The air is only warm enough for the drill from minute 195 to minute 205.
  drill = movement("Drill", 2, [elbow, Joint { ..wrist, min: -2.5 }], 0, 300)
  plan = make_plan(day_peaking_at(0, [reach, drill]))
  expect plan.schedule == Schedule { starts: [185, 195], heaters: [[], []] }
}

test "a more important activity moves aside for one that has nowhere else to go" {
  fixed = movement("Stow", 2, [elbow], 195, 205)
  expect starts(day_peaking_at(0, [reach, fixed])) == [185, 195]
}

test "activities are packed end to end if that's the only way to fit them all" {
  tight = Activity { ..reach, earliest_start: 180, latest_end: 220 }
  expect starts(day_peaking_at(0, [tight, tight, tight, tight])) == [180, 190, 200, 210]
}

test "an activity goes ahead of a more important one, if it can start sooner" {
  first = movement("First", 1, [elbow], 195, 210)
  second = movement("Second", 2, [elbow], 190, 210)
  third = movement("Third", 3, [elbow], 200, 215)
  expect starts(day_peaking_at(0, [first, second, third])) == [200, 190, none]
}

test "an activity moves aside to free up power" {
  fixed = movement("Look", 2, [pan], 195, 205)
  expect starts(Mission { ..day_peaking_at(0, [reach, fixed]), power_limit: 20 }) == [185, 195]
}

test "a chain of activities moves to make room" {
  first = movement("First", 1, [elbow], 195, 215)
  second = movement("Second", 2, [elbow], 205, 225)
  fixed = movement("Fixed", 3, [elbow], 195, 205)
  expect starts(day_peaking_at(0, [first, second, fixed])) == [205, 215, 195]
}

test "the higher priority gets a contested slot, and the first in the file wins a tie" {
  first = movement("First", 2, [elbow], 100, 115)
  expect starts(cold_day([first, Activity { ..first, priority: 1 }])) == [none, 100]
  expect starts(cold_day([first, first])) == [100, none]
}

test "the battery goes to the higher priority, and what's left to whatever it can pay for" {
  activities = [movement("Look", 2, [pan], 0, 300), reach, movement("Twist", 3, [wrist], 0, 300)]
  expect starts(Mission { ..cold_day(activities), battery: 1700 }) == [none, 20, 20]
  expect starts(Mission { ..cold_day(activities), battery: 1699.999 }) == [none, 20, none]
}

test "a lesser activity doesn't move the others to where they leave too little for a greater one" {
  // The battery only pays for the first two if the first starts at 203. The third draws it to 195.
  first = movement("First", 1, [wrist], 195, 220)
  second = movement("Second", 2, [elbow], 160, 175)
  third = movement("Third", 3, [wrist], 175, 195)
  mission = Mission { ..day_peaking_at(-45, [first, second]), power_limit: 70, battery: 1670 }
  expect starts(mission) == [203, 165]
  expect starts(Mission { ..mission, activities: [first, second, third] }) == [203, 165, none]
}

test "the zone that's cheaper to keep warm is the one that warms early, wherever it's listed" {
  // There isn't power to warm both at once, so one has to wait for 20 minutes at 10 W or at 30 W.
  var zones: List<Zone> = [arm, mast]
  zones[each(0, 1)].hold_power = 30
  both = movement("Both", 1, [elbow, pan], 100, 110)
  mission = Mission {
    ..cold_day([both, movement("Twist", 2, [wrist], 200, 210)]),
    zones,
    power_limit: 90,
    battery: 2 * 20 * 60 + 20 * 10 + 10 * (20 + 10 + 30),
  }

  expect starts(mission) == [100, none]
}

// The same mission, with its zones listed in this order.
fn relisted(mission: Mission, order: [Int]) -> Mission {
  Mission {
    ..mission,
    zones: order.map(zone => mission.zones[zone]),
    joints: renumbered(mission.joints, order).sorted_by(joint => joint.zone),
    activities: mission.activities.map(activity => {
      Activity { ..activity, joints: renumbered(activity.joints, order) }
    }),
  }
}

fn renumbered(joints: [Joint], order: [Int]) -> List<Joint> {
  joints.map(joint => Joint { ..joint, zone: order.find(joint.zone) else panic("it's listed") })
}

fn shortfalls(plan: Plan) -> List<Dropped> {
  plan.dropped.filter(loss => loss.reason is :battery(_))
}

// `draw` takes a seed and a count of zones.
fn expect_same_in_any_zone_order(seed_count: Int, draw: fn(Int, Int) -> Mission) {
  orders: List<List<Int>> = [[1, 0], [0, 2, 1], [1, 0, 2], [1, 2, 0], [2, 0, 1], [2, 1, 0]]
  for seed in 0..seed_count {
    order = orders[seed % orders.size]
    mission = draw(seed, order.size)
    (plan, other) = (make_plan(mission), make_plan(relisted(mission, order)))
    expect other.schedule
      == Schedule { ..plan.schedule, heaters: order.map(zone => plan.schedule.heaters[zone]) }
    expect shortfalls(other) == shortfalls(plan)
  }
}

test "listing the zones in another order changes no start, no heating and no shortfall" {
  set_time_limit(120s)
  expect_same_in_any_zone_order(1200, drawn_mission)
}

test "with follow-ups, listing the zones in another order changes no start, heating or shortfall" {
  set_time_limit(120s)
  expect_same_in_any_zone_order(600, linked_mission)
}

// The arm and the mast move at once, soon after there's been time to warm one and then the other.
// Either may have the first name, and they may be in one activity or in two.
fn turn_taking_mission(seed: Int) -> Mission {
  var rng = random.new(u64(seed)), names: List<Text> = ["arm", "mast"]
  rng.shuffle(edit names)
  zones = names.map(name => Zone {
    ..arm,
    name,
    start_temperature: -52,
    warming_rate: Celsius(1 + rng.below(3)),
    cooling_rate: Celsius(0.5) * (1 + rng.below(2)),
    warm_power: Power(54 + 6 * rng.below(4)),
    hold_power: Power(6 + 6 * rng.below(4)),
  })

  start = zones.sum(zone => minutes_to_warm(zone)) + rng.below(3)
  groups: List<List<Joint>> = if seed % 2 == 0 { [[elbow, pan]] } else { [[elbow], [pan]] }
  activities = groups.map(joints => movement(joints[0].name, 1, joints, start, start + 10))
  Mission {
    ..cold_day(activities),
    air: List.filled(41, Temperature(-52)),
    zones,
    power_limit: 100,
  }
}

fn minutes_to_warm(zone: Zone) -> Int { 12 / zone.warming_rate.to_int(:down) }

// The first zone is held while the second warms, and then both are held for ten minutes.
fn heat_taking_turns(first: Zone, second: Zone) -> WattMinutes {
  energy_of(first.warm_power, minutes_to_warm(first))
    + energy_of(first.hold_power + second.warm_power, minutes_to_warm(second))
    + energy_of(first.hold_power + second.hold_power, 10)
}

test "a battery is enough if it pays for either zone to warm first and wait for the other" {
  var missed = 0
  for seed in 0..2000 {
    mission = turn_taking_mission(seed)
    [one, other] = mission.zones else panic("it has two")
    heat = min(heat_taking_turns(one, other), heat_taking_turns(other, one))
    battery = heat + mission.activities.sum(activity => activity.motor_energy())
    if starts(Mission { ..mission, battery }).has(none) { missed += 1 }
  }

  expect missed == 0
}

test "no plan does harm, and each activity is either run or listed as dropped" {
  var kept = 0, lost = 0
  for seed in 0..1500 {
    mission = drawn_mission(seed, zone_count: 1 + seed % 3)
    plan = make_plan(mission)
    expect_harmless(mission, plan.schedule)
    for at, start in plan.schedule.starts {
      expect plan.dropped.count(loss => loss.activity == at) == if start is none { 1 } else { 0 }
      if start is none { lost += 1 } else { kept += 1 }
    }
  }

  expect kept > 2000 and lost > 1000  // Both outcomes are well covered.
}

// Each way to start a dropped activity, with all the lesser ones gone and the others staying put.
fn second_chances(mission: Mission, planned: [Minute?], at: Size) -> List<List<Minute?>> {
  activity = mission.activities[at]
  var tried = copy planned, chances = List<List<Minute?>>()
  for other_at, other in mission.activities {
    if other.priority > activity.priority { tried[other_at] = none }
  }

  for start in activity.earliest_start..=activity.latest_end - activity.minutes {
    tried[at] = start
    chances.push(tried)
  }

  chances
}

// Whether some start and some heating would serve an activity if all the lesser ones were gone.
fn could_run(mission: Mission, planned: [Minute?], at: Size) -> Bool {
  second_chances(mission, planned, at).any(tried => can_be_heated(mission, tried))
}

// How many activities are dropped from 500 missions, and how many of those could have run.
fn count_drops(zone_count: Int) -> (Int, Int) {
  var dropped = 0, missed = 0
  for seed in 0..500 {
    mission = Mission { ..drawn_mission(seed, zone_count), battery: none }
    plan = make_plan(mission)
    dropped += plan.dropped.size
    missed += plan.dropped.count(loss => could_run(mission, plan.schedule.starts, loss.activity))
  }

  (dropped, missed)
}

test "with one zone, no heating at all could serve a dropped activity in place of lesser ones" {
  (dropped, missed) = count_drops(zone_count: 1)
  expect dropped > 100 and missed == 0
}

// The planner doesn't pulse two heaters in alternation, which a few of these missions call for.
test "with two zones, sharing out the power misses under one drop in a hundred" {
  set_time_limit(120s)
  (dropped, missed) = count_drops(zone_count: 2)
  expect missed * 100 < dropped
}

// One activity that needs two zones late on a cold day, without the power to warm both at once.
fn two_zone_mission(seed: Int) -> Mission {
  drawn = drawn_mission(seed, zone_count: 2)
  joints: List<Joint> = [drawn.joints[0], drawn.joints[2]]
  both = Activity { ..drawn.activities[0], joints, minutes: 3, earliest_start: 21, latest_end: 24 }
  Mission {
    ..drawn,
    air: drawn.air.map(_ => Temperature(0)),
    activities: [both],
    power_limit: Power(drawn.zones[0].warm_power + drawn.zones[1].warm_power - 1),
    battery: none,
  }
}

test "where two heaters compete, a battery that's just enough is missed under twice in a hundred" {
  set_time_limit(120s)
  var affordable = 0, missed = 0
  for seed in 0..1000 {
    mission = two_zone_mission(seed)
    least = least_shared_energy(mission, [21]) else continue
    affordable += 1
    if starts(Mission { ..mission, battery: WattMinutes(least) }) != [21] { missed += 1 }
  }

  expect missed * 50 < affordable
  expect affordable > 800
}

// Two activities that want the same joints, with no shortage of power or energy.
fn contested_mission(seed: Int) -> Mission {
  var mission = drawn_mission(seed, zone_count: 1), rng = random.new(u64(seed))
  joints = copy mission.activities[0].joints
  mission.activities = List.filled_by(2, at => {
    (from, minutes) = (rng.below(10), 2 + rng.below(6))
    Activity {
      ..movement("activity {at}", 1 + at, joints, 0, 24),
      minutes,
      earliest_start: from,
      latest_end: from + minutes + rng.below(8),
    }
  })

  Mission { ..mission, power_limit: 100, battery: none }
}

test "two activities that want the same joints both run, if any two starts would serve them" {
  var dropped = 0, missed = 0
  for seed in 0..2000 {
    mission = contested_mission(seed)
    if not starts(mission).has(none) { continue }
    dropped += 1
    could_both_run =
      mission.activities[0].starts().any(first => { could_run(mission, [first, none], 1) })

    if could_both_run { missed += 1 }
  }

  expect missed == 0
  expect 500 < dropped < 1500  // Both outcomes are well covered.
}

test "taking the lesser activities out of the mission doesn't bring back a dropped one" {
  for seed in 0..1000 {
    mission = drawn_mission(seed, zone_count: 1 + seed % 3)
    for loss in make_plan(mission).dropped {
      activity = mission.activities[loss.activity]
      activities = mission.activities.filter(other => other.priority <= activity.priority)
      at = activities.find(activity) else panic("it has its own priority")
      expect starts(Mission { ..mission, activities })[at] is none
    }
  }
}

// Six short activities in order of priority, with room to move each other and a battery that's
// likely to run out.
fn roomy_mission(seed: Int) -> Mission {
  var mission = drawn_mission(seed, zone_count: 1), rng = random.new(u64(seed))
  joints = copy mission.joints
  mission.activities = List.filled_by(6, at => {
    minutes = 2 + rng.below(3)
    earliest_start = rng.below(24 - minutes + 1)
    Activity {
      name: "activity {at}",
      priority: 1 + at,
      minutes,
      motor_power: Power(rng.below(7)),
      joints: [joints[rng.below(2)]],
      earliest_start,
      latest_end: min(earliest_start + minutes + rng.below(24), 24),
    }
  })

  Mission { ..mission, battery: WattMinutes(40 + rng.below(80)) }
}

// Whether each activity runs. If they're in order of priority, the greater list is the better plan.
fn runs(mission: Mission) -> List<Bool> { starts(mission).map(start => start is not none) }

test "an activity that would run without the lesser ones is only dropped for a greater one" {
  set_time_limit(120s)
  var dropped = 0, wronged = 0
  for seed in 0..3000 {
    mission = roomy_mission(seed)
    with_all = runs(mission)
    for at in 0..5 {
      if with_all[at] { continue }
      dropped += 1
      without_lesser = runs(Mission { ..mission, activities: mission.activities[..=at] })
      if without_lesser[at] and without_lesser[..] > with_all[..=at] { wronged += 1 }
    }
  }

  expect wronged == 0
  expect dropped > 3000
}

test "no heater spends energy that another heating of its zone would save" {
  var heated = 0
  for seed in 0..1500 {
    mission = drawn_mission(seed, zone_count: 1 + seed % 3)
    schedule = make_plan(mission).schedule
    expect_no_waste(mission, schedule)
    heated += mission.zone_positions()
      .count(zone => effort_of(mission, schedule, zone).watt_minutes > 0)
  }

  expect heated > 1000
}

test "of a zone's cheapest heatings, a plan has the one with the fewest warm-ups, each on one line" {
  var pulsed = 0
  for seed in 0..1500 {
    var mission = drawn_mission(seed, zone_count: 1 + seed % 3)

    // Ties are commonest where holding costs as much as warming, or both are free.
    for edit zone in mission.zones {
      if seed % 5 < 2 { zone.hold_power = zone.warm_power }
      if seed % 25 == 2 { zone = Zone { ..zone, warm_power: 0, hold_power: 0 } }
    }

    schedule = make_plan(mission).schedule
    expect_harmless(mission, schedule)
    expect_no_waste(mission, schedule)
    for zone in 0..mission.zones.size {
      expect_whole_warm_ups(mission, schedule, zone)
      if effort_of(mission, schedule, zone).warm_ups > 1 { pulsed += 1 }
    }
  }

  expect pulsed > 100
}

// No two heaters compete. Either there's power for them all, or only one zone ever needs heat.
fn mission_without_rivalry(seed: Int) -> Mission {
  var mission = drawn_mission(seed, zone_count: 1 + seed % 3)
  mission.battery = WattMinutes(seed / 2 % 90)
  if mission.zones.size > 1 and seed % 2 == 0 { return Mission { ..mission, power_limit: 100 } }

  hardened(mission)
}

// Only the first zone's joints ever need heat.
fn hardened(mission: Mission) -> Mission {
  activities =
    mission.activities.map(activity => Activity { ..activity, joints: hardy(activity.joints) })
  Mission { ..mission, joints: hardy(mission.joints), activities }
}

fn hardy(joints: [Joint]) -> List<Joint> {
  joints.map(joint => Joint { ..joint, min: if joint.zone > 0 { 0 } else { joint.min } })
}

test "no start and no heating would pay for a dropped activity, and its shortfall is the least" {
  set_time_limit(480s)
  var short = 0, wronged = 0, overstated = 0
  for seed in 0..3000 {
    mission = mission_without_rivalry(seed)
    battery = mission.battery else panic("it has one")
    plan = make_plan(mission)
    expect_harmless(mission, plan.schedule)
    for loss in plan.dropped {
      expect not finds_rivalry(mission, plan.schedule.starts, loss.activity)
      chances = second_chances(mission, plan.schedule.starts, loss.activity)
      least = chances.filter_map(tried => least_energy(mission, tried)).min() else {
        expect loss.reason is :blocked(_)
        continue
      }

      short += 1
      if WattMinutes(least) <= battery {
        wronged += 1
      } else if loss.reason != :battery(WattMinutes(least) - battery) {
        overstated += 1
      }
    }
  }

  expect (wronged, overstated) == (0, 0)
  expect short > 1000
}

test "a zone that no activity uses changes no plan, and excuses no drop" {
  var excused = 0
  for seed in 0..600 {
    mission = drawn_mission(seed, zone_count: 1 + seed % 3)
    larger = Mission {
      ..mission,
      zones: mission.zones + [mast],
      joints: mission.joints + [Joint { ..pan, zone: mission.zones.size }],
    }

    (plan, other) = (make_plan(mission), make_plan(larger))
    expect other.schedule == Schedule { ..plan.schedule, heaters: plan.schedule.heaters + [[]] }
    expect other.dropped == plan.dropped
    excused += plan.dropped.count(loss => {
      finds_rivalry(larger, plan.schedule.starts, loss.activity)
        != finds_rivalry(mission, plan.schedule.starts, loss.activity)
    })
  }

  expect excused == 0
}

test "a lone activity starts where its cheapest heating costs least" {
  var heated = 0
  for seed in 0..1000 {
    drawn = drawn_mission(seed, zone_count: 1)
    mission = Mission { ..drawn, activities: drawn.activities[..1], battery: none }
    schedule = make_plan(mission).schedule
    if schedule.starts[0] is none { continue }
    chances = second_chances(mission, schedule.starts, 0)
    expect least_energy(mission, schedule.starts)
      == chances.filter_map(tried => least_energy(mission, tried)).min()
    if not schedule.heaters[0].is_empty() { heated += 1 }
  }

  expect heated > 200
}

test "of equal priorities, the first in the file runs if any start and heating would pay for it" {
  var ran = 0
  for seed in 0..1000 {
    var mission = drawn_mission(seed, zone_count: 1)
    for edit activity in mission.activities { activity.priority = 1 }
    alone = second_chances(mission, mission.activities.map(_ => none), 0)
    least = alone.filter_map(tried => least_energy(mission, tried)).min() else continue
    mission.battery = WattMinutes(least)
    expect starts(mission)[0] is not none
    ran += 1
  }

  expect ran > 500
}

// The first activity that loses its appeal, though the finished heaters would serve it. The tests
// below expect one, so that they can't stop reaching that part of `finish` unnoticed.
fn first_wronged(mission: Mission) -> Size? {
  (schedule, _) = hear_appeals(mission, first_draft(mission))
  find_wronged(mission, schedule)?.activity
}

test "an activity runs if the finished heaters serve it, even though replanning them can't" {
  (lift, turn) = (Joint { ..elbow, min: 7 }, Joint { ..wrist, min: 4 })
  (look, tilt) = (Joint { ..pan, min: 2 }, Joint { ..pan, name: "tilt", min: 2 })
  late = movement("Late", 1, [look], 14, 24)
  activities = [
    Activity {
      ..late,
      priority: 2,
      joints: [tilt, turn],
      earliest_start: 20,
      minutes: 2,
      motor_power: 3,
    },
    Activity { ..late, minutes: 6, motor_power: 3 },
    Activity { ..late, joints: [lift, look], earliest_start: 15, minutes: 4, motor_power: 1 },
  ]

  // There isn't power to warm both zones at once.
  heater = Zone { ..arm, start_temperature: 0, warm_power: 5, hold_power: 3 }
  mission = Mission {
    ..cold_day(activities),
    air: List.filled_by(25, minute => Temperature(max(3 - (minute - 20).abs(), 0))),
    zones: [
      Zone { ..heater, warming_rate: 1, cooling_rate: 2, max_setpoint: 7 },
      Zone { ..heater, name: "mast", max_setpoint: 4 },
    ],
    power_limit: 9,
  }

  expect first_wronged(mission) == 0
  plan = make_plan(mission)
  expect plan.schedule.starts == [22, 14, 20] and plan.dropped.is_empty()
  expect_harmless(mission, plan.schedule)
}

// About one drawn mission in 50,000 is like these. In the first, a lesser activity has to make way.
test "a drawn mission's wronged activity runs in the end" {
  (seed, zone_count, wronged) =
    each((9850, 3, 0), (11_275, 3, 3), (11_748, 3, 0), (26_769, 3, 5), (53_282, 2, 2))
  mission = drawn_mission(seed, zone_count)
  expect first_wronged(mission) == wronged

  schedule = make_plan(mission).schedule
  expect schedule.starts[wronged] is not none
  expect_harmless(mission, schedule)
  expect_no_waste(mission, schedule)
}

test "an appeal is granted if the battery pays for it once the heaters have changed places" {
  mission = drawn_mission(9702, zone_count: 2)
  expect first_wronged(mission) is none

  schedule = make_plan(mission).schedule
  expect schedule.starts[5] is not none
  expect_harmless(mission, schedule)
  expect_no_waste(mission, schedule)
}

// A drawn mission with thousandths in its numbers, and a spell of air that may be too hot.
fn uneven_mission(seed: Int) -> Mission {
  var mission = drawn_mission(seed, zone_count: 1 + seed % 3), rng = random.new(u64(seed))
  for edit air in mission.air { air += Celsius.units(rng.below(1000)) }
  for edit air in mission.air[rng.below(20)..][..5] { air += Celsius(seed % 4 * 4) }
  for edit zone in mission.zones {
    zone.warming_rate = Celsius.units(rng.below(4000))
    zone.cooling_rate = Celsius.units(rng.below(2000))
    zone.warm_power += Watts.units(rng.below(1000))
    zone.hold_power += Watts.units(rng.below(1000))
  }

  power_limit = if seed % 2 == 0 { 100 } else { mission.power_limit }
  Mission { ..mission, power_limit, battery: WattMinutes.units(rng.below(100_000)) }
}

// The model only knows whole numbers. But `make_plan` checks its own answer, and would panic.
test "a mission with uneven numbers gets a plan, whose first shortfall is exactly what's lacking" {
  var short = 0
  for seed in 0..600 {
    mission = uneven_mission(seed)
    first = make_plan(mission).dropped.first() else continue
    :battery(shortfall) = first.reason else continue
    if first.activity != mission.by_priority()[0] or seed % 2 == 1 { continue }

    // Equals stay put in an appeal, so only an activity that has none is judged by itself.
    if mission.outranked_by(first.activity).size < mission.activities.size - 1 { continue }
    enough = shortfall + (mission.battery else panic("it has one"))
    expect starts(Mission { ..mission, battery: enough })[first.activity] is not none
    expect starts(Mission { ..mission, battery: enough - 0.001 })[first.activity] is none
    short += 1
  }

  expect short > 20
}

test "with follow-ups, no plan breaks a wait, does other harm or wastes heat" {
  set_time_limit(120s)
  var followed = 0
  for seed in 0..1500 {
    mission = linked_mission(seed, zone_count: 1 + seed % 3)
    schedule = make_plan(mission).schedule
    expect_harmless(mission, schedule)
    expect_no_waste(mission, schedule)

    for at, activity in mission.activities {
      if schedule.starts[at] is not none { followed += activity.after.size }
    }
  }

  expect followed > 800
}

test "a follow-up that can never run changes nothing for the others" {
  set_time_limit(120s)
  for seed in 0..600 {
    mission = linked_mission(seed, zone_count: 1 + seed % 3)
    (first, need) = (mission.activities[0], seed % mission.activities.size)
    too_strong = Activity { ..first, priority: 1, motor_power: 100, after: [] }
    activities = missions.with_needs(mission.activities + [following(too_strong, need)])
    expect starts(Mission { ..mission, activities }) == starts(mission) + [none]
  }
}

test "a need gives its slot back if the battery can't pay for its follow-up" {
  (unstow, survey) =
    (movement("Unstow", 9, [elbow], 100, 110), movement("Survey", 2, [elbow], 100, 110))
  mission = cold_day([unstow, following(movement("Drill", 1, [elbow], 0, 300), 0), survey])
  expect starts(Mission { ..mission, battery: 1800 }) == [100, 110, none]
  expect starts(Mission { ..mission, battery: 1799.999 }) == [none, none, 100]
}

// A margin of up to four degrees, which is wider than some of the drawn joints' ranges.
fn with_margin(mission: Mission, seed: Int) -> Mission {
  Mission { ..mission, margin: Margin(1 + seed / 6 % 4) }
}

test "with a margin, no plan moves a joint without it, does other harm or wastes heat" {
  set_time_limit(120s)
  var kept = 0
  for seed in 0..1500 {
    drawn = with_margin(drawn_mission(seed, zone_count: 1 + seed % 3), seed)
    mission = if seed % 2 == 0 { drawn } else { with_drawn_links(drawn, seed) }
    schedule = make_plan(mission).schedule
    expect_harmless(mission, schedule)
    expect_no_waste(mission, schedule)

    kept += schedule.starts.count(start => start is not none)
  }

  expect kept > 1000
}

test "with a margin, no dropped activity could run, and a shortfall is the least with its heat" {
  set_time_limit(120s)
  var blocked = 0, short = 0
  for seed in 0..1500 {
    drawn = with_margin(drawn_mission(seed, zone_count: 1 + seed % 2), seed)
    power_limit = if drawn.zones.size > 1 { 100 } else { drawn.power_limit }
    battery = WattMinutes(seed % 97)
    mission = Mission { ..drawn, power_limit, battery }
    plan = make_plan(mission)
    for loss in plan.dropped {
      chances = second_chances(mission, plan.schedule.starts, loss.activity)
      if chances.filter_map(tried => least_energy(mission, tried)).min() is some(least) {
        expect WattMinutes(least) > battery
        expect loss.reason == :battery(WattMinutes(least) - battery)
        short += 1
      } else {
        expect loss.reason is :blocked(_)
        blocked += 1
      }
    }
  }

  expect blocked > 500 and short > 500
}

// One movement of a joint with this range, on a day when it and the air stay at one temperature.
fn steady_day(air: Temperature, min: Temperature, max: Temperature, margin: Margin) -> Mission {
  joints: List<Joint> = [Joint { ..elbow, min, max }]
  Mission {
    ..cold_day([]),
    air: List.filled(31, air),
    zones: [Zone { ..arm, start_temperature: air, max_setpoint: max }],
    joints,
    activities: [movement("Reach", 1, joints, 20, 30)],
    margin,
  }
}

test "a margin may take up a joint's whole range, and any more causes a drop" {
  max = each(Temperature(-30), units.hottest)
  air = max - each(Celsius(0), 5, 20)
  expect starts(steady_day(air, max - 10, max, margin: 10)) == [20]
  expect make_plan(steady_day(air, max - 10, max, margin: each(Margin(10.001), 50))).dropped
    == [Dropped { activity: 0, reason: :blocked([:too_cold(0)]) }]
}

test "a zone that's too hot is called so, whatever the margin" {
  max = each(Temperature(-30), 999)
  expect make_plan(steady_day(max + 1, max - 10, max, margin: each(Margin(0), 5, 50))).dropped
    == [Dropped { activity: 0, reason: :blocked([:too_hot(0)]) }]
}

test "an idle joint needs no margin, and isn't overheated for another's" {
  day = cold_day([reach])
  mission = Mission {
    ..day,
    zones: [Zone { ..arm, max_setpoint: -35 }, mast],
    joints: day.joints + [Joint { name: "lens", zone: 0, min: -36, max: -35 }],
  }

  expect starts(Mission { ..mission, margin: 5 }) != [none]
  expect starts(Mission { ..mission, margin: 5.001 }) == [none]
}

// At the highest priority where two plans' activities differ, `ours` has all that `theirs` has.
fn expect_no_worse(mission: Mission, ours: [Minute?], theirs: [Minute?]) {
  changed = mission.by_priority().filter(at => (ours[at] is none) != (theirs[at] is none))
  levels = changed.chunks_by(at => mission.activities[at].priority)
  if levels.first() is some(highest) { expect highest.all(at => ours[at] is not none) }
}

test "a battery that pays for the unlimited plan keeps the same activities, or better ones" {
  set_time_limit(120s)
  for seed in 0..4000 {
    drawn = drawn_mission(seed, zone_count: 1 + seed % 3)
    mission = (if seed % 2 == 0 { drawn } else { with_drawn_links(drawn, seed) }).without_battery()
    unlimited = make_plan(mission).schedule
    limited = Mission { ..mission, battery: unlimited.energy(mission) + WattMinutes(seed % 5 / 4) }
    schedule = make_plan(limited).schedule
    expect_no_worse(mission, schedule.starts, unlimited.starts)
    expect_harmless(limited, schedule)
  }
}
