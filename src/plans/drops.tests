// What runs and what's dropped in drawn missions, against a search of every start and every
// heating, or against the plan for a slightly different mission.
import random
import ../missions { Activity, Joint, Mission }
import ../model {
  can_be_heated, drawn_mission, expect_harmless, least_energy, with_drawn_links, with_drawn_margin,
}
import ../planner { make_plan, starts }
import ../rivalry { finds_rivalry }
import ../samples { movement }
import ../units { Celsius, Minute, Power, WattMinutes, Watts }

// Each way to start a dropped activity, with all the lesser ones gone and the others staying put.
fn second_chances(mission: Mission, planned: [Minute?], at: Size) -> List<List<Minute?>> {
  activity = mission.activities[at]
  var tried = copy planned, chances = List<List<Minute?>>()
  for other_at, other in mission.activities {
    if other.priority > activity.priority { tried[other_at] = none }
  }

  for start in activity.earliest_start..=activity.latest_end - activity.minutes {
    tried[at] = start
    chances.push(tried)
  }

  chances
}

// Whether some start and some heating would serve an activity if all the lesser ones were gone.
fn could_run(mission: Mission, planned: [Minute?], at: Size) -> Bool {
  second_chances(mission, planned, at).any(tried => can_be_heated(mission, tried))
}

// How many activities are dropped from 500 missions, and how many of those could have run.
fn count_drops(zone_count: Int) -> (Int, Int) {
  var dropped = 0, missed = 0
  for seed in 0..500 {
    mission = Mission { ..drawn_mission(seed, zone_count), battery: none }
    plan = make_plan(mission)
    dropped += plan.dropped.size
    missed += plan.dropped.count(loss => could_run(mission, plan.schedule.starts, loss.activity))
  }

  (dropped, missed)
}

test "with one zone, no heating at all could serve a dropped activity in place of lesser ones" {
  (dropped, missed) = count_drops(zone_count: 1)
  expect dropped > 100 and missed == 0
}

// The planner doesn't pulse two heaters in alternation, which a few of these missions call for.
test "with two zones, sharing out the power misses under one drop in a hundred" {
  set_time_limit(120s)
  (dropped, missed) = count_drops(zone_count: 2)
  expect missed * 100 < dropped
}

// Two activities that want the same joints, with no shortage of power or energy.
fn contested_mission(seed: Int) -> Mission {
  var mission = drawn_mission(seed, zone_count: 1), rng = random.new(u64(seed))
  joints = copy mission.activities[0].joints
  mission.activities = List.filled_by(2, at => {
    (from, minutes) = (rng.below(10), 2 + rng.below(6))
    Activity {
      ..movement("activity {at}", 1 + at, joints, 0, 24),
      minutes,
      earliest_start: from,
      latest_end: from + minutes + rng.below(8),
    }
  })

  Mission { ..mission, power_limit: 100, battery: none }
}

test "two activities that want the same joints both run, if any two starts would serve them" {
  var dropped = 0, missed = 0
  for seed in 0..2000 {
    mission = contested_mission(seed)
    if not starts(mission).has(none) { continue }
    dropped += 1
    could_both_run =
      mission.activities[0].starts().any(first => { could_run(mission, [first, none], 1) })

    if could_both_run { missed += 1 }
  }

  expect missed == 0
  expect 500 < dropped < 1500  // Both outcomes are well covered.
}

test "taking the lesser activities out of the mission doesn't bring back a dropped one" {
  for seed in 0..1000 {
    mission = drawn_mission(seed, zone_count: 1 + seed % 3)
    for loss in make_plan(mission).dropped {
      activity = mission.activities[loss.activity]
      activities = mission.activities.filter(other => other.priority <= activity.priority)
      at = activities.find(activity) else panic("it has its own priority")
      expect starts(Mission { ..mission, activities })[at] is none
    }
  }
}

// Six short activities in order of priority, with room to move each other and a battery that's
// likely to run out.
fn roomy_mission(seed: Int) -> Mission {
  var mission = drawn_mission(seed, zone_count: 1), rng = random.new(u64(seed))
  joints = copy mission.joints
  mission.activities = List.filled_by(6, at => {
    minutes = 2 + rng.below(3)
    earliest_start = rng.below(24 - minutes + 1)
    Activity {
      name: "activity {at}",
      priority: 1 + at,
      minutes,
      motor_power: Power(rng.below(7)),
      joints: [joints[rng.below(2)]],
      earliest_start,
      latest_end: min(earliest_start + minutes + rng.below(24), 24),
    }
  })

  Mission { ..mission, battery: WattMinutes(40 + rng.below(80)) }
}

// Whether each activity runs. If they're in order of priority, the greater list is the better plan.
fn runs(mission: Mission) -> List<Bool> { starts(mission).map(start => start is not none) }

test "an activity that would run without the lesser ones is only dropped for a greater one" {
  set_time_limit(120s)
  var dropped = 0, wronged = 0
  for seed in 0..3000 {
    mission = roomy_mission(seed)
    with_all = runs(mission)
    for at in 0..5 {
      if with_all[at] { continue }
      dropped += 1
      without_lesser = runs(Mission { ..mission, activities: mission.activities[..=at] })
      if without_lesser[at] and without_lesser[..] > with_all[..=at] { wronged += 1 }
    }
  }

  expect wronged == 0
  expect dropped > 3000
}

// No two heaters compete. Either there's power for them all, or only one zone ever needs heat.
fn mission_without_rivalry(seed: Int) -> Mission {
  var mission = drawn_mission(seed, zone_count: 1 + seed % 3)
  mission.battery = WattMinutes(seed / 2 % 90)
  if mission.zones.size > 1 and seed % 2 == 0 { return Mission { ..mission, power_limit: 100 } }

  hardened(mission)
}

// Only the first zone's joints ever need heat.
fn hardened(mission: Mission) -> Mission {
  activities =
    mission.activities.map(activity => Activity { ..activity, joints: hardy(activity.joints) })
  Mission { ..mission, joints: hardy(mission.joints), activities }
}

fn hardy(joints: [Joint]) -> List<Joint> {
  joints.map(joint => Joint { ..joint, min: if joint.zone > 0 { 0 } else { joint.min } })
}

test "no start and no heating would pay for a dropped activity, and its shortfall is the least" {
  set_time_limit(480s)
  var short = 0, wronged = 0, overstated = 0
  for seed in 0..3000 {
    mission = mission_without_rivalry(seed)
    battery = mission.battery else panic("it has one")
    plan = make_plan(mission)
    expect_harmless(mission, plan.schedule)
    for loss in plan.dropped {
      expect not finds_rivalry(mission, plan.schedule.starts, loss.activity)
      chances = second_chances(mission, plan.schedule.starts, loss.activity)
      least = chances.filter_map(tried => least_energy(mission, tried)).min() else {
        expect loss.reason is :blocked(_)
        continue
      }

      short += 1
      if WattMinutes(least) <= battery {
        wronged += 1
      } else if loss.reason != :battery(WattMinutes(least) - battery) {
        overstated += 1
      }
    }
  }

  expect (wronged, overstated) == (0, 0)
  expect short > 1000
}

test "a lone activity starts where its cheapest heating costs least" {
  var heated = 0
  for seed in 0..1000 {
    drawn = drawn_mission(seed, zone_count: 1)
    mission = Mission { ..drawn, activities: drawn.activities[..1], battery: none }
    schedule = make_plan(mission).schedule
    if schedule.starts[0] is none { continue }
    chances = second_chances(mission, schedule.starts, 0)
    expect least_energy(mission, schedule.starts)
      == chances.filter_map(tried => least_energy(mission, tried)).min()
    if not schedule.heaters[0].is_empty() { heated += 1 }
  }

  expect heated > 200
}

test "of equal priorities, the first in the file runs if any start and heating would pay for it" {
  var ran = 0
  for seed in 0..1000 {
    var mission = drawn_mission(seed, zone_count: 1)
    for edit activity in mission.activities { activity.priority = 1 }
    alone = second_chances(mission, mission.activities.map(_ => none), 0)
    least = alone.filter_map(tried => least_energy(mission, tried)).min() else continue
    mission.battery = WattMinutes(least)
    expect starts(mission)[0] is not none
    ran += 1
  }

  expect ran > 500
}

// A drawn mission with thousandths in its numbers, and a spell of air that may be too hot.
fn uneven_mission(seed: Int) -> Mission {
  var mission = drawn_mission(seed, zone_count: 1 + seed % 3), rng = random.new(u64(seed))
  for edit air in mission.air { air += Celsius.units(rng.below(1000)) }
  for edit air in mission.air[rng.below(20)..][..5] { air += Celsius(seed % 4 * 4) }
  for edit zone in mission.zones {
    zone.warming_rate = Celsius.units(rng.below(4000))
    zone.cooling_rate = Celsius.units(rng.below(2000))
    zone.warm_power += Watts.units(rng.below(1000))
    zone.hold_power += Watts.units(rng.below(1000))
  }

  power_limit = if seed % 2 == 0 { 100 } else { mission.power_limit }
  Mission { ..mission, power_limit, battery: WattMinutes.units(rng.below(100_000)) }
}

// The model only knows whole numbers. But `make_plan` checks its own answer, and would panic.
test "a mission with uneven numbers gets a plan, whose first shortfall is exactly what's lacking" {
  var short = 0
  for seed in 0..600 {
    mission = uneven_mission(seed)
    first = make_plan(mission).dropped.first() else continue
    :battery(shortfall) = first.reason else continue
    if first.activity != mission.by_priority()[0] or seed % 2 == 1 { continue }

    // Equals stay put in an appeal, so only an activity that has none is judged by itself.
    if mission.outranked_by(first.activity).size < mission.activities.size - 1 { continue }
    enough = shortfall + (mission.battery else panic("it has one"))
    expect starts(Mission { ..mission, battery: enough })[first.activity] is not none
    expect starts(Mission { ..mission, battery: enough - 0.001 })[first.activity] is none
    short += 1
  }

  expect short > 20
}

test "with a margin, no dropped activity could run, and a shortfall is the least with its heat" {
  set_time_limit(120s)
  var blocked = 0, short = 0
  for seed in 0..1500 {
    drawn = with_drawn_margin(drawn_mission(seed, zone_count: 1 + seed % 2), seed)
    power_limit = if drawn.zones.size > 1 { 100 } else { drawn.power_limit }
    battery = WattMinutes(seed % 97)
    mission = Mission { ..drawn, power_limit, battery }
    plan = make_plan(mission)
    for loss in plan.dropped {
      chances = second_chances(mission, plan.schedule.starts, loss.activity)
      if chances.filter_map(tried => least_energy(mission, tried)).min() is some(least) {
        expect WattMinutes(least) > battery
        expect loss.reason == :battery(WattMinutes(least) - battery)
        short += 1
      } else {
        expect loss.reason is :blocked(_)
        blocked += 1
      }
    }
  }

  expect blocked > 500 and short > 500
}

// At the highest priority where two plans' activities differ, `ours` has all that `theirs` has.
fn expect_no_worse(mission: Mission, ours: [Minute?], theirs: [Minute?]) {
  changed = mission.by_priority().filter(at => (ours[at] is none) != (theirs[at] is none))
  levels = changed.chunks_by(at => mission.activities[at].priority)
  if levels.first() is some(highest) { expect highest.all(at => ours[at] is not none) }
}

test "a battery that pays for the unlimited plan keeps the same activities, or better ones" {
  set_time_limit(120s)
  for seed in 0..4000 {
    drawn = drawn_mission(seed, zone_count: 1 + seed % 3)
    mission = (if seed % 2 == 0 { drawn } else { with_drawn_links(drawn, seed) }).without_battery()
    unlimited = make_plan(mission).schedule
    limited = Mission { ..mission, battery: unlimited.energy(mission) + WattMinutes(seed % 5 / 4) }
    schedule = make_plan(limited).schedule
    expect_no_worse(mission, schedule.starts, unlimited.starts)
    expect_harmless(limited, schedule)
  }
}
