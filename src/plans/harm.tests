// Plans for drawn missions, replayed in the slow model. None may do harm, or waste heat.
import ../model {
  drawn_mission, effort_of, expect_harmless, expect_no_waste, expect_whole_warm_ups, linked_mission,
  with_drawn_links, with_drawn_margin,
}
import ../planner { make_plan }
import ../thermal { Zone }

test "no plan does harm, and each activity is either run or listed as dropped" {
  var kept = 0, lost = 0
  for seed in 0..1500 {
    mission = drawn_mission(seed, zone_count: 1 + seed % 3)
    plan = make_plan(mission)
    expect_harmless(mission, plan.schedule)
    for at, start in plan.schedule.starts {
      expect plan.dropped.count(loss => loss.activity == at) == if start is none { 1 } else { 0 }
      if start is none { lost += 1 } else { kept += 1 }
    }
  }

  expect kept > 2000 and lost > 1000  // Both outcomes are well covered.
}

test "no heater spends energy that another heating of its zone would save" {
  var heated = 0
  for seed in 0..1500 {
    mission = drawn_mission(seed, zone_count: 1 + seed % 3)
    schedule = make_plan(mission).schedule
    expect_no_waste(mission, schedule)
    heated += mission.zone_positions()
      .count(zone => effort_of(mission, schedule, zone).watt_minutes > 0)
  }

  expect heated > 1000
}

test "of a zone's cheapest heatings, a plan has the one with the fewest warm-ups, each on one line" {
  var pulsed = 0
  for seed in 0..1500 {
    var mission = drawn_mission(seed, zone_count: 1 + seed % 3)

    // Ties are commonest where holding costs as much as warming, or both are free.
    for edit zone in mission.zones {
      if seed % 5 < 2 { zone.hold_power = zone.warm_power }
      if seed % 25 == 2 { zone = Zone { ..zone, warm_power: 0, hold_power: 0 } }
    }

    schedule = make_plan(mission).schedule
    expect_harmless(mission, schedule)
    expect_no_waste(mission, schedule)
    for zone in 0..mission.zones.size {
      expect_whole_warm_ups(mission, schedule, zone)
      if effort_of(mission, schedule, zone).warm_ups > 1 { pulsed += 1 }
    }
  }

  expect pulsed > 100
}

test "with follow-ups, no plan breaks a wait, does other harm or wastes heat" {
  set_time_limit(120s)
  var followed = 0
  for seed in 0..1500 {
    mission = linked_mission(seed, zone_count: 1 + seed % 3)
    schedule = make_plan(mission).schedule
    expect_harmless(mission, schedule)
    expect_no_waste(mission, schedule)

    for at, activity in mission.activities {
      if schedule.starts[at] is not none { followed += activity.after.size }
    }
  }

  expect followed > 800
}

test "with a margin, no plan moves a joint without it, does other harm or wastes heat" {
  set_time_limit(120s)
  var kept = 0
  for seed in 0..1500 {
    drawn = with_drawn_margin(drawn_mission(seed, zone_count: 1 + seed % 3), seed)
    mission = if seed % 2 == 0 { drawn } else { with_drawn_links(drawn, seed) }
    schedule = make_plan(mission).schedule
    expect_harmless(mission, schedule)
    expect_no_waste(mission, schedule)

    kept += schedule.starts.count(start => start is not none)
  }

  expect kept > 1000
}
