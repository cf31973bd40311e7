// Whole plans for missions with follow-ups, against a search of every start and every heating.
import ../appeals { Dropped }
import ../missions { Activity, Mission }
import ../model {
  can_be_heated, drawn_mission, least_energy, least_shared_energy, linked_mission, waits_its_turn,
}
import ../planner { make_plan, starts }
import ../samples { following }
import ../units { Minute, WattMinutes }

// These activities, and all that they need. It goes by the `after` lists alone.
fn with_all_needs(mission: Mission, take found: List<Int>) -> List<Int> {
  for _ in mission.activities {
    for at in copy found {
      for link in mission.activities[at].after { found.push_unique(link.activity) }
    }
  }

  found
}

// The starts that are left once lower priorities have made way for an activity.
fn way_made(mission: Mission, planned: [Minute?], at: Size) -> List<Minute?> {
  peers = List.filled_by(planned.size, other => other).filter(other => {
    planned[other] is not none
      and mission.activities[other].priority <= mission.activities[at].priority
  })

  staying = with_all_needs(mission, peers + [at])
  List.filled_by(planned.size, other => if staying.has(other) { planned[other] } else { none })
}

// Each way to add these activities to those that are `planned`, inside their windows and waits.
fn arrangements(mission: Mission, planned: [Minute?], added: [Int]) -> List<List<Minute?>> {
  at = added.first_where(next => {
    mission.activities[next].after.all(link => not added.has(link.activity))
  }) else return [copy planned]

  var tried = copy planned, found = List<List<Minute?>>()
  activity = mission.activities[at]
  for start in activity.earliest_start..=activity.latest_end - activity.minutes {
    tried[at] = start
    if waits_its_turn(mission, tried, at) {
      found.append(arrangements(mission, tried, added.filter(other => other != at)))
    }
  }

  found
}

fn unlinked(mission: Mission, at: Size) -> Mission {
  var activities = copy mission.activities
  activities[at].after = []
  Mission { ..mission, activities: missions.with_needs(activities) }
}

// Expects the first reason that applies, in the order that README.md gives, and returns a number
// for its kind.
fn expect_right_reason(mission: Mission, planned: [Minute?], loss: Dropped) -> Int {
  at = loss.activity
  if mission.activities[at].after.first_where(link => planned[link.activity] is none)
      is some(link) {
    free = unlinked(mission, at)
    if arrangements(free, way_made(free, planned, at), [at])
        .any(tried => can_be_heated(free, tried)) {
      expect loss.reason == :needs(link.activity)
      return 0
    }

    expect loss.reason is :blocked(_)
    return 1
  }

  chances = arrangements(mission, way_made(mission, planned, at), [at])
  if chances.is_empty() {
    expect loss.reason == :waits
    return 2
  }

  least = chances.filter_map(tried => least_energy(mission, tried)).min() else {
    expect loss.reason is :blocked(_)
    return 3
  }

  expect mission.battery is some(battery) and loss.reason == :battery(WattMinutes(least) - battery)
  expect loss.reason is :battery(shortfall) and shortfall > 0
  4
}

test "no drop whose needs run has a slot, and every drop gets the first reason that applies" {
  set_time_limit(120s)
  var counts = [0; 5]
  for seed in 0..2000 {
    mission = linked_mission(seed, zone_count: 1)
    plan = make_plan(mission)
    for loss in plan.dropped {
      kind = expect_right_reason(mission, plan.schedule.starts, loss)
      if not mission.activities[loss.activity].after.is_empty() { counts[kind] += 1 }
    }
  }

  expect counts.all(count => count > 50)  // Each reason is well covered.
}

// Whether the battery pays for these starts, with the heaters sharing the power.
fn is_paid_for(mission: Mission, tried: [Minute?]) -> Bool {
  // The first is only a bound, but it's much quicker.
  least_energy(mission, tried) is some(bound)
    and mission.can_afford(WattMinutes(bound))
    and least_shared_energy(mission, tried) is some(least)
    and mission.can_afford(WattMinutes(least))
}

test "a follow-up that's dropped with its needs has no room for them all, with lesser ones gone" {
  set_time_limit(120s)
  var dropped = 0, missed = 0
  for seed in 0..2000 {
    mission = linked_mission(seed, zone_count: 1)
    plan = make_plan(mission)
    for loss in plan.dropped {
      planned = way_made(mission, plan.schedule.starts, loss.activity)
      added = with_all_needs(mission, [loss.activity]).filter(at => planned[at] is none)
      if not 2 <= added.size <= 3 { continue }
      dropped += 1
      if arrangements(mission, planned, added).any(tried => is_paid_for(mission, tried)) {
        missed += 1
      }
    }
  }

  expect missed == 0
  expect dropped > 500
}

// Three activities in a chain with fixed waits, which may be anywhere in the day.
fn rigid_chain(seed: Int) -> Mission? {
  drawn = drawn_mission(seed, zone_count: 1)
  if drawn.activities.size < 3 { return none }
  activities = List.filled_by(3, at => {
    free = Activity { ..drawn.activities[at], earliest_start: 0, latest_end: 24 }
    if at == 0 { free } else { following(free, at - 1, min: seed % 3, max: seed % 3) }
  })

  Mission { ..drawn, activities: missions.with_needs(activities), battery: none }
}

test "a chain with fixed waits misses its cheapest start under once in a hundred" {
  set_time_limit(120s)
  var possible = 0, dearer = 0
  for seed in 0..1500 {
    mission = rigid_chain(seed) else continue
    chances = arrangements(mission, [none, none, none], [0, 1, 2])
    least = chances.filter_map(tried => least_energy(mission, tried)).min() else continue
    possible += 1
    planned = make_plan(mission).schedule.starts
    expect not planned.has(none)
    if least_energy(mission, planned) != least { dearer += 1 }
  }

  expect dearer * 100 < possible
  expect possible > 700
}

// A mission without a battery limit, whose most important activity needs one to three others.
fn led_by_follow_up(seed: Int, zone_count: Int) -> (Mission, Size)? {
  var mission = Mission { ..linked_mission(seed, zone_count), battery: none }
  at = try mission.activities.find_max_by(activity => activity.needs.size)
  if not 1 <= mission.activities[at].needs.size <= 3 { return none }
  for other, edit activity in mission.activities {
    activity.priority = if other == at { 1 } else { activity.priority + 1 }
  }

  (mission, at)
}

fn chances_alone(mission: Mission, at: Size) -> List<List<Minute?>> {
  arrangements(mission, mission.activities.map(_ => none), with_all_needs(mission, [at]))
}

test "a follow-up's needs are fitted in, and seldom missed on a battery that's just enough" {
  set_time_limit(480s)
  var possible = 0, missed = 0
  for seed in 0..2000 {
    (mission, at) = led_by_follow_up(seed, zone_count: 1) else continue
    least = chances_alone(mission, at).filter_map(tried => least_energy(mission, tried)).min()
      else continue
    possible += 1
    expect make_plan(mission).schedule.starts[at] is not none
    if make_plan(Mission { ..mission, battery: WattMinutes(least) }).schedule.starts[at] is none {
      missed += 1
    }
  }

  expect missed * 50 < possible
  expect possible > 800
}

test "where two heaters compete, a follow-up's needs are missed under once in a hundred" {
  set_time_limit(120s)
  var ran = 0, missed = 0
  for seed in 0..1000 {
    (mission, at) = led_by_follow_up(seed, zone_count: 2) else continue
    if make_plan(mission).schedule.starts[at] is not none {
      ran += 1
    } else if chances_alone(mission, at).any(tried => is_paid_for(mission, tried)) {
      missed += 1
    }
  }

  expect missed * 100 < ran + missed
  expect ran > 300
}

test "up to three linked activities of any priorities all run, if any starts would serve them" {
  set_time_limit(120s)
  var fitted = 0, missed = 0
  for seed in 0..4000 {
    mission = Mission { ..linked_mission(seed, zone_count: 1), battery: none }
    all = List.filled_by(mission.activities.size, at => at)
    if all.size > 3 or mission.activities.all(activity => activity.after.is_empty()) { continue }
    if not make_plan(mission).schedule.starts.has(none) {
      fitted += 1
    } else if arrangements(mission, all.map(_ => none), all)
        .any(tried => is_paid_for(mission, tried)) {
      missed += 1
    }
  }

  expect missed == 0
  expect fitted > 500
}

test "a follow-up that can never run changes nothing for the others" {
  set_time_limit(120s)
  for seed in 0..600 {
    mission = linked_mission(seed, zone_count: 1 + seed % 3)
    (first, need) = (mission.activities[0], seed % mission.activities.size)
    too_strong = Activity { ..first, priority: 1, motor_power: 100, after: [] }
    activities = missions.with_needs(mission.activities + [following(too_strong, need)])
    expect starts(Mission { ..mission, activities }) == starts(mission) + [none]
  }
}
