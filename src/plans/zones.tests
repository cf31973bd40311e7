// Plans for drawn missions, as their zones are reordered, added to or made to share the power.
import random
import ../appeals { Dropped }
import ../missions { Activity, Joint, Mission }
import ../model { drawn_mission, least_shared_energy, linked_mission }
import ../planner { Plan, make_plan, starts }
import ../rivalry { finds_rivalry }
import ../samples { arm, cold_day, elbow, mast, movement, pan }
import ../schedules { Schedule }
import ../thermal { Zone }
import ../units { Celsius, Power, Temperature, WattMinutes, energy_of }

// The same mission, with its zones listed in this order.
fn relisted(mission: Mission, order: [Int]) -> Mission {
  Mission {
    ..mission,
    zones: order.map(zone => mission.zones[zone]),
    joints: renumbered(mission.joints, order).sorted_by(joint => joint.zone),
    activities: mission.activities.map(activity => {
      Activity { ..activity, joints: renumbered(activity.joints, order) }
    }),
  }
}

fn renumbered(joints: [Joint], order: [Int]) -> List<Joint> {
  joints.map(joint => Joint { ..joint, zone: order.find(joint.zone) else panic("it's listed") })
}

fn shortfalls(plan: Plan) -> List<Dropped> {
  plan.dropped.filter(loss => loss.reason is :battery(_))
}

// `draw` takes a seed and a count of zones.
fn expect_same_in_any_zone_order(seed_count: Int, draw: fn(Int, Int) -> Mission) {
  orders: List<List<Int>> = [[1, 0], [0, 2, 1], [1, 0, 2], [1, 2, 0], [2, 0, 1], [2, 1, 0]]
  for seed in 0..seed_count {
    order = orders[seed % orders.size]
    mission = draw(seed, order.size)
    (plan, other) = (make_plan(mission), make_plan(relisted(mission, order)))
    expect other.schedule
      == Schedule { ..plan.schedule, heaters: order.map(zone => plan.schedule.heaters[zone]) }
    expect shortfalls(other) == shortfalls(plan)
  }
}

test "listing the zones in another order changes no start, no heating and no shortfall" {
  set_time_limit(120s)
  expect_same_in_any_zone_order(1200, drawn_mission)
}

test "with follow-ups, listing the zones in another order changes no start, heating or shortfall" {
  set_time_limit(120s)
  expect_same_in_any_zone_order(600, linked_mission)
}

// The arm and the mast move at once, soon after there's been time to warm one and then the other.
// Either may have the first name, and they may be in one activity or in two.
fn turn_taking_mission(seed: Int) -> Mission {
  var rng = random.new(u64(seed)), names: List<Text> = ["arm", "mast"]
  rng.shuffle(edit names)
  zones = names.map(name => Zone {
    ..arm,
    name,
    start_temperature: -52,
    warming_rate: Celsius(1 + rng.below(3)),
    cooling_rate: Celsius(0.5) * (1 + rng.below(2)),
    warm_power: Power(54 + 6 * rng.below(4)),
    hold_power: Power(6 + 6 * rng.below(4)),
  })

  start = zones.sum(zone => minutes_to_warm(zone)) + rng.below(3)
  groups: List<List<Joint>> = if seed % 2 == 0 { [[elbow, pan]] } else { [[elbow], [pan]] }
  activities = groups.map(joints => movement(joints[0].name, 1, joints, start, start + 10))
  Mission {
    ..cold_day(activities),
    air: List.filled(41, Temperature(-52)),
    zones,
    power_limit: 100,
  }
}

fn minutes_to_warm(zone: Zone) -> Int { 12 / zone.warming_rate.to_int(:down) }

// The first zone is held while the second warms, and then both are held for ten minutes.
fn heat_taking_turns(first: Zone, second: Zone) -> WattMinutes {
  energy_of(first.warm_power, minutes_to_warm(first))
    + energy_of(first.hold_power + second.warm_power, minutes_to_warm(second))
    + energy_of(first.hold_power + second.hold_power, 10)
}

test "a battery is enough if it pays for either zone to warm first and wait for the other" {
  var missed = 0
  for seed in 0..2000 {
    mission = turn_taking_mission(seed)
    [one, other] = mission.zones else panic("it has two")
    heat = min(heat_taking_turns(one, other), heat_taking_turns(other, one))
    battery = heat + mission.activities.sum(activity => activity.motor_energy())
    if starts(Mission { ..mission, battery }).has(none) { missed += 1 }
  }

  expect missed == 0
}

// One activity that needs two zones late on a cold day, without the power to warm both at once.
fn two_zone_mission(seed: Int) -> Mission {
  drawn = drawn_mission(seed, zone_count: 2)
  joints: List<Joint> = [drawn.joints[0], drawn.joints[2]]
  both = Activity { ..drawn.activities[0], joints, minutes: 3, earliest_start: 21, latest_end: 24 }
  Mission {
    ..drawn,
    air: drawn.air.map(_ => Temperature(0)),
    activities: [both],
    power_limit: Power(drawn.zones[0].warm_power + drawn.zones[1].warm_power - 1),
    battery: none,
  }
}

test "where two heaters compete, a battery that's just enough is missed under twice in a hundred" {
  set_time_limit(120s)
  var affordable = 0, missed = 0
  for seed in 0..1000 {
    mission = two_zone_mission(seed)
    least = least_shared_energy(mission, [21]) else continue
    affordable += 1
    if starts(Mission { ..mission, battery: WattMinutes(least) }) != [21] { missed += 1 }
  }

  expect missed * 50 < affordable
  expect affordable > 800
}

test "a zone that no activity uses changes no plan, and excuses no drop" {
  var excused = 0
  for seed in 0..600 {
    mission = drawn_mission(seed, zone_count: 1 + seed % 3)
    larger = Mission {
      ..mission,
      zones: mission.zones + [mast],
      joints: mission.joints + [Joint { ..pan, zone: mission.zones.size }],
    }

    (plan, other) = (make_plan(mission), make_plan(larger))
    expect other.schedule == Schedule { ..plan.schedule, heaters: plan.schedule.heaters + [[]] }
    expect other.dropped == plan.dropped
    excused += plan.dropped.count(loss => {
      finds_rivalry(larger, plan.schedule.starts, loss.activity)
        != finds_rivalry(mission, plan.schedule.starts, loss.activity)
    })
  }

  expect excused == 0
}
