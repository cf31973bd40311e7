import random
import ./samples { arm }
import ./schedules { setting_at }

const cold_air = List.filled(301, Temperature(-80))
const plenty = List.filled(300, Watts(200))

fn needs(start: Minute, end: Minute, min: Temperature = -40, max: Temperature = 50) -> Demand {
  Demand { start, end, min, max }
}

fn period(start: Minute, end: Minute, setting: Setting) -> Period { Period { start, end, setting } }

// Only `watts` are spare between two minutes.
fn squeezed(from: Minute, to: Minute, watts: Watts) -> List<Watts> {
  List.filled_by(300, minute => if from <= minute < to { watts } else { 200 })
}

test "a zone is warmed just in time, and held while it moves" {
  expect plan_heating(arm, cold_air, plenty, [needs(100, 110)]) == Heating {
    periods: [period(80, 100, :warm(-40)), period(100, 110, :hold(-40))],
    energy: 20 * 60 + 10 * 10,
  }
}

test "no heat is used if the air is warm enough, or nothing moves" {
  expect plan_heating(arm, cold_air, plenty, [needs(0, 10, min: -80)]) == Heating {}
  expect plan_heating(arm, cold_air, plenty, []) == Heating {}
}

test "a zone is kept heated through a gap until that costs as much as a new warm-up" {
  // A warm-up takes 1,200 watt-minutes, and so does holding for 120 minutes.
  expect plan_heating(arm, cold_air, plenty, [needs(20, 30), needs(149, 159)]).periods
    == [period(0, 20, :warm(-40)), period(20, 159, :hold(-40))]
  expect plan_heating(arm, cold_air, plenty, [needs(150, 160), needs(20, 30)]).periods == [
    period(0, 20, :warm(-40)),
    period(20, 30, :hold(-40)),
    period(130, 150, :warm(-40)),
    period(150, 160, :hold(-40)),
  ]
}

test "the afternoon's warmth is kept for an evening movement" {
  air: List<Temperature> = List.filled_by(301, at => Temperature(max(-30 - (at - 100).abs(), -80)))
  expect plan_heating(arm, air, plenty, [needs(150, 160)]).periods == [period(110, 160, :hold(-40))]
}

test "a zone is held, and then warmed further for a joint that needs more" {
  expect plan_heating(arm, cold_air, plenty, [needs(20, 30), needs(60, 70, min: -30)]).periods == [
    period(0, 20, :warm(-40)),
    period(20, 55, :hold(-40)),
    period(55, 60, :warm(-30)),
    period(60, 70, :hold(-30)),
  ]
}

test "a zone is warmed early if the power is needed just before it moves" {
  expect plan_heating(arm, cold_air, squeezed(90, 100, 10), [needs(100, 110)]).periods
    == [period(70, 90, :warm(-40)), period(90, 110, :hold(-40))]
}

test "a zone is warmed further if the motors leave no power to hold it" {
  expect plan_heating(arm, cold_air, squeezed(100, 110, 9), [needs(100, 110)]).periods
    == [period(75, 100, :warm(-30))]
}

test "a zone that can't be warmed in time, or without overheating, is too cold" {
  expect plan_heating(arm, cold_air, plenty, [needs(19, 30)]) fails :too_cold
  no_hold = squeezed(100, 110, 9)
  expect plan_heating(arm, cold_air, no_hold, [needs(100, 110, max: -31)]) fails :too_cold
  delicate = Zone { ..arm, max_setpoint: -31 }
  expect plan_heating(delicate, cold_air, no_hold, [needs(100, 110)]) fails :too_cold
}

test "a zone that can't cool in time is too hot" {
  hot = Zone { ..arm, start_temperature: 60 }
  expect plan_heating(hot, cold_air, plenty, [needs(9, 20)]) fails :too_hot
  expect plan_heating(hot, cold_air, plenty, [needs(10, 20)]) == Heating {}
}

// A world that's small enough to try every setting of the heater in every minute.
type World { zone: Zone, air: List<Temperature>, spare: List<Watts>, demands: List<Demand> }

const world_minutes = 12

fn World.drawn(seed: u64) -> World {
  var rng = random.new(seed)
  zone = Zone {
    ..arm,
    start_temperature: Temperature(rng.below(8)),
    warming_rate: Temperature(rng.below(4)),
    cooling_rate: Temperature(rng.below(3)),
    max_setpoint: Temperature(4 + rng.below(8)),
  }

  var world = World { zone, air: [], spare: [], demands: [] }
  for _ in 0..=world_minutes { world.air.push(Temperature(rng.below(7))) }
  for _ in 0..world_minutes {
    world.spare.push([Watts(9), 10, 59, 60, 60, 60][rng.below(6)])
  }

  for _ in 0..=rng.below(3) {
    (start, min) = (rng.below(world_minutes - 2), Temperature(rng.below(8)))
    world.demands.push(needs(start, start + 1 + rng.below(3), min, min + Temperature(rng.below(6))))
  }

  world
}

fn World.allows(self, minute: Int, now: Temperature) -> Bool {
  @demands.all(need => not need.start <= minute <= need.end or need.min <= now <= need.max)
}

fn World.settings(self, minute: Int) -> List<Setting> {
  var settings: List<Setting> = [:off]
  for degrees in 0..=@zone.max_setpoint.to_int(:down) {
    settings.extend([:hold(Temperature(degrees)), :warm(Temperature(degrees))])
  }

  settings.filter(setting => @zone.power(setting) <= @spare[minute])
}

fn World.can_be_heated(self) -> Bool {
  var reachable = [@zone.start_temperature].filter(now => @allows(0, now))
  for minute in 0..world_minutes {
    var next = List<Temperature>()
    for now in reachable {
      for setting in @settings(minute) {
        next.push_unique(@zone.step(now, @air[minute + 1], setting))
      }
    }

    reachable = next.filter(now => @allows(minute + 1, now))
  }

  not reachable.is_empty()
}

test "a heating is found whenever there is one, and it meets every demand" {
  var found = 0
  for seed in 0..5000 {
    world = World.drawn(u64(seed))
    heating = plan_heating(world.zone, world.air, world.spare, world.demands) catch _ {
      expect not world.can_be_heated()
      continue
    }

    var now = world.zone.start_temperature, milliwatt_minutes = 0
    expect world.allows(0, now)
    for minute in 0..world_minutes {
      setting = setting_at(heating.periods, minute)
      expect world.settings(minute).has(setting)
      now = world.zone.step(now, world.air[minute + 1], setting)
      expect world.allows(minute + 1, now)
      milliwatt_minutes += world.zone.power(setting).units
    }

    expect heating.energy.units == milliwatt_minutes
    found += 1
  }

  expect 1000 < found < 4000  // Both outcomes are well covered.
}
