// What the tests of one zone's heating share.
import random
import ./corridors { Demand }
import ./heating { Heating }
import ./samples { arm }
import ./schedules { Period, setting_at }
import ./thermal { Setting, Zone }
import ./units { Celsius, Minute, Temperature, WattMinutes, Watts }

pub const cold_air = List.filled(301, Temperature(-80))
pub const plenty = List.filled(300, Watts(200))

pub fn needs(start: Minute, end: Minute, min: Temperature = -40, max: Temperature = 50) -> Demand {
  Demand { start, end, min, max }
}

pub fn period(start: Minute, end: Minute, setting: Setting) -> Period {
  Period { start, end, setting }
}

// Only `watts` are spare between two minutes.
pub fn squeezed(from: Minute, to: Minute, watts: Watts) -> List<Watts> {
  List.filled_by(300, minute => if from <= minute < to { watts } else { 200 })
}

// A world that's small enough to try every setting of the heater in every minute.
pub data World { zone: Zone, air: List<Temperature>, spare: List<Watts>, demands: List<Demand> }

const world_minutes = 12

pub fn World.drawn(seed: u64) -> World {
  var rng = random.new(seed)
  zone = Zone {
    ..arm,
    start_temperature: Temperature(rng.below(8)),
    warming_rate: Temperature(rng.below(4)),
    cooling_rate: Temperature(rng.below(3)),
    max_setpoint: Temperature(4 + rng.below(8)),
  }

  var world = World { zone, air: [], spare: [], demands: [] }
  for _ in 0..=world_minutes { world.air.push(Temperature(rng.below(7))) }
  for _ in 0..world_minutes {
    world.spare.push([Watts(9), 10, 59, 60, 60, 60][rng.below(6)])
  }

  for _ in 0..=rng.below(3) {
    (start, min) = (rng.below(world_minutes - 2), Temperature(rng.below(8)))
    world.demands.push(needs(start, start + 1 + rng.below(3), min, min + Temperature(rng.below(6))))
  }

  world
}

// Long enough for several lists of points to be shared, with air that sweeps through the fronts and
// power that comes and goes. Warming and holding cost about the same per degree.
pub fn World.drawn_long(seed: u64) -> World {
  var rng = random.new(seed)
  (warming, cooling) = (rng.below(10), rng.below(4))
  zone = Zone {
    ..arm,
    start_temperature: Temperature(rng.below(60)),
    warming_rate: Temperature(warming),
    cooling_rate: Temperature(cooling),
    warm_power: Watts(10 * (warming + cooling) + 2 + rng.below(5)),
    hold_power: Watts(10 * cooling + rng.below(3)),
    max_setpoint: Temperature(30 + rng.below(50)),
  }

  var world = World { zone, air: [Temperature(rng.below(40))], spare: [], demands: [] }
  while world.spare.size < 100 {
    (trend, spare) = (rng.below(9) - 4, [Watts(0), zone.hold_power, 200, 200][rng.below(4)])
    for _ in 0..=rng.below(8) {
      world.air.push((world.air[world.spare.size] + Celsius(trend)).clamp(0, 60))
      world.spare.push(spare)
    }
  }

  for _ in 0..3 {
    (start, min) = (10 + rng.below(70), Temperature(rng.below(50)))
    world.demands.push(needs(start, start + 1 + rng.below(20), min, min + Celsius(rng.below(80))))
  }

  world
}

fn World.allows(self, minute: Int, now: Temperature) -> Bool {
  @demands.all(need => not need.start <= minute <= need.end or need.min <= now <= need.max)
}

fn World.settings(self, minute: Int) -> List<Setting> {
  var settings: List<Setting> = [:off]
  for degrees in 0..=@zone.max_setpoint.to_int(:down) {
    settings.extend([:hold(Temperature(degrees)), :warm(Temperature(degrees))])
  }

  settings.filter(setting => @zone.power(setting) <= @spare[minute])
}

pub fn World.can_be_heated(self) -> Bool {
  var reachable = [@zone.start_temperature].filter(now => @allows(0, now))
  for minute in 0..world_minutes {
    var next = List<Temperature>()
    for now in reachable {
      for setting in @settings(minute) {
        next.push_unique(@zone.step(now, @air[minute + 1], setting))
      }
    }

    reachable = next.filter(now => @allows(minute + 1, now))
  }

  not reachable.is_empty()
}

pub fn World.least_energy(self) -> WattMinutes? {
  var reached = Map<Temperature, Int>()
  if @allows(0, @zone.start_temperature) { reached[@zone.start_temperature] = 0 }
  for minute in 0..world_minutes {
    var next = Map<Temperature, Int>()
    for now, before in reached {
      for setting in @settings(minute) {
        (after, spent) =
          (@zone.step(now, @air[minute + 1], setting), before + @zone.power(setting).units)
        if @allows(minute + 1, after) { next[after] = min(spent, next.get(after) else spent) }
      }
    }

    reached = next
  }

  WattMinutes.units(try reached.values().min())
}

pub fn World.expect_served_by(self, heating: Heating) {
  var now = @zone.start_temperature, milliwatt_minutes = 0
  expect @allows(0, now)
  for minute in 0..world_minutes {
    setting = setting_at(heating.periods, minute)
    expect @settings(minute).has(setting)
    now = @zone.step(now, @air[minute + 1], setting)
    expect @allows(minute + 1, now)
    milliwatt_minutes += @zone.power(setting).units
  }

  expect heating.energy.units == milliwatt_minutes
}
