import ./samples { arm }
import ./worlds { World, cold_air, needs, period, plenty }

// A minute of warming does the work of 21 minutes of holding, for the price of 6.
const slow_arm = Zone { ..arm, cooling_rate: 0.1 }

test "a zone is warmed just in time, and held if that's cheapest" {
  expect cheapest_heating(arm, cold_air, plenty, [needs(100, 110)]).periods
    == [period(80, 100, :warm(-40)), period(100, 110, :hold(-40))]
}

test "no heat is used if the air is warm enough, or nothing moves" {
  expect cheapest_heating(arm, cold_air, plenty, [needs(0, 10, min: -80)]) == Heating {}
  expect cheapest_heating(arm, cold_air, plenty, []) == Heating {}
}

test "a zone is warmed no further than it needs to coast" {
  expect cheapest_heating(slow_arm, cold_air, plenty, [needs(100, 115)]).periods
    == [period(80, 101, :warm(-38.6))]
}

test "one long warm-up is preferred to pulses that cost the same" {
  expect cheapest_heating(slow_arm, cold_air, plenty, [needs(100, 163)]).periods
    == [period(80, 103, :warm(-34))]
  expect cheapest_heating(arm, cold_air, plenty, [needs(20, 30), needs(60, 70, min: -30)]).periods
    == [period(0, 25, :warm(-30)), period(25, 70, :hold(-30))]
}

test "a zone is held through a gap until a new warm-up would be cheaper" {
  // A warm-up takes 1,200 watt-minutes, and so does holding for 120 minutes.
  expect cheapest_heating(arm, cold_air, plenty, [needs(20, 30), needs(150, 160)]).periods
    == [period(0, 20, :warm(-40)), period(20, 160, :hold(-40))]
  expect cheapest_heating(arm, cold_air, plenty, [needs(20, 30), needs(151, 161)]).warm_ups() == 2
}

test "no heating of a small world is cheaper than the one that's found" {
  var heated = 0
  for seed in 0..5000 {
    var world = World.drawn(u64(seed))
    world.zone.hold_power = [Watts(0), 10, 25, 59, 60][seed % 5]
    pulses = Pulses.all[seed % 2]
    heating = cheapest_heating(world.zone, world.air, world.spare, world.demands, pulses) catch _ {
      expect world.least_energy() is none
      continue
    }

    world.expect_served_by(heating)
    expect world.least_energy() == heating.energy
    if heating.energy > 0 { heated += 1 }
  }

  expect heated > 500
}
