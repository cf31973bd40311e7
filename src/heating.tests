import ./samples { arm }
import ./worlds { World, cold_air, needs, period, plenty, squeezed }

test "a zone is warmed just in time, and held while it moves" {
  expect plan_heating(arm, cold_air, plenty, [needs(100, 110)]) == Heating {
    periods: [period(80, 100, :warm(-40)), period(100, 110, :hold(-40))],
    energy: 20 * 60 + 10 * 10,
  }
}

test "no heat is used if the air is warm enough, or nothing moves" {
  expect plan_heating(arm, cold_air, plenty, [needs(0, 10, min: -80)]) == Heating {}
  expect plan_heating(arm, cold_air, plenty, []) == Heating {}
}

test "a zone is kept heated through a gap until that costs as much as a new warm-up" {
  // A warm-up takes 1,200 watt-minutes, and so does holding for 120 minutes.
  expect plan_heating(arm, cold_air, plenty, [needs(20, 30), needs(149, 159)]).periods
    == [period(0, 20, :warm(-40)), period(20, 159, :hold(-40))]
  expect plan_heating(arm, cold_air, plenty, [needs(150, 160), needs(20, 30)]).periods == [
    period(0, 20, :warm(-40)),
    period(20, 30, :hold(-40)),
    period(130, 150, :warm(-40)),
    period(150, 160, :hold(-40)),
  ]
}

test "the afternoon's warmth is kept for an evening movement" {
  air: List<Temperature> = List.filled_by(301, at => Temperature(max(-30 - (at - 100).abs(), -80)))
  expect plan_heating(arm, air, plenty, [needs(150, 160)]).periods == [period(110, 160, :hold(-40))]
}

test "a zone is held, and then warmed further for a joint that needs more" {
  expect plan_heating(arm, cold_air, plenty, [needs(20, 30), needs(60, 70, min: -30)]).periods == [
    period(0, 20, :warm(-40)),
    period(20, 55, :hold(-40)),
    period(55, 60, :warm(-30)),
    period(60, 70, :hold(-30)),
  ]
}

test "a zone is warmed early if the power is needed just before it moves" {
  expect plan_heating(arm, cold_air, squeezed(90, 100, 10), [needs(100, 110)]).periods
    == [period(70, 90, :warm(-40)), period(90, 110, :hold(-40))]
}

test "a zone is warmed further if the motors leave no power to hold it" {
  expect plan_heating(arm, cold_air, squeezed(100, 110, 9), [needs(100, 110)]).periods
    == [period(75, 100, :warm(-30))]
}

test "a zone that can't be warmed in time, or without overheating, is too cold" {
  expect plan_heating(arm, cold_air, plenty, [needs(19, 30)]) fails :too_cold
  no_hold = squeezed(100, 110, 9)
  expect plan_heating(arm, cold_air, no_hold, [needs(100, 110, max: -31)]) fails :too_cold
  delicate = Zone { ..arm, max_setpoint: -31 }
  expect plan_heating(delicate, cold_air, no_hold, [needs(100, 110)]) fails :too_cold
}

test "a zone that can't cool in time is too hot" {
  hot = Zone { ..arm, start_temperature: 60 }
  expect plan_heating(hot, cold_air, plenty, [needs(9, 20)]) fails :too_hot
  expect plan_heating(hot, cold_air, plenty, [needs(10, 20)]) == Heating {}
}

test "a heating is found whenever there is one, and it meets every demand" {
  var found = 0
  for seed in 0..5000 {
    world = World.drawn(u64(seed))
    heating = plan_heating(world.zone, world.air, world.spare, world.demands) catch _ {
      expect not world.can_be_heated()
      continue
    }

    world.expect_served_by(heating)
    found += 1
  }

  expect 1000 < found < 4000  // Both outcomes are well covered.
}
