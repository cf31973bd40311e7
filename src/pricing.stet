// Works out the least that one more activity could cost, with the others staying at their `planned`
// starts, if no heater had to share power with another. Sharing can only add to that.
import parallel
import ./courses {
  course_costs_its_heat, course_is_possible, course_of, demands_of, demands_on, has_all,
  motors_leave_enough, serves, serves_with,
}
import ./heating { plan_heating }
import ./missions { Mission }
import ./quotes { Movement, Offer, Quoter, lowest_quoted }
import ./safety { is_workable }
import ./schedules {
  Schedule, heater_milliwatt_minutes, heater_milliwatts, is_moving, milliwatt_minutes, motor_energy,
  motor_milliwatt_minutes, motor_milliwatts, spare_after_motors,
}
import ./thrift { least_heat }
import ./totals { energy_adds_up, one_more_adds_its_motors }
import ./units { Minute, WattMinutes, energy_of, smallest_energy }

// Of these starts, which all fit, the first of those at which `zones` would take the least heat.
// The nearer that the `guess` among them comes to that, the sooner it's found.
pub fn thriftiest_start(
  mission: Mission,
  planned: [Minute?],
  at: Size,
  starts: [Minute],
  guess: Minute,
  zones: [Int],
) -> Offer {
  require is_missing(mission, planned, at)

  // No schedule that has it at any of these starts heats those zones for less.
  claim every other: Schedule {
    if serves_with(mission, other, planned, at)
        and other.starts[at] is some(start)
        and starts.has(start) {
      result.energy.units <= total_heat(mission, other, zones)
    }
  }

  // Quotes are capped a little above the guess's heats. A capped one is too low, so if it wins, the
  // caps have to be raised.
  guessed = zones.map(zone => rough_heat(mission, planned, at, guess, zone))
  warm_power = zones.sum(zone => mission.zones[zone].warm_power)

  // With heaters of 0 W, the leeway would otherwise be 0, and could never grow.
  var leeway = energy_of(warm_power, leeway_minutes) + smallest_energy
  loop {
    caps = guessed.map(heat => heat + leeway)
    CappedOffer { offer, is_capped } = lowest_offer(mission, planned, at, starts, zones, caps)
    if not is_capped { return offer }
    leeway = leeway * 10
  }
}

pub data CappedOffer {
  offer: Offer,
  // Some zone's quote reached its cap, so the offer may be too low, and another start cheaper.
  is_capped: Bool,
}

// As `thriftiest_start`, but no zone is quoted above its cap.
pub fn lowest_offer(
  mission: Mission,
  planned: [Minute?],
  at: Size,
  starts: [Minute],
  zones: [Int],
  caps: [WattMinutes],
) -> CappedOffer {
  require is_missing(mission, planned, at)
  claim every other: Schedule {
    if serves_with(mission, other, planned, at)
        and other.starts[at] is some(start)
        and starts.has(start) {
      result.offer.energy.units <= total_heat(mission, other, zones)
    }
  }

  (minutes, latest_start) = (mission.activities[at].minutes, starts.max() else panic("one fits"))
  quoters = parallel.filled_by(zones.size, index => {
    quoter_for(mission, planned, at, zones[index], latest_start, caps[index])
  })

  prove are_quoters_for(mission, planned, at, zones, quoters)
  offer = lowest_quoted(starts, minutes, (from, to) => {
    quote_zones(mission, planned, at, zones, quoters, from, to)
  })

  prove every other: Schedule {
    if serves_with(mission, other, planned, at)
        and other.starts[at] is some(start)
        and starts.has(start) {
      offer.energy.units <= total_heat(mission, other, zones)
    }
  }

  is_capped = any index, quoter in quoters {
    quote_zone(mission, planned, at, zones[index], quoter, offer.start, offer.start + minutes)
      == caps[index]
  }

  CappedOffer { offer, is_capped }
}

// The first caps allow for this many more minutes of warming. It only affects the speed.
const leeway_minutes = 5

// What a zone's quick heating takes, with the activity at a start that fits.
pub fn rough_heat(
  mission: Mission,
  planned: [Minute?],
  at: Size,
  start: Minute,
  zone: Size,
) -> WattMinutes {
  var fuller = copy planned
  fuller[at] = start
  (spare, demands) = (spare_after_motors(mission, fuller), demands_on(mission, fuller, zone))
  plan_heating(mission.zones[zone], mission.air, spare, demands).energy catch _ {
    panic("that start fits")
  }
}

// The least that the motors and heaters could take at starts that fit.
pub fn least_plan_energy(mission: Mission, planned: [Minute?]) -> WattMinutes {
  require planned.size == mission.activities.size
  claim every other: Schedule {
    if serves(mission, other, planned) { result.units <= milliwatt_minutes(mission, other) }
  }

  heats =
    parallel.map(mission.zone_positions(), zone => least_zone_heat(mission, planned, zone).units)
  motors = motor_energy(mission, planned)
  prove every other: Schedule {
    if serves(mission, other, planned) {
      motors.units + heats.sum() <= milliwatt_minutes(mission, other)
    }
  } by {
    energy_adds_up(mission, other)
  }

  motors + WattMinutes.units(heats.sum())
}

// What each of these zones would take at starts that fit.
pub fn least_heats(mission: Mission, planned: [Minute?], zones: [Int]) -> List<WattMinutes> {
  parallel.map(zones, zone => least_zone_heat(mission, planned, zone))
}

// The least that one zone could take for starts that fit. More activities could only add to it.
fn least_zone_heat(mission: Mission, planned: [Minute?], zone: Size) -> WattMinutes {
  require planned.size == mission.activities.size and zone < mission.zones.size
  claim every other: Schedule {
    if is_workable(mission, other) and has_all(other, planned) {
      result.units <= zone_heat(mission, other, zone)
    }
  }

  (spare, demands) = (spare_after_motors(mission, planned), demands_on(mission, planned, zone))
  prove every other: Schedule {
    if is_workable(mission, other) and has_all(other, planned) {
      course = course_of(mission, other, zone)
      course.is_possible(mission.zones[zone], mission.air, spare)
        and course.milliwatt_minutes(mission.zones[zone], 0) == zone_heat(mission, other, zone)
    }
  } by {
    fewer_motors_leave_enough(mission, planned, other, zone)
    course_is_possible(mission, other, zone, spare)
    course_costs_its_heat(mission, other, zone)
  }

  least_heat(mission.zones[zone], mission.air, spare, demands) catch _ {
    panic("it has a heating, so one is found")
  }
}

// The least that the motors and all the zones except `zones` could take, wherever it starts.
pub fn least_beside(mission: Mission, planned: [Minute?], at: Size, zones: [Int]) -> WattMinutes {
  require is_missing(mission, planned, at)
  proved require zones == range_list(0, mission.zones.size).filter(zone => zones.has(zone))
  claim every other: Schedule {
    if serves_with(mission, other, planned, at) {
      result.units + total_heat(mission, other, zones) <= milliwatt_minutes(mission, other)
    }
  }

  rest = mission.zone_positions().filter(zone => not zones.has(zone))
  heats = parallel.map(rest, zone => least_zone_heat(mission, planned, zone).units)
  motors = motor_energy(mission, planned) + mission.activities[at].motor_energy()
  prove every other: Schedule {
    if serves_with(mission, other, planned, at) {
      motors.units + heats.sum() + total_heat(mission, other, zones)
        <= milliwatt_minutes(mission, other)
    }
  } by {
    energy_adds_up(mission, other)
    if other.starts[at] is some(start) { one_more_adds_its_motors(mission, planned, at, start) }
    prove heats.sum() <= total_heat(mission, other, rest)
    prove total_heat(mission, other, zones) + total_heat(mission, other, rest)
      == total_heat(mission, other, range_list(0, mission.zones.size))
  }

  motors + WattMinutes.units(heats.sum())
}

fn is_missing(mission: Mission, planned: [Minute?], at: Size) -> Bool {
  planned.size == mission.activities.size and at < planned.size and planned[at] is none
}

// What the heaters of all these zones draw over the day, in milliwatt-minutes.
spec fn total_heat(mission: Mission, schedule: Schedule, zones: [Int]) -> Int {
  require schedule.matches(mission)

  zones.sum(zone => zone_heat(mission, schedule, zone))
}

spec fn zone_heat(mission: Mission, schedule: Schedule, zone: Int) -> Int {
  require schedule.matches(mission)

  if 0 <= zone < mission.zones.size { heater_milliwatt_minutes(mission, schedule, zone) } else { 0 }
}

spec fn are_quoters_for(
  mission: Mission,
  planned: [Minute?],
  at: Size,
  zones: [Int],
  quoters: [Quoter],
) -> Bool {
  require is_missing(mission, planned, at)

  quoters.size == zones.size
    and every index, zone in zones { is_quoter_for(mission, planned, at, zone, quoters[index]) }
}

// It knows the zone's course in every schedule that adds the activity.
spec fn is_quoter_for(
  mission: Mission,
  planned: [Minute?],
  at: Size,
  zone: Int,
  quoter: Quoter,
) -> Bool {
  require is_missing(mission, planned, at)

  0 <= zone < mission.zones.size
    and identical(quoter.zone, mission.zones[zone])
    and quoter.spare.size == mission.minutes()
    and (every minute in 0..mission.minutes() {
      quoter.spare[minute].units
        == mission.power_limit.units - motor_milliwatts(mission, planned, minute)
    })
    and every other: Schedule {
      if serves_with(mission, other, planned, at) {
        quoter.knows(mission.air, course_of(mission, other, zone))
      }
    }
}

fn quoter_for(
  mission: Mission,
  planned: [Minute?],
  at: Size,
  zone: Size,
  latest_start: Minute,
  cap: WattMinutes,
) -> Quoter {
  require is_missing(mission, planned, at) and zone < mission.zones.size
  claim is_quoter_for(mission, planned, at, zone, result)

  (spare, demands) = (spare_after_motors(mission, planned), demands_on(mission, planned, zone))
  prove every other: Schedule {
    if serves_with(mission, other, planned, at) {
      course_of(mission, other, zone).is_possible(mission.zones[zone], mission.air, spare)
    }
  } by {
    one_more_leaves_enough(mission, planned, at, other, zone)
    course_is_possible(mission, other, zone, spare)
  }

  Quoter.of(mission.zones[zone], mission.air, spare, demands, latest_start, cap) catch _ {
    panic("it has a heating, so one is found")
  }
}

fn quote_zones(
  mission: Mission,
  planned: [Minute?],
  at: Size,
  zones: [Int],
  quoters: [Quoter],
  from: Minute,
  to: Minute,
) -> WattMinutes {
  require is_missing(mission, planned, at)
  claim if are_quoters_for(mission, planned, at, zones, quoters) {
    every other: Schedule {
      if moves_through(mission, other, planned, at, from, to) {
        result.units <= total_heat(mission, other, zones)
      }
    }
  }

  var total: WattMinutes = 0
  for index, zone in zones {
    total += quote_zone(mission, planned, at, zone, quoters[index], from, to)
  }

  total
}

fn quote_zone(
  mission: Mission,
  planned: [Minute?],
  at: Size,
  zone: Size,
  quoter: Quoter,
  from: Minute,
  to: Minute,
) -> WattMinutes {
  require is_missing(mission, planned, at)
  claim if is_quoter_for(mission, planned, at, zone, quoter) {
    every other: Schedule {
      if moves_through(mission, other, planned, at, from, to) {
        result.units <= zone_heat(mission, other, zone)
      }
    }
  }

  activity = mission.activities[at]
  demands = demands_of(activity, mission.margin, zone, from, to)
  movement = Movement { start: from, end: to, motor_power: activity.motor_power, demands }
  prove every other: Schedule {
    if is_quoter_for(mission, planned, at, zone, quoter)
        and moves_through(mission, other, planned, at, from, to) {
      course = course_of(mission, other, zone)
      quoter.suits(course, movement)
        and course.milliwatt_minutes(quoter.zone, 0) == zone_heat(mission, other, zone)
    }
  } by {
    one_more_leaves_enough(mission, planned, at, other, zone)
    course_costs_its_heat(mission, other, zone)
  }

  quoter.quote(mission.air, movement) catch _ { panic("that start fits") }
}

// `other` adds the activity, and it's moving for all of the time between two minutes.
spec fn moves_through(
  mission: Mission,
  other: Schedule,
  planned: [Minute?],
  at: Size,
  from: Minute,
  to: Minute,
) -> Bool {
  serves_with(mission, other, planned, at)
    and other.starts[at] is some(start)
    and start <= from
    and to <= start + mission.activities[at].minutes
}

// No heater draws more than the planned motors leave, whatever else runs.
proof fn fewer_motors_leave_enough(
  mission: Mission,
  planned: [Minute?],
  other: Schedule,
  zone: Size,
) {
  require is_workable(mission, other), has_all(other, planned), zone < mission.zones.size
  claim every minute in 0..mission.minutes() {
    heater_milliwatts(mission.zones[zone], other.heaters[zone], minute)
      <= mission.power_limit.units - motor_milliwatts(mission, planned, minute)
  }

  motors_leave_enough(mission, other, zone)
}

// No heater draws more than the planned motors and the added one leave.
proof fn one_more_leaves_enough(
  mission: Mission,
  planned: [Minute?],
  at: Size,
  other: Schedule,
  zone: Size,
) {
  require is_missing(mission, planned, at),
    serves_with(mission, other, planned, at),
    zone < mission.zones.size
  claim every minute in 0..mission.minutes() {
    activity = mission.activities[at]
    added = if is_moving(activity, other.starts[at], minute) {
      activity.motor_power.units
    } else {
      0
    }

    heater_milliwatts(mission.zones[zone], other.heaters[zone], minute) + added
      <= mission.power_limit.units - motor_milliwatts(mission, planned, minute)
  }

  motors_leave_enough(mission, other, zone)
}
