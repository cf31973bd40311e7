// A slow, plain model of the rules, in whole degrees and watts, and small missions to try it on. It
// calls nothing of the program's.
import random
import ./missions { Activity, Joint, Link, Mission }
import ./schedules { Schedule }
import ./thermal { Setting, Zone }
import ./units { Margin, Minute, Power, Temperature, TimeOfSol, WattMinutes }

const day = 24

// A crowded mission, in which every limit is likely to matter.
pub fn drawn_mission(seed: Int, zone_count: Int) -> Mission {
  var rng = random.new(u64(seed))
  var zones = List<Zone>(), joints = List<Joint>()
  for zone in 0..zone_count {
    for side in ["a", "b"] {
      low = 2 + rng.below(6)
      (min, max) = (Temperature(low), Temperature(low + 2 + rng.below(6)))
      joints.push(Joint { name: "{side}{zone}", zone, min, max })
    }

    zones.push(Zone {
      name: "zone {zone}",
      start_temperature: Temperature(rng.below(4)),
      warming_rate: Temperature(1 + rng.below(3)),
      cooling_rate: Temperature(rng.below(3)),
      warm_power: Power(4 + rng.below(4)),
      hold_power: Power(rng.below(4)),
      max_setpoint: min(joints[2 * zone].max, joints[2 * zone + 1].max),
    })
  }

  var activities = List<Activity>()
  for number in 0..1 + rng.below(6) {
    minutes = 1 + rng.below(6)
    earliest_start = rng.below(day - minutes + 1)
    activities.push(Activity {
      name: "activity {number}",
      priority: 1 + rng.below(4),
      minutes,
      motor_power: Power(rng.below(7)),
      joints: [joints[rng.below(joints.size)], joints[rng.below(joints.size)]],
      earliest_start,
      latest_end: min(earliest_start + minutes + rng.below(day), day),
    })
  }

  (noon, peak) = (rng.below(day), rng.below(11))
  Mission {
    begins: TimeOfSol { minute: 0 },
    air: List.filled_by(day + 1, minute => Temperature(max(peak - (minute - noon).abs(), 0))),
    zones,
    joints,
    activities,
    power_limit: Power(6 + rng.below(9)),
    battery: if rng.below(3) == 0 { WattMinutes(rng.below(120)) } else { none },
  }
}

// The same mission, in which most activities follow one or two others, earlier or later in the
// file.
pub fn with_drawn_links(mission: Mission, seed: Int) -> Mission {
  var rng = random.new(u64(seed + 1)), activities = copy mission.activities
  var order = List.filled_by(activities.size, at => at)
  rng.shuffle(edit order)
  for turn in 1..order.size {
    var after = List<Link>(), needs = Set<Int>()
    for _ in 0..[0, 1, 1, 2][rng.below(4)] {
      (earlier, min_wait) = (order[rng.below(turn)], rng.below(2) * rng.below(4))
      if after.any(link => link.activity == earlier) { continue }
      max_wait: Minute? = if rng.below(3) == 0 {
        none
      } else {
        min_wait + rng.below(2) * rng.below(6)
      }

      after.push(Link { activity: earlier, min_wait, max_wait })
      needs.add(earlier)
      needs.add_all(activities[earlier].needs)
    }

    activities[order[turn]] = Activity { ..activities[order[turn]], after, needs }
  }

  // Few drawn windows would leave room for a chain.
  for edit activity in activities {
    if rng.below(3) > 0 {
      activity = Activity { ..activity, earliest_start: 0, latest_end: day }
    }
  }

  Mission { ..mission, activities }
}

// A margin of up to four degrees, which is wider than some of the drawn joints' ranges.
pub fn with_drawn_margin(mission: Mission, seed: Int) -> Mission {
  Mission { ..mission, margin: Margin(1 + seed / 6 % 4) }
}

pub fn linked_mission(seed: Int, zone_count: Int) -> Mission {
  with_drawn_links(drawn_mission(seed, zone_count), seed)
}

// Whether all that this activity follows has a start, and it waits for neither too long nor too
// short a time after each.
pub fn waits_its_turn(mission: Mission, starts: [Minute?], at: Size) -> Bool {
  start = starts[at] else return true
  mission.activities[at].after.all(link => {
    ended = (starts[link.activity] else return false) + mission.activities[link.activity].minutes
    link.min_wait <= start - ended <= (link.max_wait else day)
  })
}

fn whole<D: Decimal>(amount: D) -> Int { amount.units / 1000 }

fn next_degrees(zone: Zone, now: Int, air: Int, setting: Setting) -> Int {
  var next = now
  for _ in 0..whole(zone.cooling_rate) { next += (air - next).sign() }
  (reach, setpoint) = match setting {
    :off => return next
    :hold(setpoint) => (now, whole(setpoint))
    :warm(setpoint) => (now + whole(zone.warming_rate), whole(setpoint))
  }

  while next < reach and next < setpoint { next += 1 }
  next
}

fn heater_watts(zone: Zone, setting: Setting) -> Int {
  match setting {
    :off => 0
    :hold(_) => whole(zone.hold_power)
    :warm(_) => whole(zone.warm_power)
  }
}

// The motors' watts in one minute, or none if two activities are using the same joint.
fn motor_watts(mission: Mission, starts: [Minute?], minute: Int) -> Int? {
  var watts = 0, busy = Set<Text>()
  for at, activity in mission.activities {
    start = starts[at] else continue
    if not start <= minute < start + activity.minutes { continue }
    if activity.joints.any(joint => busy.has(joint.name)) { return none }
    busy.extend(activity.joints.map(joint => joint.name))
    watts += whole(activity.motor_power)
  }

  watts
}

fn may_move(mission: Mission, joint: Joint, degrees: Int) -> Bool {
  degrees - whole(joint.min) >= whole(mission.margin) and degrees <= whole(joint.max)
}

fn joints_are_comfortable(mission: Mission, starts: [Minute?], minute: Int, zones: [Int]) -> Bool {
  every at, activity in mission.activities {
    starts[at] is not some(start)
      or not start <= minute <= start + activity.minutes
      or activity.joints.all(joint => may_move(mission, joint, zones[joint.zone]))
  }
}

// Runs the schedule a minute at a time, and expects it to do no harm.
pub fn expect_harmless(mission: Mission, schedule: Schedule) {
  for at, activity in mission.activities {
    start = schedule.starts[at] else continue
    expect activity.earliest_start <= start <= activity.latest_end - activity.minutes
    expect waits_its_turn(mission, schedule.starts, at)
  }

  var degrees = mission.zones.map(zone => whole(zone.start_temperature)), used = 0
  expect joints_are_comfortable(mission, schedule.starts, 0, degrees)
  for minute in 0..day {
    var watts = motor_watts(mission, schedule.starts, minute) else panic("a joint does two things")
    for at, zone in mission.zones {
      running = schedule.heaters[at].filter(period => period.start <= minute < period.end)
      expect running.size <= 1
      setting = running.first()?.setting else :off
      if setting is :hold(setpoint) | :warm(setpoint) {
        expect setpoint <= zone.max_setpoint
        expect mission.joints.all(joint => joint.zone != at or setpoint <= joint.max)
      }

      watts += heater_watts(zone, setting)
      degrees[at] = next_degrees(zone, degrees[at], whole(mission.air[minute + 1]), setting)
    }

    expect watts <= whole(mission.power_limit)
    expect joints_are_comfortable(mission, schedule.starts, minute + 1, degrees)
    used += watts
  }

  if mission.battery is some(battery) { expect used <= whole(battery) }
}

// Whether the schedule would move a joint below its minimum, if the air were this many degrees
// colder at each minute. The zones start the day colder with it.
pub fn moves_too_cold(mission: Mission, schedule: Schedule, chills: [Int]) -> Bool {
  for at, activity in mission.activities {
    start = schedule.starts[at] else continue
    for joint in activity.joints {
      (zone, periods) = (mission.zones[joint.zone], schedule.heaters[joint.zone])
      var history: List<Int> = [whole(zone.start_temperature) - chills[0]]
      for minute in 0..start + activity.minutes {
        running = periods.first_where(period => period.start <= minute < period.end)
        air = whole(mission.air[minute + 1]) - chills[minute + 1]
        history.push(next_degrees(zone, history[minute], air, running?.setting else :off))
      }

      if history[start..].any(degrees => degrees < whole(joint.min)) { return true }
    }
  }

  false
}

fn settings_of(zone: Zone) -> List<Setting> {
  var settings: List<Setting> = [:off]
  for setpoint in 0..=whole(zone.max_setpoint) {
    settings.extend([:hold(Temperature(setpoint)), :warm(Temperature(setpoint))])
  }

  settings
}

// Each zone's temperature, and the watts that it took to get there from the minute before.
type Outcome { degrees: List<Int>, watts: Int }

// Everything that the heaters could do in one minute, within `spare` watts.
fn outcomes(mission: Mission, degrees: [Int], air: Int, spare: Int) -> List<Outcome> {
  var all: List<Outcome> = [Outcome { degrees: [], watts: 0 }]
  for at, zone in mission.zones {
    var choices = List<(Int, Int)>(), longer = List<Outcome>()
    for setting in settings_of(zone) {
      choices.push_unique(
        (next_degrees(zone, degrees[at], air, setting), heater_watts(zone, setting))
      )
    }

    for outcome in all {
      for (next, watts) in choices {
        longer.push(Outcome { degrees: outcome.degrees + [next], watts: outcome.watts + watts })
      }
    }

    all = longer
  }

  all.filter(outcome => outcome.watts <= spare)
}

// Whether any heating at all serves these starts, whatever the battery holds.
pub fn can_be_heated(mission: Mission, starts: [Minute?]) -> Bool {
  least_shared_energy(mission, starts) is not none
}

// The fewest watt-minutes that would serve these starts, with the heaters sharing the power.
pub fn least_shared_energy(mission: Mission, starts: [Minute?]) -> Int? {
  var reached = Map.of_pairs([(mission.zones.map(zone => whole(zone.start_temperature)), 0)])
  for minute in 0..day {
    motors = try motor_watts(mission, starts, minute)
    (air, spare) = (whole(mission.air[minute + 1]), whole(mission.power_limit) - motors)
    var next = Map<List<Int>, Int>()
    for degrees, before in reached {
      if not joints_are_comfortable(mission, starts, minute, degrees) { continue }
      for outcome in outcomes(mission, degrees, air, spare) {
        spent = before + motors + outcome.watts
        edit least = next.get_or_insert(outcome.degrees, spent)
        least = min(least, spent)
      }
    }

    reached = next
  }

  reached.retain((degrees, _) => joints_are_comfortable(mission, starts, day, degrees))
  reached.values().min()
}

// What one zone's heating takes. A warm-up is a run of minutes in which the heater is warming.
pub data Effort { watt_minutes: Int, warm_ups: Int }

Effort is Ordered

pub fn effort_of(mission: Mission, schedule: Schedule, zone: Size) -> Effort {
  var effort = Effort { watt_minutes: 0, warm_ups: 0 }
  for period in schedule.heaters[zone] {
    watts = heater_watts(mission.zones[zone], period.setting)
    effort.watt_minutes += watts * (period.end - period.start)
    if period.setting is :warm(_) { effort.warm_ups += 1 }
  }

  effort
}

// Expects no other heating of any one zone to take less energy, or as much in fewer warm-ups.
pub fn expect_no_waste(mission: Mission, schedule: Schedule) {
  for zone in 0..mission.zones.size {
    expect least_effort(mission, schedule, zone) == effort_of(mission, schedule, zone)
  }
}

// Expects each run of warming to be one period, which ends at its setpoint.
pub fn expect_whole_warm_ups(mission: Mission, schedule: Schedule, at: Size) {
  (zone, periods) = (mission.zones[at], schedule.heaters[at])
  var degrees = whole(zone.start_temperature)
  for minute in 0..day {
    running = periods.first_where(period => period.start <= minute < period.end)
    degrees =
      next_degrees(zone, degrees, whole(mission.air[minute + 1]), running?.setting else :off)
    if running is some(period) and period.setting is :warm(setpoint) and period.end == minute + 1 {
      expect degrees == whole(setpoint)
      expect not periods.any(next => next.start == period.end and next.setting is :warm(_))
    }
  }
}

// The least that any heating of one zone takes, on the power that the schedule's motors and other
// heaters leave it. It's none if no heating would do.
fn least_effort(mission: Mission, schedule: Schedule, at: Size) -> Effort? {
  zone = mission.zones[at]
  first = whole(zone.start_temperature)
  if not suits_zone(mission, schedule.starts, 0, at, first) { return none }

  // The least effort that ends at each temperature, with the heater warming or not.
  var reached = Map.of_pairs([((first, false), Effort { watt_minutes: 0, warm_ups: 0 })])
  for minute in 0..day {
    spare = try spare_watts(mission, schedule, minute, at)
    var next = Map<(Int, Bool), Effort>()
    for (now, was_warming), before in reached {
      for setting in settings_of(zone) {
        degrees = next_degrees(zone, now, whole(mission.air[minute + 1]), setting)
        if heater_watts(zone, setting) > spare { continue }
        if not suits_zone(mission, schedule.starts, minute + 1, at, degrees) { continue }
        is_warming = setting is :warm(_)
        effort = Effort {
          watt_minutes: before.watt_minutes + heater_watts(zone, setting),
          warm_ups: before.warm_ups + Int(is_warming and not was_warming),
        }

        edit least = next.get_or_insert((degrees, is_warming), effort)
        if effort < least { least = effort }
      }
    }

    reached = next
  }

  reached.values().min()
}

fn spare_watts(mission: Mission, schedule: Schedule, minute: Int, for_zone: Size) -> Int? {
  var spare = whole(mission.power_limit) - try motor_watts(mission, schedule.starts, minute)
  for at, zone in mission.zones {
    for period in schedule.heaters[at] {
      if at != for_zone and period.start <= minute < period.end {
        spare -= heater_watts(zone, period.setting)
      }
    }
  }

  spare
}

fn suits_zone(mission: Mission, starts: [Minute?], minute: Int, zone: Size, degrees: Int) -> Bool {
  every at, activity in mission.activities {
    starts[at] is not some(start)
      or not start <= minute <= start + activity.minutes
      or activity.joints.all(joint => joint.zone != zone or may_move(mission, joint, degrees))
  }
}

// The fewest watt-minutes that would serve these starts, if no heater had to share power with
// another.
pub fn least_energy(mission: Mission, starts: [Minute?]) -> Int? {
  unheated = Schedule { starts, heaters: mission.zones.map(_ => []) }
  var total = 0
  for minute in 0..day { total += try motor_watts(mission, starts, minute) }
  for zone in 0..mission.zones.size {
    total += (try least_effort(mission, unheated, zone)).watt_minutes
  }

  total
}
