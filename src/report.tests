import random
import ./missions { Activity, Joint }
import ./model { drawn_mission, effort_of, expect_harmless, moves_too_cold }
import ./planner { make_plan }
import ./samples { cold_day, elbow, movement }
import ./thermal { Setting }
import ./units { Margin }

// Not on the hour, so that a minute of the plan can't pass for a time of day.
const begins = TimeOfSol { minute: 590 }

// The cells of each line in each section.
fn tables(printed: Str) -> List<List<List<Text>>> {
  printed.split_text("\n\n").map(section => section.lines()[1..].map(line => cells(line)))
}

fn cells(line: Str) -> List<Text> {
  line.split_text("  ").filter_map(cell => if cell.is_blank() { none } else { Text(cell.trim()) })
}

fn minute_of(cell: Str) -> Minute {
  (TimeOfSol.read(cell) else panic("it's a time")).minute - begins.minute
}

fn number(cell: Str) -> Int { cell.to_int() else panic("it's a whole number") }

// Whether these watt-hours, given to two places, are the nearest to that many watt-minutes.
fn is_about(cell: Str, watt_minutes: Int) -> Bool {
  (number(cell.replace(".", "")) * 60 - watt_minutes * 100).abs() <= 30
}

// The schedule that someone would send to the rover, going by the timeline alone.
fn read_back(mission: Mission, lines: [List<Text>]) -> Schedule {
  var schedule = Schedule {
    starts: mission.activities.map(_ => none),
    heaters: mission.zones.map(_ => []),
  }

  for line in lines {
    [from, to, action, name, power, energy, note] = line else panic("a line has seven cells")
    (start, end) = (minute_of(from), minute_of(to))
    expect is_about(energy, number(power) * (end - start))
    if action == "MOVE" {
      at = mission.activities.find_where(known => known.name == name) else panic("it's an activity")
      expect schedule.starts[at] is none and end - start == mission.activities[at].minutes
      expect Watts(number(power)) == mission.activities[at].motor_power
      schedule.starts[at] = start
    } else {
      at = mission.zones.find_where(known => known.name == name) else panic("it's a zone")
      setpoint = Temperature(number(note.words().last() else panic("it has a setpoint")))
      expect action is "warm" | "hold"
      setting: Setting = if action == "warm" { :warm(setpoint) } else { :hold(setpoint) }
      expect Watts(number(power)) == mission.zones[at].power(setting)
      schedule.heaters[at].push(Period { start, end, setting })
    }
  }

  schedule
}

// The watts that the timeline adds up to in each minute.
fn loads(mission: Mission, lines: [List<Text>]) -> List<Int> {
  var load = List.filled(mission.minutes(), 0)
  for line in lines {
    for edit total in load[minute_of(line[0])..minute_of(line[1])] { total += number(line[4]) }
  }

  load
}

test "a printed plan reads back as its schedule, and its budget and drops agree with that" {
  var line_count = 0
  for seed in 0..500 {
    mission = Mission { ..drawn_mission(seed, zone_count: 1 + seed % 3), begins }
    plan = make_plan(mission)
    [events, totals, drops] = tables(render(plan)) else panic("there are three sections")
    schedule = read_back(mission, events[1..])
    expect schedule == plan.schedule
    expect_harmless(mission, schedule)
    line_count += events.size - 1

    load = loads(mission, events[1..])
    heats = mission.zone_positions().map(zone => effort_of(mission, schedule, zone).watt_minutes)
    amounts = Map.of(totals, line => (line[0], line[1]))
    for at, zone in mission.zones { expect is_about(amounts["Heating {zone.name}"], heats[at]) }
    expect is_about(amounts["Motors"], load.sum() - heats.sum())
    expect is_about(amounts["Total"], load.sum()) and number(amounts["Peak power"]) == load.max()
    if mission.battery is some(battery) {
      expect is_about(amounts["Battery left"], battery.to_int(:down) - load.sum())
    }

    var missing = List<Activity>()
    for at, activity in mission.activities {
      if schedule.starts[at] is none { missing.push(activity) }
    }

    missing.sort_by(activity => activity.priority)
    expect drops[1..].map(line => (line[0], number(line[1])))
      == missing.map(activity => (activity.name, Int(activity.priority)))
  }

  expect line_count > 1000
}

test "a printed plan withstands air that's colder by up to its margin, at any times" {
  var harmed_by_more = 0
  for seed in 0..1000 {
    margin = 1 + seed % 4
    drawn = drawn_mission(seed, zone_count: 1 + seed % 3)
    mission = Mission { ..drawn, begins, margin: Margin(margin) }
    schedule = read_back(mission, tables(render(make_plan(mission)))[0][1..])
    expect not moves_too_cold(mission, schedule, mission.air.map(_ => margin))

    var rng = random.new(u64(seed))
    expect not moves_too_cold(mission, schedule, mission.air.map(_ => rng.below(margin + 1)))
    if moves_too_cold(mission, schedule, mission.air.map(_ => margin + 1)) { harmed_by_more += 1 }
  }

  expect harmed_by_more > 200  // The replay can tell.
}

test "every cause of a drop is given" {
  mission = cold_day(["Reach", "Stow"].map(name => movement(name, 1, [elbow], 0, 300)))
  expect explain(mission, :blocked([:joints_busy(1), :heater_power, :too_hot(1), :joints_busy(0)]))
    == "there's too little power for all the heaters; at other times, mast is too hot; "
      + "at other times, its joints are busy with Stow, Reach"
  expect explain(mission, :blocked([:too_cold(0), :starves(1)]))
    == "arm can't be warmed into range; at other times, "
      + "it would leave too little power to heat mast"
}

test "a shortfall is rounded up, so that adding it to the battery is enough" {
  expect explain(cold_day([]), :battery(each(0.001, 0.6))) == "the battery is 0.01 Wh short"
  expect explain(cold_day([]), :battery(0.601)) == "the battery is 0.02 Wh short"
}

test "a setpoint is printed exactly, since a rounded one could be too cold" {
  mission = cold_day([movement("Reach", 1, [Joint { ..elbow, min: -39.999 }], 100, 110)])
  notes = tables(render(make_plan(mission)))[0][1..].map(line => line[6])

  // That last thousandth takes a 21st minute of warming, which also pays for a minute of coasting.
  expect notes == ["from -80 to -38.999", "arm -40 to -39", "at -39.999"]
}
