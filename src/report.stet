// Prints a plan for the people who'll run it.
import unicode
import ./appeals { Reason }
import ./missions { Mission }
import ./planner { Plan }
import ./schedules { Period, Schedule, motor_energy }
import ./units { Celsius, Minute, Temperature, TimeOfSol, WattMinutes, Watts, energy_of }

pub fn render(plan: Plan) -> Text {
  sections = [
    section("TIMELINE", timeline(plan)),
    section("ENERGY BUDGET", budget(plan)),
    section("DROPPED", dropped(plan)),
  ]

  sections.join("\n")
}

fn section(title: Str, body: Str) -> Text {
  var text = "{title}\n"
  for line in body.lines() { text.add("  {line}\n") }
  text
}

// What one line of the timeline is about.
type Entry = heating(zone: Size, Period) | movement(activity: Size, start: Minute)

fn Entry.start(self) -> Minute {
  match self {
    :heating(_, period) => period.start
    :movement(_, start) => start
  }
}

fn entries(schedule: Schedule) -> List<Entry> {
  // They're all that the schedule has and nothing else, in order of time.
  claim every entry in result { entry.is_in(schedule) }
  claim every zone, periods in schedule.heaters {
    every period in periods { result.has(:heating(zone, period)) }
  }

  claim every at, start in schedule.starts {
    if start is some(minute) { result.has(:movement(at, minute)) }
  }

  claim every at in 1..result.size { result[at - 1].start() <= result[at].start() }

  var found = List<Entry>()
  for zone, periods in schedule.heaters {
    for period in periods { found.push(:heating(zone, period)) }
  }

  for at, start in schedule.starts {
    if start is some(minute) { found.push(:movement(at, minute)) }
  }

  found.sorted_by(entry => entry.start())
}

spec fn Entry.is_in(self, schedule: Schedule) -> Bool {
  match self {
    :heating(zone, period) => zone < schedule.heaters.size and schedule.heaters[zone].has(period)
    :movement(at, start) => at < schedule.starts.size and schedule.starts[at] == start
  }
}

// One line of the timeline.
type Event { start: Minute, end: Minute, action: Text, subject: Text, power: Watts, note: Text }

fn timeline(plan: Plan) -> Text {
  temperatures =
    plan.mission.zone_positions().map(zone => plan.schedule.temperatures(plan.mission, zone))
  events = entries(plan.schedule).map(entry => match entry {
    :heating(zone, period) => heater_event(plan, zone, period, temperatures[zone])
    :movement(at, start) => movement_event(plan, at, start, temperatures)
  })

  if events.is_empty() { return "Nothing runs." }

  var rows: List<List<Text>> = [["Start", "End", "Do", "What", "W", "Wh", "Temperature (°C)"]]
  for event in events {
    rows.push([
      clock(plan, event.start),
      clock(plan, event.end),
      event.action,
      event.subject,
      watts(event.power),
      watt_hours(energy_of(event.power, event.end - event.start)),
      event.note,
    ])
  }

  unicode.format_table(rows, [:left, :left, :left, :left, :right, :right])
}

fn heater_event(plan: Plan, at: Size, period: Period, temperatures: [Temperature]) -> Event {
  zone = plan.mission.zones[at]

  // A setpoint is a command, so it's printed exactly.
  note = match period.setting {
    :off => ""
    :hold(setpoint) => "at {exact(setpoint)}"
    :warm(setpoint) => "from {degrees(temperatures[period.start])} to {exact(setpoint)}"
  }

  action = match period.setting {
    :off => "off"
    :hold(_) => "hold"
    :warm(_) => "warm"
  }

  power = zone.power(period.setting)
  Event { start: period.start, end: period.end, action, subject: zone.name, power, note }
}

fn movement_event(plan: Plan, at: Size, start: Minute, temperatures: [List<Temperature>]) -> Event {
  activity = plan.mission.activities[at]
  end = start + activity.minutes
  var ranges = List<Text>()
  for position, zone in plan.mission.zones {
    if not activity.uses_zone(position) { continue }
    during = temperatures[position][start..=end].sorted()
    (low, high) = (degrees(during[0]), degrees(during[activity.minutes]))
    ranges.push(if low == high { "{zone.name} {low}" } else { "{zone.name} {low} to {high}" })
  }

  Event {
    start,
    end,
    action: "MOVE",
    subject: activity.name,
    power: activity.motor_power,
    note: ranges.join(", "),
  }
}

fn budget(plan: Plan) -> Text {
  (mission, schedule) = (plan.mission, plan.schedule)
  var rows = List<List<Text>>()
  for at, zone in mission.zones {
    rows.push(energy_row("Heating {zone.name}", schedule.heater_energy(mission, at)))
  }

  (motors, total) = (motor_energy(mission, schedule.starts), schedule.energy(mission))
  rows.extend([energy_row("Motors", motors), energy_row("Total", total)])
  if mission.battery is some(battery) {
    rows.push(energy_row("Battery left", battery - total, " of {watt_hours(battery)}"))
  }

  rows.push(peak_row(plan))
  unicode.format_table(rows, [:left, :right])
}

fn energy_row(label: Str, energy: WattMinutes, remark: Str = "") -> List<Text> {
  [label, watt_hours(energy), "Wh{remark}"]
}

fn peak_row(plan: Plan) -> List<Text> {
  var peak: Watts = 0
  for minute in 0..plan.mission.minutes() {
    peak = max(peak, plan.schedule.power_at(plan.mission, minute))
  }

  ["Peak power", watts(peak), "W of {watts(plan.mission.power_limit)}"]
}

fn dropped(plan: Plan) -> Text {
  if plan.dropped.is_empty() { return "None." }

  var rows: List<List<Text>> = [["Activity", "Priority", "Why"]]
  for loss in plan.dropped {
    activity = plan.mission.activities[loss.activity]
    rows.push([activity.name, "{activity.priority}", explain(plan.mission, loss.reason)])
  }

  unicode.format_table(rows, [:left, :right])
}

fn explain(mission: Mission, reason: Reason) -> Text {
  match reason {
    :battery(shortfall) => "the battery is {watt_hours(shortfall, :up)} Wh short"
    :needs(need) => "it needs {mission.activities[need].name}, which is dropped"
    :waits => "no start in its window keeps its waits"
    :blocked(refusals) => {
      var rivals = List<Text>(), causes = List<Text>()
      for refusal in refusals {
        match refusal {
          :joints_busy(rival) => rivals.push(mission.activities[rival].name)
          :motor_power => causes.push("motors would pass the power limit")
          :too_hot(zone) => causes.push("{mission.zones[zone].name} is too hot")
          :too_cold(zone) => causes.push("{mission.zones[zone].name} can't be warmed into range")
          :starves(zone) =>
            causes.push("it would leave too little power to heat {mission.zones[zone].name}")
          :heater_power => causes.push("there's too little power for all the heaters")
        }
      }

      if not rivals.is_empty() { causes.push("its joints are busy with {rivals.join(", ")}") }
      causes.join("; at other times, ")
    }
  }
}

fn clock(plan: Plan, minute: Minute) -> Text {
  "{TimeOfSol { minute: plan.mission.begins.minute + minute }}"
}

fn exact(temperature: Celsius) -> Text { temperature.text().without_trailing_zeros() }

fn watts(power: Watts) -> Text { power.text().without_trailing_zeros() }

type Tenths = Decimal(1)
type Hundredths = Decimal(2)

fn degrees(temperature: Celsius) -> Text {
  rounded = Tenths.from_decimal(temperature, :half_even) else panic("rounding can't overflow")
  rounded.text().without_trailing_zeros()
}

fn watt_hours(energy: WattMinutes, rounding: Round = :half_up) -> Text {
  rounded = Hundredths.from_ratio(energy.units, 60_000, rounding) else panic("it only shrinks")
  rounded.text()
}
