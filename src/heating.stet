// Plans one zone's heater quickly, for the search. Before each movement, it either lets the zone
// cool and warms it as late as its corridor allows, or keeps it heated, whichever takes less
// energy. The heating that's printed, and that the battery is judged by, comes from thrift.stet.
import ./corridors { Corridor, Course, Demand }
import ./schedules { Period }
import ./thermal { Setting, Zone }
import ./units { Minute, Temperature, WattMinutes, Watts, energy_of }

pub data Heating { periods: List<Period> = [], energy: WattMinutes = 0 }

pub fn Heating.warm_ups(self) -> Int { @periods.count(period => period.setting is :warm(_)) }

pub fn Heating.beats(self, other: Heating) -> Bool {
  (@energy, @warm_ups()) < (other.energy, other.warm_ups())
}

// `spare` is the power that's left for this heater in each minute.
pub fn plan_heating(zone: Zone, air: [Temperature], spare: [Watts], demands: [Demand]) -> Heating {
  // It only fails if no heating at all would meet the demands.
  claim every course: Course {
    if course.is_possible(zone, air, spare) and course.meets(demands) { succeeds }
  }

  corridor = Corridor.of(zone, air, spare, demands)
  heater = Heater { zone, air, spare, tops: tops_of_climbs(corridor.floors), corridor }
  var run = Run { now: zone.start_temperature }
  for demand in demands.sorted_by(demand => demand.start) {
    if run.minute < demand.start { run = heater.cross_gap(run, demand.start) }
    while run.minute < demand.end { heater.advance(edit run, heater.least_setting(run)) }
  }

  run.heating
}

// The heating so far, and the temperature that it leaves the zone at.
type Run { minute: Minute = 0, now: Temperature, heating: Heating = Heating {} }

pub fn Heating.add(edit self, zone: Zone, minute: Minute, setting: Setting) {
  if setting is :off { return }
  @energy += energy_of(zone.power(setting), 1)
  if edit @periods.last() is some(last) and last.end == minute and last.setting == setting {
    last.end += 1
  } else {
    @periods.push(Period { start: minute, end: minute + 1, setting })
  }
}

type Heater {
  zone: read Zone,
  air: [Temperature],
  spare: [Watts],
  tops: List<Temperature>,
  corridor: Corridor,
}

fn Heater.advance(self, edit run: Run, setting: Setting) {
  run.heating.add(@zone, run.minute, setting)
  run.minute += 1
  run.now = @zone.step(run.now, @air[run.minute], setting)
}

// Carries a run on to `end`, where a movement starts, in the cheaper of the two ways.
fn Heater.cross_gap(self, run: Run, end: Minute) -> Run {
  goal = @corridor.floors[end]
  var cooled = copy run, falls_short_at = run.minute
  while cooled.minute < end {
    was_warm = cooled.now >= goal
    @advance(edit cooled, @least_setting(cooled))
    if was_warm and cooled.now < goal { falls_short_at = cooled.minute - 1 }
  }

  // Holding starts when the zone last gets too cold, since the sun may do the job until then.
  var kept = copy run
  while kept.minute < end and kept.heating.energy < cooled.heating.energy {
    is_keeping = kept.minute >= falls_short_at
    @advance(
      edit kept,
      if is_keeping { @keeping_setting(kept, goal) } else { @least_setting(kept) },
    )
  }

  if kept.heating.energy < cooled.heating.energy { kept } else { cooled }
}

// The setting that keeps the warmth that the zone has, up to `goal`, wherever that's allowed.
fn Heater.keeping_setting(self, run: Run, goal: Temperature) -> Setting {
  (minute, level) = (run.minute, min(run.now, goal))
  is_useful =
    level > @zone.drift(run.now, @air[minute + 1]) and level >= @corridor.floors[minute + 1]
  is_allowed = level <= @highest_setpoint(minute) and @spare[minute] >= @zone.hold_power
  if is_useful and is_allowed { :hold(level) } else { @least_setting(run) }
}

// The setting that just keeps a zone that's inside its corridor from falling out of it.
fn Heater.least_setting(self, run: Run) -> Setting {
  (minute, now) = (run.minute, run.now)
  floor = @corridor.floors[minute + 1]
  if @zone.drift(now, @air[minute + 1]) >= floor { return :off }

  // Aiming at the top of the floor's climb makes a whole warm-up one period with one setpoint.
  top = min(@tops[minute + 1], @highest_setpoint(minute))
  if now < top and @spare[minute] >= @zone.warm_power { :warm(top) } else { :hold(floor) }
}

fn Heater.highest_setpoint(self, minute: Minute) -> Temperature {
  min(@corridor.ceilings[minute + 1], @zone.max_setpoint)
}

// For each minute, how high the floor gets before it next stops rising.
fn tops_of_climbs(floors: [Temperature]) -> List<Temperature> {
  var tops = copy floors
  for at in reverse 1..floors.size {
    if floors[at] > floors[at - 1] { tops[at - 1] = tops[at] }
  }

  tops
}
