// Finds the heating of one zone that takes the least energy of all. That may mean warming it well
// past what a joint needs and letting it coast, once or many times.
import ./corridors { Course, Demand }
import ./costs { Job }
import ./fronts { Point }
import ./heating { Heating }
import ./routes { Pulses, choose_modes }
import ./thermal { Mode, Setting, Zone }
import ./units { Minute, Temperature, WattMinutes, Watts }

// `spare` is the power that's left for this heater in each minute.
pub fn cheapest_heating(
  zone: Zone,
  air: [Temperature],
  spare: [Watts],
  demands: [Demand],
  pulses: Pulses = :fewest,
) -> Heating {
  // No heating that meets the demands takes less energy.
  claim every course: Course {
    if course.is_possible(zone, air, spare) and course.meets(demands) {
      succeeds and result.energy.units <= course.milliwatt_minutes(zone, 0)
    }
  }

  job = Job.of(zone, air, spare, demands)
  costs = job.costs_to_finish()
  least = least_of(costs[0].front.points())
  heating = set_thermostat(job, choose_modes(job, costs, least, pulses))
  if heating.energy != least { panic("a heating costs what its modes do") }
  heating
}

// What the cheapest heating takes, without the work of choosing one.
pub fn least_heat(
  zone: Zone,
  air: [Temperature],
  spare: [Watts],
  demands: [Demand],
) -> WattMinutes {
  claim every course: Course {
    if course.is_possible(zone, air, spare) and course.meets(demands) {
      succeeds and result.units <= course.milliwatt_minutes(zone, 0)
    }
  }

  least_of(Job.of(zone, air, spare, demands).costs_to_finish()[0].front.points())
}

fn least_of(costs: [Point]) -> WattMinutes {
  costs.min_by(point => point.energy)?.energy else panic("a corridor can be followed")
}

// Gives each run of one mode a single setpoint, the lowest that will do.
fn set_thermostat(job: Job, modes: [Mode]) -> Heating {
  var needed = copy job.corridor.floors
  for minute, mode in reverse modes {
    lowest = job.zone.lowest_reaching(needed[minute + 1], job.air[minute + 1], mode)
    needed[minute] = max(needed[minute], lowest)
  }

  var heating = Heating {}, now = job.zone.start_temperature, start = 0
  for run in modes.chunks_by(mode => mode) {
    end = start + run.size
    goal = needed[start + 1..=end].max() else panic("a run has a minute")
    for minute in start..end {
      setting = setting_toward(job, minute, now, run[0], min(goal, job.zone.max_setpoint))
      heating.add(job.zone, minute, setting)
      now = job.zone.step(now, job.air[minute + 1], setting)
    }

    start = end
  }

  heating
}

fn setting_toward(
  job: Job,
  minute: Minute,
  now: Temperature,
  mode: Mode,
  goal: Temperature,
) -> Setting {
  (air, ceiling) = (job.air[minute + 1], job.corridor.ceilings[minute + 1])
  setpoint = if job.zone.step(now, air, mode.at(goal)) <= ceiling { goal } else { ceiling }

  // Where the two cost the same, a warm-up that has got to its setpoint goes on as a hold.
  has_arrived = job.zone.step(now, air, :hold(setpoint)) >= setpoint
  if mode is :warm and has_arrived { :hold(setpoint) } else { mode.at(setpoint) }
}
