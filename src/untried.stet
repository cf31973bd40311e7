// Why the costs to finish are exact, though heat is only tried on a few points of each front. Only
// proofs use this module.
import ./corridors { Course }
import ./costs { Costs, Job }
import ./fronts { cost_at }
import ./layers { warmer_costs_no_more }
import ./thermal { Mode, Zone }
import ./units { Minute, Temperature, coldest }

// Wherever a point isn't untried, a minute of heat that ends there saves no more than it costs.
// `air` is the forecast for the end of that minute.
pub spec fn skips_no_gain(costs: Costs, zone: Zone, air: Temperature) -> Bool {
  every goal: Temperature {
    every mode: Mode { accounts_for(costs, zone, air, goal, mode) }
  }
}

spec fn accounts_for(
  costs: Costs,
  zone: Zone,
  air: Temperature,
  goal: Temperature,
  mode: Mode,
) -> Bool {
  is_untried(costs, goal)
    or costs.front.cost_at(without_heat(zone, air, goal, mode))
      <= costs.front.cost_at(goal) + zone.power_in(mode).units
}

spec fn is_untried(costs: Costs, now: Temperature) -> Bool {
  cost_at(costs.untried, now) <= costs.front.cost_at(now)
}

// If a minute in `mode` can end at `goal`, it ends at least this warm without heat.
spec fn without_heat(zone: Zone, air: Temperature, goal: Temperature, mode: Mode) -> Temperature {
  boost = zone.lowest_drifting_to(goal, air) - zone.lowest_reaching(goal, air, mode)
  max(goal - boost, coldest)
}

// Close to the floor or to the air, a minute of heat may do more good if it comes a minute sooner.
pub spec fn is_near_edge(job: Job, minute: Minute, now: Temperature) -> Bool {
  require job.has_minute(minute)

  cooling = job.zone.cooling_rate
  now <= job.corridor.floors[minute] + job.zone.warming_rate + cooling
    or min(job.air[minute], job.zone.max_setpoint - cooling) <= now <= job.air[minute + 1] + cooling
}

// Drifting has been tried on every later point, and heat on the untried ones.
pub spec fn tries_untried(job: Job, minute: Minute, later: Costs, costs: Costs) -> Bool {
  require job.has_minute(minute)

  every now: Temperature {
    every mode: Mode {
      next = job.after(minute, now, mode)
      rest = if mode is :off { later.front.cost_at(next) } else { cost_at(later.untried, next) }
      if job.can_use(minute, now, mode) {
        costs.front.cost_at(now) <= rest + job.zone.power_in(mode).units
      }
    }
  }
}

// A point only counts as tried if it's far from the edges, and just drifts to one that has been.
pub spec fn keeps_untried(job: Job, minute: Minute, later: Costs, costs: Costs) -> Bool {
  require job.has_minute(minute)

  every now: Temperature {
    next = job.after(minute, min(now, job.corridor.ceilings[minute]), :off)
    if not is_untried(costs, now) {
      not is_near_edge(job, minute, now)
        and costs.front.cost_at(now) == later.front.cost_at(next)
        and (job.allows(minute, :warm) or not is_untried(later, next))
    }
  }
}

pub proof fn untried_are_enough(
  job: Job,
  minute: Minute,
  later: Costs,
  costs: Costs,
  course: Course,
) {
  require job.has_minute(minute), job.is_done_by(course)
  require later.undercut(job.zone, job.air, course, minute + 1)
  require tries_untried(job, minute, later, costs), keeps_untried(job, minute, later, costs)
  claim costs.undercut(job.zone, job.air, course, minute)

  (now, mode) = (course.temperatures[minute], course.settings[minute].mode())
  no_mode_costs_less(job, minute, later, costs, now, mode)
  warmer_costs_no_more(later.front, course.temperatures[minute + 1], job.after(minute, now, mode))
  prove every goal: Temperature {
    every heat: Mode { accounts_for(costs, job.zone, job.air[minute], goal, heat) }
  } by {
    stays_accounted_for(job, minute, later, costs, goal, heat)
  }
}

// The costs are as low as if each mode had been tried on every later point.
proof fn no_mode_costs_less(
  job: Job,
  minute: Minute,
  later: Costs,
  costs: Costs,
  now: Temperature,
  mode: Mode,
) {
  require job.has_minute(minute), skips_no_gain(later, job.zone, job.air[minute + 1])
  require tries_untried(job, minute, later, costs), job.can_use(minute, now, mode)
  claim costs.front.cost_at(now)
    <= later.front.cost_at(job.after(minute, now, mode)) + job.zone.power_in(mode).units

  (zone, air, goal) = (job.zone, job.air[minute + 1], job.after(minute, now, mode))
  warmer_costs_no_more(
    later.front,
    without_heat(zone, air, goal, mode),
    job.after(minute, now, :off),
  )
}

// Far from the edges, heating and then drifting ends no warmer than drifting and then heating.
proof fn stays_accounted_for(
  job: Job,
  minute: Minute,
  later: Costs,
  costs: Costs,
  goal: Temperature,
  mode: Mode,
) {
  require job.has_minute(minute), job.corridor.floors[minute] <= job.corridor.ceilings[minute]
  require skips_no_gain(later, job.zone, job.air[minute + 1])
  require tries_untried(job, minute, later, costs), keeps_untried(job, minute, later, costs)
  claim accounts_for(costs, job.zone, job.air[minute], goal, mode)

  if not is_untried(costs, goal) {
    (zone, ceiling, air) = (job.zone, job.corridor.ceilings[minute], job.air[minute + 1])
    next = job.after(minute, min(goal, ceiling), :off)
    colder = min(without_heat(zone, job.air[minute], goal, mode), ceiling)
    prove not is_near_edge(job, minute, goal)
      and costs.front.cost_at(goal) == later.front.cost_at(next)
    if job.allows(minute, mode) {
      no_mode_costs_less(job, minute, later, costs, colder, mode)
      warmer_costs_no_more(later.front, next, job.after(minute, colder, mode))
    } else {
      prove accounts_for(later, zone, air, next, mode) and not is_untried(later, next)
      no_mode_costs_less(job, minute, later, costs, colder, :off)
      warmer_costs_no_more(
        later.front,
        without_heat(zone, air, next, mode),
        job.after(minute, colder, :off),
      )
    }
  }
}
