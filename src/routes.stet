// Chooses among the heatings of a zone that all take the least energy. A route follows the warmest
// temperatures that its modes allow, and is given up once it can't finish for that energy.
import ./costs { Costs, Job }
import ./fronts { Point }
import ./thermal { Mode }
import ./units { Minute, Temperature, WattMinutes, energy_of }

// Looking for the fewest pulses takes several times as long, so it's only for a plan to be printed.
pub type Pulses = any_number | fewest

// A mode for each minute, which together take the `least` energy.
pub fn choose_modes(job: Job, costs: [Costs], least: WattMinutes, pulses: Pulses) -> List<Mode> {
  var routes: List<Route> = [Route { now: job.zone.start_temperature, left: least }]
  var switches: List<Switch> = [Switch { minute: 0, mode: :off, previous: 0 }]
  for minute in 0..job.corridor.last_minute() {
    routes =
      extended(routes, job, minute, within_reach(routes, job, minute, costs[minute + 1]), pulses)
    for edit route in routes {
      if route.mode == switches[route.last_switch].mode { continue }
      switches.push(Switch { minute, mode: route.mode, previous: route.last_switch })
      route.last_switch = switches.size - 1
    }
  }

  best = routes.min_by(route => route.fuss) else panic("one route finishes")
  var modes = List.filled(job.corridor.last_minute(), Mode.off), at = best.last_switch
  for minute in reverse 0..modes.size {
    if minute < switches[at].minute { at = switches[at].previous }
    modes[minute] = switches[at].mode
  }

  modes
}

// The end of a route. There can be tens of thousands in each minute, so all that's kept of their
// past is where they switched modes.
type Route {
  now: Temperature,
  left: WattMinutes,
  mode: Mode = :off,
  fuss: Fuss = Fuss {},
  last_switch: Size = 0,
}

// `previous` is the position of the switch before it on the same route.
type Switch { minute: Minute, mode: Mode, previous: Size }

// Less is better, and the first field matters most. `earliness` grows with how soon and how
// strongly the heater runs.
type Fuss { warm_ups: Int = 0, holds: Int = 0, earliness: Int = 0 }

Fuss is Ordered

fn Route.followed_by(self, job: Job, minute: Minute, mode: Mode) -> Route {
  Route {
    now: job.warmest_after(minute, @now, mode),
    left: @left - energy_of(job.zone.power_in(mode), 1),
    mode,
    fuss: Fuss {
      warm_ups: @fuss.warm_ups + Int(mode is :warm and @mode is not :warm),
      holds: @fuss.holds + Int(mode is :hold and @mode is not :hold),
      earliness: @fuss.earliness + Int(mode) * (job.corridor.last_minute() - minute),
    },
    last_switch: @last_switch,
  }
}

// The costs to finish as a minute ends, for just the temperatures that these routes can get to.
fn within_reach(routes: [Route], job: Job, minute: Minute, costs: Costs) -> List<Point> {
  var lowest = routes[0].now, highest = routes[0].now
  for route in routes {
    (lowest, highest) = (min(lowest, route.now), max(highest, route.now))
  }

  costs.front.between(
    job.warmest_after(minute, lowest, :off),
    job.warmest_after(minute, highest, :warm),
  )
}

// The routes a minute later, when the costs to finish are `costs`. They're kept in order of the
// energy that they have left.
fn extended(
  routes: [Route],
  job: Job,
  minute: Minute,
  costs: [Point],
  pulses: Pulses,
) -> List<Route> {
  groups = routes.chunks_by(route => route.left)
  var longer = List<Route>(), rivals = List<Route>()
  for mode in Mode.all {
    if not job.allows(minute, mode) { continue }

    // The points from here on are those that the group can pay for.
    var affordable = costs.size
    for group in groups {
      left = group[0].left - energy_of(job.zone.power_in(mode), 1)
      while affordable > 0 and costs[affordable - 1].energy <= left { affordable -= 1 }
      needed = costs.get(affordable)?.level else continue
      rivals.clear()
      for route in group {
        next = route.followed_by(job, minute, mode)
        if next.now >= needed { rivals.push(next) }
      }

      add_unbeaten(edit longer, edit rivals)
    }

    if pulses is :any_number and not longer.is_empty() { break }
  }

  longer.sort_by(route => route.left)
  longer
}

// Of routes in one mode with the same energy left, keeps each that's warmer than all of those with
// less fuss.
fn add_unbeaten(edit kept: List<Route>, edit rivals: [Route]) {
  rivals.sort_by(route => (route.fuss, -route.now))
  for at, route in rivals {
    if at == 0 or route.now > kept[kept.size - 1].now { kept.push(route) }
  }
}
