// Chooses among the heatings of a zone that all take the least energy. A route follows the warmest
// temperatures that its modes allow, and is given up once it can't finish for that energy.
import ./costs { Job }
import ./fronts { Point, least_energy }
import ./thermal { Mode }
import ./units { Minute, Temperature, WattMinutes, energy_of }

// Looking for the fewest pulses takes several times as long, so it's only for a plan to be printed.
pub type Pulses = any_number | fewest

// A mode for each minute, which together take the `least` energy.
pub fn choose_modes(
  job: Job,
  costs: [List<Point>],
  least: WattMinutes,
  pulses: Pulses,
) -> List<Mode> {
  var routes: List<List<Route>> = [[Route { now: job.zone.start_temperature, left: least }]]
  for minute in 0..job.corridor.last_minute() {
    var longer = List<Route>()
    for previous, route in routes[minute] {
      for mode in Mode.all {
        next = Route { ..route.followed_by(job, minute, mode), previous }
        can_finish = least_energy(costs[minute + 1], next.now) == next.left
        if job.allows(minute, mode) and can_finish { longer.push(next) }
      }
    }

    routes.push(match pulses {
      :any_number => copy longer[..1]
      :fewest => unbeaten(longer)
    })
  }

  var modes = List<Mode>()
  var at = routes[routes.size - 1].find_min_by(route => route.fuss) else panic("one route finishes")
  for choices in reverse routes[1..] {
    modes.push(choices[at].mode)
    at = choices[at].previous
  }

  modes.reversed()
}

// The end of a route. `previous` is the position of the one that it extends.
type Route {
  now: Temperature,
  left: WattMinutes,
  mode: Mode = :off,
  fuss: Fuss = Fuss {},
  previous: Size = 0,
}

// Less is better, and the first field matters most. `earliness` grows with how soon and how
// strongly the heater runs.
type Fuss { warm_ups: Int = 0, holds: Int = 0, earliness: Int = 0 }

Fuss is Ordered

fn Route.followed_by(self, job: Job, minute: Minute, mode: Mode) -> Route {
  Route {
    now: job.warmest_after(minute, @now, mode),
    left: @left - energy_of(job.zone.power_in(mode), 1),
    mode,
    fuss: Fuss {
      warm_ups: @fuss.warm_ups + Int(mode is :warm and @mode is not :warm),
      holds: @fuss.holds + Int(mode is :hold and @mode is not :hold),
      earliness: @fuss.earliness + Int(mode) * (job.corridor.last_minute() - minute),
    },
  }
}

// Of the routes in one mode with the same energy left, keeps each that's warmer than all of those
// with less fuss.
fn unbeaten(take routes: List<Route>) -> List<Route> {
  routes.sort_by(route => (route.left, Int(route.mode), route.fuss, -route.now))
  var kept = List<Route>()
  for route in routes {
    is_beaten = kept.last() is some(last)
      and (last.left, last.mode) == (route.left, route.mode)
      and last.now >= route.now
    if not is_beaten { kept.push(route) }
  }

  kept
}
