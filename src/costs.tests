import ./fronts { least_energy }
import ./units { WattMinutes }
import ./worlds { World }

test "the costs to finish are those of trying every mode at every temperature" {
  var heated = 0
  for seed in 0..3000 {
    world = World.drawn_long(u64(seed))
    job = Job.of(world.zone, world.air, world.spare, world.demands) catch _ { continue }
    var later = Map<Temperature, WattMinutes>()
    for minute, costs in reverse job.costs_to_finish() {
      front = costs.front.points()
      var plain = Map<Temperature, WattMinutes>(), now = job.corridor.floors[minute]
      while now <= job.corridor.ceilings[minute] {
        plain[now] = cheapest_from(job, minute, now, later)
        expect least_energy(front, now) == plain.get(now)
        now += 1
      }

      later = plain
    }

    if later.get(world.zone.start_temperature) != 0 { heated += 1 }
  }

  expect heated > 300
}

fn cheapest_from(
  job: Job,
  minute: Minute,
  now: Temperature,
  later: Map<Temperature, WattMinutes>,
) -> WattMinutes {
  if minute == job.corridor.last_minute() { return 0 }
  totals = Mode.all.filter(mode => job.allows(minute, mode)).filter_map(mode => {
    energy_of(job.zone.power_in(mode), 1) + try later.get(job.warmest_after(minute, now, mode))
  })

  totals.min() else panic("a corridor can be followed")
}
