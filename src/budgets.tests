import ./model { drawn_mission, least_energy }
import ./placing { place }

test "activities are never out of reach of a battery that some starts and heating would suit" {
  var possible = 0, ruled_out = 0
  for seed in 0..600 {
    drawn = drawn_mission(seed, zone_count: 1 + seed % 2)
    if drawn.activities.size < 3 { continue }
    mission = Mission { ..drawn, activities: drawn.activities[..3], power_limit: 100 }
    draft = place(mission, Draft.empty(mission), 0, :cheapest) else continue
    energies = mission.activities[1].starts().flat_map(second => {
      mission.activities[2].starts()
        .filter_map(third => least_energy(mission, [draft.starts[0], second, third]))
    })

    least = WattMinutes(energies.min() else continue)
    possible += 1
    expect not is_out_of_reach(Mission { ..mission, battery: least }, draft, [1, 2])
    if is_out_of_reach(Mission { ..mission, battery: least - 0.001 }, draft, [1, 2]) {
      ruled_out += 1
    }
  }

  expect possible > 100 and ruled_out * 3 > possible  // The bound is often exact.
}
