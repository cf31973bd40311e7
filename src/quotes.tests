import random
import ./thrift { cheapest_heating }
import ./worlds { World }

fn quoter_of(world: World, latest_start: Minute, cap: WattMinutes) -> Quoter {
  Quoter.of(world.zone, world.air, world.spare, world.demands, latest_start, cap)
}

test "a quote is what the cheapest heating takes once the movement is added" {
  var heated = 0
  for seed in 0..22_000 {
    // Only a long world has more than one stage.
    is_long = seed >= 20_000
    var world = if is_long { World.drawn_long(u64(seed)) } else { World.drawn(u64(seed)) }
    if not is_long { world.zone.hold_power = [Watts(0), 10, 25, 59, 60][seed % 5] }
    added = world.demands.pop() else panic("a world has a demand")
    before = copy world
    quoter = quoter_of(before, added.start, cap: 1_000_000) catch _ { continue }

    demands: List<Demand> = if seed % 3 == 0 { [] } else { [added] }
    movement = Movement {
      start: added.start,
      end: added.end,
      motor_power: Power(seed % 2),
      demands,
    }

    quote = quoter.quote(world.air, movement) catch _ { none }

    for edit watts in world.spare[added.start..added.end] { watts -= movement.motor_power }
    world.demands.extend(demands)
    heating = cheapest_heating(world.zone, world.air, world.spare, world.demands) catch _ { none }
    expect quote == heating?.energy
    energy = quote else continue
    if energy > 0 { heated += 1 }

    // A cap only changes the quotes that are above it.
    for cap in [energy + 0.001, WattMinutes.units(energy.units / 2)] {
      expect quoter_of(before, added.start, cap).quote(world.air, movement) == min(energy, cap)
    }
  }

  expect heated > 2000
}

test "skipping blocks of starts never loses the first of the lowest" (seed: u64) {
  var rng = random.new(seed)
  (minutes, prices) = (1 + rng.below(30), List.filled_by(130, _ => WattMinutes(rng.below(3))))
  var starts: List<Minute> = List.filled_by(100, start => start)
  rng.shuffle(edit starts)
  starts.truncate(1 + rng.below(100))
  offer = lowest_quoted(starts, minutes, (start, end) => prices[start..end].sum())
  expect offer.start == starts.min_by(start => prices[start..start + minutes].sum())
  expect offer.energy == prices[offer.start..offer.start + minutes].sum()
}
