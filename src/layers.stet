// A front that's kept for every minute of a day. It may have tens of thousands of points, and from
// one minute to the one before, nearly all of them just rise by the zone's cooling rate. So many
// minutes share those in one list, and each has a short one of its own for the rest.
import ./fronts {
  Point, between, cost_at, gains_over, is_front, is_rising, lifted, merged, patched,
}
import ./thermal { Zone }
import ./units { Celsius, Temperature }

// At most a whole sol at the highest rate.
type Lift = Celsius where 0 <= it <= 1_480_000

// It has its `own` points, and those of `common[from..to]` with their levels raised by `lift`.
pub type Layers {
  own: List<Point> = [],
  common: Frozen<List<Point>>,
  from: Size = 0,
  to: Size,
  lift: Lift = 0,
} where from <= to and to <= common.size
  claim is_front(@own) and is_front(@common)

pub spec fn Layers.cost_at(self, now: Temperature) -> Int {
  opaque

  claim result <= Int.max_value()

  min(cost_at(@own, now), cost_at(@common[@from..@to], now - @lift))
}

pub proof fn warmer_costs_no_more(layers: Layers, colder: Temperature, warmer: Temperature) {
  require colder <= warmer
  claim layers.cost_at(warmer) <= layers.cost_at(colder)
}

pub fn Layers.of(take front: List<Point>) -> Layers {
  proved require is_front(front)
  claim every now: Temperature { result.cost_at(now) == cost_at(front, now) }

  Layers { to: front.size, common: Frozen.of(front) }
}

fn Layers.in_common(self) -> [Point] { @common[@from..@to] }

pub fn Layers.points(self) -> List<Point> {
  claim is_front(result)
  claim every now: Temperature { cost_at(result, now) == @cost_at(now) }

  common = lifted(@in_common(), @lift)
  if common.size > @own.size { patched(common, @own) } else { patched(@own, common) }
}

// The points that give the least energy at some level from `low` to `high`.
pub fn Layers.between(self, low: Celsius, high: Celsius) -> List<Point> {
  claim is_front(result)
  claim every now: Temperature {
    if low <= now <= high { cost_at(result, now) == @cost_at(now) }
  }

  common = between(@in_common(), low - @lift, high - @lift)
  merged(between(@own, low, high), lifted(common, @lift))
}

// Adds those of the offers that are better than what it has, and returns them.
pub fn Layers.improve(edit self, offers: [Point]) -> List<Point> {
  proved require is_rising(offers)
  claim is_rising(result)
  claim every now: Temperature {
    @cost_at(now) == min((old self).cost_at(now), cost_at(result, now))
  }

  claim every now: Temperature { @cost_at(now) <= cost_at(offers, now) }

  gains = gains_over(@in_common(), @lift, gains_over(@own, 0, offers))
  if not gains.is_empty() { @own = patched(@own, gains) }
  gains
}

// The front a minute earlier, from `floor` to `ceiling`, if the zone isn't heated in that minute.
pub fn Layers.before_drifting(
  self,
  zone: Zone,
  air: Temperature,
  floor: Temperature,
  ceiling: Temperature,
) -> Layers {
  claim every now: Temperature {
    if floor <= min(now, ceiling) {
      result.cost_at(now) == @cost_at(zone.drift(min(now, ceiling), air))
    }
  }

  claim every now: Temperature {
    if now < floor { result.cost_at(now) == Int.max_value() }
  }

  (lowest, highest) = (zone.drift(floor, air), zone.drift(ceiling, air))
  common = @in_common()
  to = common.partition_point(point => point.level <= highest - @lift)
  from = common[..to].partition_point(point => point.level <= max(air, lowest) - @lift)

  // Those that are below the air, or would fall below the floor, don't move with the rest.
  leaving = lifted(between(common[..from], lowest - @lift, highest - @lift), @lift)
  own = drifted_back(patched(between(@own, lowest, highest), leaving), zone, air, floor)
  lift = @lift + zone.cooling_rate
  earlier = Layers { own, common: @common, from: @from + from, to: @from + to, lift }
  prove every now: Temperature {
    if floor <= min(now, ceiling) {
      earlier.cost_at(now) == @cost_at(zone.drift(min(now, ceiling), air))
    }
  } by {
    next = zone.drift(min(now, ceiling), air)
    prove next == min(zone.drift(now, air), highest) and next >= lowest
    prove cost_at(leaving, zone.drift(now, air)) == cost_at(common[..from], next - @lift)
  }

  earlier
}

fn drifted_back(front: [Point], zone: Zone, air: Temperature, floor: Temperature) -> List<Point> {
  claim if is_front(front) { is_front(result) }
  claim every point in result { point.level >= floor }
  claim every now: Temperature {
    if now >= floor { cost_at(result, now) == cost_at(front, zone.drift(now, air)) }
  }

  front.map(point => Point {
    ..point,
    level: max(zone.lowest_drifting_to(point.level, air), floor),
  })
}
