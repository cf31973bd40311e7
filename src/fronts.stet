// The trade-offs between two things that are both better low. A front is a list of points in which
// the levels rise and the energies fall, so that none is as good as another in both.
import ./units { Celsius, WattMinutes }

pub data Point { level: Celsius, energy: WattMinutes }

// Whether some point is as good as this level and this many milliwatt-minutes.
pub spec fn covers(points: [Point], level: Celsius, energy: Int) -> Bool {
  any point in points { point.level <= level and point.energy.units <= energy }
}

// The fewest milliwatt-minutes of the points at `level` or below. If there are none, it's as high
// as any energy can be.
pub spec fn cost_at(points: [Point], level: Celsius) -> Int {
  opaque

  claim result <= Int.max_value()
  claim every point in points { point.level > level or result <= point.energy.units }
  claim result == Int.max_value()
    or any point in points { point.level <= level and point.energy.units == result }

  last = points.last() else return Int.max_value()
  others = cost_at(points[..points.size - 1], level)
  if last.level <= level { min(last.energy.units, others) } else { others }
}

// The levels never fall.
pub spec fn is_rising(points: [Point]) -> Bool {
  every later in 0..points.size {
    every earlier in 0..later { points[earlier].level <= points[later].level }
  }
}

pub spec fn is_front(points: [Point]) -> Bool {
  is_rising(points) and every later in 0..points.size {
    every earlier in 0..later { points[earlier].energy >= points[later].energy }
  }
}

pub fn merged(ours: [Point], theirs: [Point]) -> List<Point> {
  claim if is_rising(ours) and is_rising(theirs) { is_front(result) }

  // Nothing that's worth having is lost.
  claim every level: Celsius {
    every energy: Int {
      if covers(ours, level, energy) or covers(theirs, level, energy) {
        covers(result, level, energy)
      }
    }
  }

  claim every level: Celsius {
    cost_at(result, level) == min(cost_at(ours, level), cost_at(theirs, level))
  }

  var front = List<Point>(), our_next = 0, their_next = 0
  front.reserve(ours.size + theirs.size)
  while our_next < ours.size or their_next < theirs.size {
    invariant every at in 0..our_next { covers(front, ours[at].level, ours[at].energy.units) }
    invariant every at in 0..their_next { covers(front, theirs[at].level, theirs[at].energy.units) }
    invariant every point in front { ours.has(point) or theirs.has(point) }
    invariant if is_rising(ours) and is_rising(theirs) {
      is_front(front) and every kept in front {
        (our_next == ours.size or kept.level <= ours[our_next].level)
          and (their_next == theirs.size or kept.level <= theirs[their_next].level)
      }
    }

    is_our_turn = their_next == theirs.size
      or (our_next < ours.size and ours[our_next].level <= theirs[their_next].level)
    if is_our_turn {
      offer(edit front, ours[our_next])
      our_next += 1
    } else {
      offer(edit front, theirs[their_next])
      their_next += 1
    }
  }

  front
}

// As `merged`, but much quicker if the front is long and the others are `few`.
pub fn patched(front: [Point], few: [Point]) -> List<Point> {
  proved require is_front(front) and is_rising(few)
  claim is_front(result)
  claim every level: Celsius {
    cost_at(result, level) == min(cost_at(front, level), cost_at(few, level))
  }

  var points = List<Point>(), next = 0
  points.reserve(front.size + few.size)
  for at, point in few {
    invariant every done in 0..next { covers(points, front[done].level, front[done].energy.units) }
    invariant every done in 0..at { covers(points, few[done].level, few[done].energy.units) }
    invariant every kept in points { front.has(kept) or few.has(kept) }
    invariant every kept in points {
      (next == front.size or kept.level <= front[next].level)
        and (at == few.size or kept.level <= few[at].level)
    }

    from = next
    next = skip_to(front, from, point.level)
    offer_all(edit points, front[from..next])
    offer(edit points, point)
  }

  offer_all(edit points, front[next..])
  points
}

fn offer_all(edit front: List<Point>, run: [Point]) {
  claim every point in run { covers(front, point.level, point.energy.units) }
  claim every kept in front { run.has(kept) or (old front).has(kept) }
  claim every kept in old front { front.has(kept) }
  claim if is_front(old front)
      and is_front(run)
      and every kept in old front { run.is_empty() or kept.level <= run[0].level } {
    is_front(front)
  }

  var from = 0
  while from < run.size and front.last() is some(last) and last.is_as_good_as(run[from]) {
    from += 1
  }

  front.extend(run[from..])
}

fn offer(edit front: List<Point>, point: Point) {
  claim covers(front, point.level, point.energy.units)
  claim every kept in front { kept == point or (old front).has(kept) }
  claim every level: Celsius {
    every energy: Int {
      if covers(old front, level, energy) { covers(front, level, energy) }
    }
  }

  claim if is_front(old front) and every kept in old front { kept.level <= point.level } {
    is_front(front) and every kept in front { kept.level <= point.level }
  }

  if edit front.last() is some(last) {
    if last.is_as_good_as(point) { return }
    if point.is_as_good_as(last) {
      last = point
      return
    }
  }

  front.push(point)
}

fn Point.is_as_good_as(self, other: Point) -> Bool {
  @level <= other.level and @energy <= other.energy
}

pub fn lifted(points: [Point], lift: Celsius) -> List<Point> {
  claim if is_front(points) { is_front(result) }
  claim every level: Celsius {
    every raised: Celsius {
      if raised == level + lift { cost_at(result, raised) == cost_at(points, level) }
    }
  }

  points.map(point => Point { ..point, level: point.level + lift })
}

// The points that give a front's least energy at some level from `low` to `high`.
pub fn between(front: [Point], low: Celsius, high: Celsius) -> [Point] {
  proved require is_front(front)
  claim is_front(result)
  claim every level: Celsius {
    if low <= level { cost_at(result, level) == cost_at(front, min(level, high)) }
  }

  to = front.partition_point(point => point.level <= high)
  from = max(front[..to].partition_point(point => point.level <= low) - 1, 0)
  front[from..to]
}

// A long front is searched this many points at a time. It only affects the speed.
const leap = 64

// The position of the first point from `from` on that's above `level`.
fn skip_to(front: [Point], from: Size, level: Celsius) -> Size {
  require from <= front.size
  claim from <= result <= front.size
  claim result == from or front[result - 1].level <= level
  claim result == front.size or front[result].level > level

  var next = from
  while next + leap < front.size and front[next + leap].level <= level { next += leap }
  while next < front.size and front[next].level <= level { next += 1 }
  next
}

// Those of the offers that no point of a front is as good as, once it's raised by `lift`.
pub fn gains_over(front: [Point], lift: Celsius, offers: [Point]) -> List<Point> {
  proved require is_rising(offers)
  claim is_rising(result)
  claim every point in offers { result.has(point) or is_matched(point, front, lift) }

  var gains = List<Point>(), next = 0
  for at, point in offers {
    invariant next == 0
      or (at > 0 and next <= front.size and front[next - 1].level + lift <= offers[at - 1].level)

    next = skip_to(front, next, point.level - lift)
    if next == 0 or front[next - 1].energy > point.energy { gains.push(point) }
  }

  gains
}

pub spec fn is_matched(point: Point, front: [Point], lift: Celsius) -> Bool {
  any rival in front {
    rival.level + lift <= point.level and rival.energy <= point.energy
  }
}

// The least energy of a front's points that are at `level` or below.
pub fn least_energy(front: [Point], level: Celsius) -> WattMinutes? {
  claim every point in front {
    if is_front(front) and point.level <= level { result is some(least) and least <= point.energy }
  }

  front.get(front.partition_point(point => point.level <= level) - 1)?.energy
}

fn point(level: Celsius, energy: WattMinutes) -> Point { Point { level, energy } }

expect merged([point(1, 9), point(1, 8), point(4, 5)], [point(2, 8), point(3, 5), point(6, 0)])
  == [point(1, 8), point(3, 5), point(6, 0)]

expect least_energy([point(1, 8), point(3, 5)], each(1, 2.999)) == 8
expect least_energy([point(1, 8), point(3, 5)], 0.999) is none
