// The trade-offs between two things that are both better low. A front is a list of points in which
// the levels rise and the energies fall, so that none is as good as another in both.
import ./units { Celsius, WattMinutes }

pub data Point { level: Celsius, energy: WattMinutes }

// The front of two lists whose levels never fall.
pub fn merged(ours: [Point], theirs: [Point]) -> List<Point> {
  var front = List<Point>(), our_next = 0, their_next = 0
  front.reserve(ours.size + theirs.size)
  while our_next < ours.size or their_next < theirs.size {
    is_our_turn = their_next == theirs.size
      or (our_next < ours.size and ours[our_next].level <= theirs[their_next].level)
    if is_our_turn {
      offer(edit front, ours[our_next])
      our_next += 1
    } else {
      offer(edit front, theirs[their_next])
      their_next += 1
    }
  }

  front
}

fn offer(edit front: List<Point>, point: Point) {
  if edit front.last() is some(last) {
    if last.is_as_good_as(point) { return }
    if point.is_as_good_as(last) {
      last = point
      return
    }
  }

  front.push(point)
}

fn Point.is_as_good_as(self, other: Point) -> Bool {
  @level <= other.level and @energy <= other.energy
}

// The least energy of a front's points that are at `level` or below.
pub fn least_energy(front: [Point], level: Celsius) -> WattMinutes? {
  front.get(front.partition_point(point => point.level <= level) - 1)?.energy
}

fn point(level: Celsius, energy: WattMinutes) -> Point { Point { level, energy } }

expect merged([point(1, 9), point(1, 8), point(4, 5)], [point(2, 8), point(3, 5), point(6, 0)])
  == [point(1, 8), point(3, 5), point(6, 0)]

expect least_energy([point(1, 8), point(3, 5)], each(1, 2.999)) == 8
expect least_energy([point(1, 8), point(3, 5)], 0.999) is none
