// Finds starts for several linked activities at once, that keep the waits between them. It knows
// nothing of heat, so each arrangement still has to be tried in a draft.
import parallel
import ./missions { Mission }
import ./units { Minute, minutes_per_sol }

// Its members are positions in the mission, and the first leads. Each other list goes by member.
pub type Group {
  pub readonly members: List<Int>,
  // The starts that each could have by itself, in order.
  open: List<List<Int>>,
  gaps: List<Gap>,
  spans: List<Span>,
}

// How long after one member another may start.
type Gap { earlier: Size, later: Size, least: Int, most: Int }

// A member's first and last open starts that the others haven't ruled out.
type Span { first: Int, last: Int }

fn Span.width(self) -> Int { @last - @first }

// It's none if no choice among the `open` starts keeps all the waits.
pub fn Group.of(mission: Mission, members: [Int], take open: List<List<Int>>) -> Group? {
  require open.size == members.size

  var group = Group { members, open, gaps: gaps_among(mission, members), spans: [] }
  var spans = List<Span>()
  for member in 0..members.size { spans.push(try group.span_of(member, 0, minutes_per_sol)) }
  group.spans = try group.tightened(spans)
  group
}

// Each is listed going down its chain and again going back up, so that `tightened` takes few
// rounds.
fn gaps_among(mission: Mission, members: [Int]) -> List<Gap> {
  var gaps = List<Gap>()
  for later, at in members {
    for link in mission.activities[at].after {
      earlier = members.find(link.activity) else continue
      minutes = mission.activities[link.activity].minutes
      (least, most) = (minutes + link.min_wait, minutes + (link.max_wait else minutes_per_sol))
      gaps.push(Gap { earlier, later, least, most })
    }
  }

  gaps.sort_by(gap => mission.activities[members[gap.later]].needs.size)
  gaps + gaps.reversed()
}

// The leader's open starts that leave each of the others one, in order.
pub fn Group.lead_starts(self) -> List<Int> {
  parallel.filter(@open[0], start => @pinned(@spans, 0, start) is not none)
}

// A member's open starts that the others haven't yet ruled out, in order.
pub fn Group.starts_of(self, member: Size) -> List<Int> {
  @open[member].filter(start => @spans[member].first <= start <= @spans[member].last)
}

// Fixes a member's start, unless that would leave another with none.
pub fn Group.pin(edit self, member: Size, start: Int) -> Bool {
  @spans = @pinned(@spans, member, start) else return false
  true
}

// Whether members that share no joint may move at the same time.
pub type Pace = side_by_side | one_at_a_time

// How many orders of the members `arrange` tries. It only trades time for misses.
const max_orders = 3

// A start for each member, with the leader at `lead_start` and the others as near to their `wishes`
// as they can be. Those with the least choice go first, but one that's left with none goes first
// next time. That can miss an arrangement where several members follow the same activity, or are
// followed by it.
pub fn Group.arrange(
  self,
  mission: Mission,
  lead_start: Int,
  wishes: [Minute],
  pace: Pace,
) -> List<Minute>? {
  spans = try @pinned(@spans, 0, lead_start)
  var urgency = List.filled(@members.size, 0)
  for attempt in 1..=max_orders {
    return @arranged_by(mission, copy spans, wishes, pace, urgency) catch crowded_out {
      urgency[crowded_out.member] = attempt
      continue
    }
  }

  none
}

type CrowdedOut { member: Size }

fn Group.arranged_by(
  self,
  mission: Mission,
  take spans: List<Span>,
  wishes: [Minute],
  pace: Pace,
  urgency: [Int],
) -> List<Minute> {
  var placed: List<Int> = [0], waiting = List.filled_by(@members.size - 1, index => index + 1)
  while waiting.find_min_by(member => (-urgency[member], spans[member].width())) is some(next) {
    member = waiting.remove(next)
    spans = @pinned_near(mission, spans, placed, member, wishes[member], pace)
      else fail CrowdedOut { member }
    placed.push(member)
  }

  spans.map(span => Minute(span.first))
}

// Pins a member at the start nearest to `wish` that's clear of those already `placed`.
fn Group.pinned_near(
  self,
  mission: Mission,
  spans: [Span],
  placed: [Int],
  member: Size,
  wish: Int,
  pace: Pace,
) -> List<Span>? {
  (activity, span) = (mission.activities[@members[member]], spans[member])
  nearest = wish.clamp(span.first, span.last)
  for distance in 0..=span.width() {
    for start in [nearest - distance, nearest + distance] {
      if not span.first <= start <= span.last { continue }
      clashes = placed.any(done => {
        (other, other_start) = (mission.activities[@members[done]], spans[done].first)
        start - other.minutes < other_start < start + activity.minutes
          and (pace is :one_at_a_time or other.shares_joint(activity))
      })

      if not clashes and @pinned(spans, member, start) is some(tighter) { return tighter }
    }
  }

  none
}

fn Group.pinned(self, spans: [Span], member: Size, start: Int) -> List<Span>? {
  span = try @span_of(member, max(start, spans[member].first), min(start, spans[member].last))
  var pinned = copy spans
  pinned[member] = span
  @tightened(pinned)
}

// Narrows the spans until their firsts keep every wait, and so do their lasts.
fn Group.tightened(self, take spans: List<Span>) -> List<Span>? {
  loop {
    before = copy spans
    for gap in @gaps {
      earlier = spans[gap.earlier]
      (from, to) = (earlier.first + gap.least, earlier.last + gap.most)
      later = try @narrowed(gap.later, spans[gap.later], from, to)
      spans[gap.later] = later
      spans[gap.earlier] =
        try @narrowed(gap.earlier, earlier, later.first - gap.most, later.last - gap.least)
    }

    if spans == before { return spans }
  }
}

fn Group.narrowed(self, member: Size, span: Span, from: Int, to: Int) -> Span? {
  if from <= span.first and span.last <= to { return span }
  @span_of(member, max(from, span.first), min(to, span.last))
}

// A member's first and last open starts between two minutes.
fn Group.span_of(self, member: Size, from: Int, to: Int) -> Span? {
  open = @open[member]
  (low, high) =
    (open.partition_point(start => start < from), open.partition_point(start => start <= to))
  if low < high { Span { first: open[low], last: open[high - 1] } } else { none }
}
