// Chooses when activities start, one at a time. It leaves linked groups to chains.stet.
import ./chains
import ./drafts { Draft }
import ./fits { Aim, Fit, best_of, lone_fits, promising_starts, search }
import ./missions { Mission }
import ./pricing { thriftiest_start }
import ./waits { linked_with, open_starts }

// The draft with an activity added at the best start that's found, whatever the battery holds. It's
// only none if every start is refused, or breaks a wait with an activity that the draft has.
pub fn place(mission: Mission, draft: Draft, at: Size, aim: Aim) -> Draft? {
  claim if result is some(fuller) { fuller.keeps(draft) and fuller.starts[at] is not none }

  open = open_starts(mission, draft.starts, at)
  sample = promising_starts(mission, draft, at, open)

  // Callers rely on it to miss no slot, and one activity is quick enough to try everywhere.
  fits = search(open, sample, aim, :every_start, start => Fit.of(mission, draft, [at], [start]))
  draft.adding_tried(mission, at, (try best_of(fits, aim)).lead_start())
}

// Adds all of these activities in turn, or else none. Each brings along those that it's linked
// with.
pub fn place_all(mission: Mission, take draft: Draft, waiting: [Int], aim: Aim) -> Draft? {
  claim if result is some(fuller) { fuller.keeps(old draft) and fuller.has_all(waiting) }

  for turn, at in waiting {
    if draft.starts[at] is not none { continue }
    linked = linked_with(mission, [at], among: waiting[turn..]).keys()
    draft = try if linked.size == 1 {
      place(mission, draft, at, aim)
    } else {
      chains.place(mission, draft, linked, aim) else {
        // It would take too long to be careful with every chain of a crowded day.
        if linked.size < waiting.size { return none }
        try chains.place_carefully(mission, draft, linked, aim)
      }
    }
  }

  draft
}

// Moves one activity at a time to a cheaper start, until no such move saves energy. This is how an
// activity that was placed early comes to share a warm-up with a later one. It may take the
// activities that it's linked with along.
pub fn slide(mission: Mission, take draft: Draft) -> Draft {
  claim result.keeps(old draft)

  running = draft.running(mission)
  var turn = 0, turns_without_gain = 0
  while turns_without_gain < running.size {
    decreases (draft.energy.units - Int.min_value(), running.size - turns_without_gain)

    at = running[turn % running.size]
    if move_for_gain(mission, draft, at) is some(moved) {
      draft = moved
      turns_without_gain = 0
    }

    turn += 1
    turns_without_gain += 1
  }

  draft
}

fn move_for_gain(mission: Mission, draft: Draft, at: Size) -> Draft? {
  claim if result is some(moved) { moved.keeps(draft) and moved.energy < draft.energy }

  members = linked_with(mission, [at], among: draft.running(mission)).keys()
  rest = draft.without(mission, members)
  if adds_no_heat(mission, draft, rest, members) { return none }

  if members.size > 1 {
    dragged = try chains.drag(mission, rest, members, draft)
    return if dragged.energy < draft.energy { dragged } else { none }
  }

  if place(mission, rest, at, :cheapest) is some(moved) and moved.energy < draft.energy {
    return moved
  }

  trade_for_gain(mission, draft, rest, members)
}

// Others may be using the best hours of an activity, or of a linked group, without needing them.
// `rest` is the draft without its members.
fn trade_for_gain(mission: Mission, draft: Draft, rest: Draft, members: [Int]) -> Draft? {
  alone = try place_all(mission, Draft.empty(mission), members, :cheapest)
  if rest.energy + alone.energy >= draft.energy { return none }
  overlapping = members.flat_map(at => {
    start = alone.starts[at] else panic("it was just placed")
    rest.running_between(mission, start, start + mission.activities[at].minutes)
  })

  in_the_way = running_with(mission, rest, overlapping)
  cleared = rest.without(mission, in_the_way)
  traded = try place_all(mission, cleared, members + in_the_way, :cheapest)
  if traded.energy < draft.energy { traded } else { none }
}

// Gives each linked group that has one of the newcomers one chance to trade. It's too slow to do
// that for every group, in every round of sliding.
pub fn trade_groups(mission: Mission, take draft: Draft, newcomers: [Int]) -> Draft {
  claim result.keeps(old draft)

  for members in groups_with(mission, draft, newcomers) {
    draft = trade_for_gain(mission, draft, draft.without(mission, members), members) else continue
  }

  draft
}

// Each group of two or more linked activities in the draft that has one of these.
fn groups_with(mission: Mission, draft: Draft, these: [Int]) -> List<List<Int>> {
  var groups = List<List<Int>>()
  for at in these {
    if draft.starts[at] is none or groups.any(members => members.has(at)) { continue }
    members = linked_with(mission, [at], among: draft.running(mission)).keys()
    if members.size > 1 { groups.push(members) }
  }

  groups
}

// Those of these activities that the draft has, and all that it has which are linked with them,
// most important first. They have to be taken out together, or their waits would pin each other
// down.
pub fn running_with(mission: Mission, draft: Draft, these: [Int]) -> List<Int> {
  running = draft.running(mission)
  linked = linked_with(mission, these, among: running)
  running.filter(at => linked.has(at))
}

// Gives each of these activities one move, to the start that suits the cheapest heatings. The quick
// ones that placed it never coast, so they may favor another. Their groups get one too.
pub fn fine_tune(mission: Mission, take draft: Draft, movable: [Int]) -> Draft {
  claim result.keeps(old draft)

  for members in groups_with(mission, draft, movable) {
    rest = draft.without(mission, members)
    if adds_no_heat(mission, draft, rest, members) { continue }
    draft = chains.fine_tune(mission, rest, members, draft) else continue
  }

  for at in movable {
    if draft.starts[at] is none { continue }
    open = open_starts(mission, draft.starts, at)
    if open.size == 1 { continue }
    rest = draft.without(mission, [at])
    if adds_no_heat(mission, draft, rest, [at]) { continue }

    // One activity can be priced at every start, so it needs no shortlist. The first of the
    // thriftiest wins, and its quick heating's energy mustn't settle that tie.
    fits = lone_fits(mission, rest, at, open).sorted_by(fit => (fit.chills[0], fit.lead_start()))
    guess = best_of(fits, :cheapest)?.lead_start() else continue
    (starts, zones) = (fits.map(fit => fit.lead_start()), mission.zones_of(at))
    start = thriftiest_start(mission, rest.starts, at, starts, guess, zones).start
    if draft.starts[at] != start { draft = rest.adding_tried(mission, at, start) }
  }

  draft
}

pub fn adds_no_heat(mission: Mission, draft: Draft, rest: Draft, removed: [Int]) -> Bool {
  draft.energy == rest.energy + mission.motor_energy_of(removed)
}
