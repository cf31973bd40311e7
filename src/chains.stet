// Chooses when linked activities start, by trying them all at once. One of them leads, and each of
// its starts stands for an arrangement of the whole group.
import parallel
import ./drafts { Draft }
import ./fits {
  Aim, Fit, SecondTry, best_of, fits_among, lone_fits, promising_starts, search, spread,
  starts_near, thriftiest_of,
}
import ./groups { Group }
import ./missions { Mission }
import ./units { Minute, WattMinutes }
import ./waits { open_starts }

// The draft with all of these added, as close to the first as they can be, whatever the battery
// holds.
pub fn place(mission: Mission, draft: Draft, members: [Int], aim: Aim) -> Draft? {
  claim if result is some(fuller) { fuller.keeps(draft) and fuller.has_all(members) }

  Attempt { mission, draft, group: try free_group(mission, draft, members) }.placed(aim)
}

// The same, but it also steers each member clear of the starts at which it couldn't be heated.
// That's much slower.
pub fn place_carefully(mission: Mission, draft: Draft, members: [Int], aim: Aim) -> Draft? {
  claim if result is some(fuller) { fuller.keeps(draft) and fuller.has_all(members) }

  Attempt { mission, draft, group: try careful_group(mission, draft, members) }.placed(aim)
}

// A need's motors may leave too little power to warm its follow-up's zones. So this samples the
// starts of a member that needs no other, and has each of the rest wait until it fits.
pub fn place_with_pauses(mission: Mission, draft: Draft, members: [Int]) -> Draft? {
  claim if result is some(fuller) { fuller.keeps(draft) and fuller.has_all(members) }

  needs_first = members.sorted_by(at => mission.activities[at].needs.size)
  attempt = Attempt { mission, draft, group: try careful_group(mission, draft, needs_first) }
  open = attempt.group.lead_starts()

  // Finding one start's pauses is slow, so it doesn't look closer. Sliding does that later.
  fits = fits_among(spread(open) + open.last_items(1), start => attempt.fit_in_turn(start))
  best = try best_of(fits, :cheapest)
  draft.adding_all(mission, needs_first, best.starts)
}

// Puts a group that was taken out of the draft `before` back into the `rest` of it, for less
// energy, by moving its first member. The others are only pushed or pulled as far as they have to
// be.
pub fn drag(mission: Mission, rest: Draft, members: [Int], before: Draft) -> Draft? {
  claim if result is some(fuller) { fuller.keeps(rest) and fuller.has_all(members) }

  (group, former) = (try free_group(mission, rest, members), before.starts_of(members))
  Attempt { mission, draft: rest, group, former, energy_to_beat: before.energy }.placed(:cheapest)
}

// This many arrangements have their cheapest heatings worked out, which is slow.
const shortlist_size = 8

// Puts such a group back near where it was, at the starts that suit the cheapest heatings.
pub fn fine_tune(mission: Mission, rest: Draft, members: [Int], before: Draft) -> Draft? {
  claim if result is some(fuller) { fuller.keeps(rest) and fuller.has_all(members) }

  (group, former) = (try free_group(mission, rest, members), before.starts_of(members))
  near = starts_near(group.lead_starts(), former[0])
  attempt = Attempt { mission, draft: rest, group, former }
  fits = fits_among(near, start => attempt.fit_at(start))

  // Placing the group has already weighed the air. This only looks for less heat, so of fits that
  // take the same energy, the earliest are listed.
  shortlist = copy fits.sorted_by(fit => fit.energy).first_items(shortlist_size)
  rest.adding_all(mission, members, thriftiest_of(mission, rest, members, former, shortlist))
}

// Each member may start wherever its joints are free, and there's power for its motors.
fn free_group(mission: Mission, draft: Draft, members: [Int]) -> Group? {
  open = parallel.map(
    members,
    at => draft.free_among(mission, at, open_starts(mission, draft.starts, at)),
  )
  Group.of(mission, members, open)
}

// Each member may start wherever it would fit by itself.
fn careful_group(mission: Mission, draft: Draft, members: [Int]) -> Group? {
  if free_group(mission, draft, members) is none { return none }
  open = members.map(at => {
    fits = lone_fits(mission, draft, at, open_starts(mission, draft.starts, at))
    fits.map(fit => Int(fit.lead_start()))
  })

  Group.of(mission, members, open)
}

// Looks for room for a group in a draft. The other members stay as near as they can to their
// `former` starts, if they had any, and otherwise to the leader.
type Attempt {
  mission: read Mission,
  draft: read Draft,
  group: Group,
  former: List<Minute>? = none,
  energy_to_beat: WattMinutes? = none,
}

fn Attempt.placed(self, aim: Aim) -> Draft? {
  claim if result is some(fuller) { fuller.keeps(@draft) and fuller.has_all(@group.members) }

  open = @group.lead_starts()
  sample = promising_starts(@mission, @draft, @group.members[0], open)

  // It would take too long to try a group at every start. One that's being moved is known to fit
  // where it was. A new one's open starts may be so scattered that the sample falls between them.
  second_try: SecondTry = if @former is some(starts) { :near(starts[0]) } else { :spread }
  best = try best_of(search(open, sample, aim, second_try, start => @fit_at(start)), aim)
  @draft.adding_all(@mission, @group.members, best.starts)
}

fn Attempt.fit_in_turn(self, lead_start: Minute) -> Fit? {
  var group = copy @group, starts: List<Minute> = [lead_start]
  for member in 1..group.members.size {
    if not group.pin(member - 1, starts[member - 1]) { return none }
    so_far = try @draft.adding_all(@mission, group.members[..member], starts)
    starts.push(try soonest_fit(@mission, so_far, group.members[member], group.starts_of(member)))
  }

  @fit_of(starts)
}

// This supposes that if some pause is long enough, so is any longer one.
fn soonest_fit(mission: Mission, draft: Draft, at: Size, open: [Int]) -> Minute? {
  free = draft.free_among(mission, at, open)
  too_soon = free.partition_point(start => draft.adding_all(mission, [at], [start]) is none)
  Minute(try free.get(too_soon))
}

// Members that move side by side may leave too little power, so they're then tried apart.
fn Attempt.fit_at(self, lead_start: Minute) -> Fit? {
  wishes = @former else @group.members.map(_ => lead_start)
  starts = try @group.arrange(@mission, lead_start, wishes, :side_by_side)
  @fit_of(starts) else {
    apart = try @group.arrange(@mission, lead_start, wishes, :one_at_a_time)
    if apart == starts { none } else { @fit_of(apart) }
  }
}

fn Attempt.fit_of(self, starts: [Minute]) -> Fit? {
  members = @group.members
  if @energy_to_beat is some(limit) and @draft.would_reach(@mission, members, starts, limit) {
    return none
  }

  Fit.of(@mission, @draft, members, starts)
}
