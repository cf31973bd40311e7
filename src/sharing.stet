// Shares the power among a draft's heaters, so that together they take as little energy as can be
// found. Nothing here moves an activity.
part of drafts

// The same movements, with each zone's heating the cheapest that the other heaters leave power for.
pub fn Draft.economized(self, mission: Mission, pulses: Pulses = :any_number) -> Draft {
  claim result.starts == @starts

  var draft = copy self

  // For each zone whose heating is settled, the strongest mode that it could use in each minute.
  var settled = Map<Int, List<Mode>>()
  loop {
    // One zone's new heating may free power that another can use.
    offers = mission.zone_positions().map(zone => draft.modes_open_to(mission, zone))
    due = mission.zones_by_name().filter(zone => {
      settled.get(zone) is not some(had)
        or any minute, mode in offers[zone] { Int(mode) > Int(had[minute]) }
    })

    if due.is_empty() { return draft }
    proposals = parallel.map(due, zone => {
      draft.cheapest_for(mission, zone, draft.spare_for(mission, zone), pulses)
    })

    for index, zone in due {
      // A zone that has been settled only changes for a gain, so this ends.
      if not settled.has(zone) or proposals[index].beats(draft.heatings[zone]) {
        // If an earlier zone has just taken the power, this one is still due next time.
        if not draft.try_heating(mission, zone, proposals[index]) { continue }
      }

      settled[zone] = offers[zone]
    }
  }
}

// Whether the battery pays for this draft once it's economized.
pub fn Draft.is_affordable(self, mission: Mission) -> Bool {
  // Sharing power can only add to a zone's heat, and it's much quicker to work that out alone.
  mission.can_afford(least_plan_energy(mission, @starts))
    and mission.can_afford(@economized(mission).energy)
}

// As `economized`, but each zone is also tried with first pick of the power, and with its turn
// swapped, since it may cost less for the others to make way. That's slower, so it's only for an
// appeal or a plan to be printed.
pub fn Draft.rebalanced(self, mission: Mission) -> Draft {
  claim result.starts == @starts

  var draft = @economized(mission)
  for zone in mission.zones_by_name() {
    other = draft.with_first_pick(mission, zone) else continue
    if other.energy < draft.energy { draft = other.economized(mission) }
  }

  // A swap may suit one pair of zones and not another, so each is weighed by itself.
  swapped = (@with_turns_swapped(mission) else return draft).economized(mission)
  unswapped_energy = draft.energy
  for zone in mission.zones_by_name() {
    other = draft.with_heating_from(mission, swapped, zone)
    if other.energy < draft.energy { draft = other }
  }

  if draft.energy < unswapped_energy { draft.economized(mission) } else { draft }
}

// This draft reheated, so that the zones which had their pick of the power now make way for those
// which didn't. It's none if they all had it, or they can't make way.
fn Draft.with_turns_swapped(self, mission: Mission) -> Draft? {
  spare = spare_after_motors(mission, @starts)
  had_its_pick = mission.zone_positions().map(zone => {
    alone = @plan_zone(mission, zone, spare) catch _ { panic("it has a heating, so one is found") }
    alone == @heatings[zone]
  })

  if not had_its_pick.has(false) { return none }

  var draft = copy self
  in_turn = mission.zones_by_name().reversed().sorted_by(zone => had_its_pick[zone])
  draft.reheat(mission, in_turn) catch _ { return none }
  draft
}

// This draft with the heating that `other` has for one zone, and for each that's then in the way.
fn Draft.with_heating_from(self, mission: Mission, other: Draft, zone: Size) -> Draft {
  claim result.starts == @starts

  var draft = copy self, next = zone
  loop {
    draft.replace_heating(mission, next, other.heatings[next])
    next = mission.zones_by_name().first_where(rival => {
      draft.heatings[rival] != other.heatings[rival] and draft.heats_in_overload(rival)
    }) else return draft
  }
}

// This draft with one zone heated as if no other needed power, and the others replanned around it.
// It's none if that zone has nothing to gain, or the others can't make way.
fn Draft.with_first_pick(self, mission: Mission, zone: Size) -> Draft? {
  claim if result is some(other) { other.starts == @starts }

  spare = spare_after_motors(mission, @starts)
  is_hindered =
    spare.map(watts => mission.zones[zone].strongest_mode(watts)) != @modes_open_to(mission, zone)
  if not is_hindered or @heatings[zone].energy == 0 { return none }
  heating = @cheapest_for(mission, zone, spare, :any_number)
  if heating.energy == @heatings[zone].energy { return none }

  var draft = copy self
  draft.replace_heating(mission, zone, heating)
  shed = draft.shed_heaters(mission, keeping: zone)
  draft.heat_in_turn(mission, shed) catch _ { return none }
  for other in shed {
    cheapest = draft.cheapest_for(mission, other, draft.spare_for(mission, other), :any_number)
    draft.replace_heating(mission, other, cheapest)
  }

  draft
}

fn Draft.cheapest_for(
  self,
  mission: Mission,
  zone: Size,
  spare: [Watts],
  pulses: Pulses,
) -> Heating {
  demands = demands_on(mission, @starts, zone)
  cheapest_heating(mission.zones[zone], mission.air, spare, demands, pulses) catch _ {
    panic("it has a heating, so one is found")
  }
}

// Gives a zone this heating if there's power for it.
fn Draft.try_heating(edit self, mission: Mission, zone: Size, heating: Heating) -> Bool {
  previous = copy @heatings[zone]
  @replace_heating(mission, zone, heating)
  fits = not @is_overloaded(0, mission.minutes())
  if not fits { @replace_heating(mission, zone, previous) }
  fits
}

// The power that the motors and the other heaters leave a zone.
fn Draft.spare_for(self, mission: Mission, zone: Size) -> List<Watts> {
  var unheated = copy self
  unheated.replace_heating(mission, zone, Heating {})
  unheated.spare
}

fn Draft.modes_open_to(self, mission: Mission, zone: Size) -> List<Mode> {
  @spare_for(mission, zone).map(watts => mission.zones[zone].strongest_mode(watts))
}
