// Replans a draft's heaters after a change, and keeps count of the power that's left. It's quick,
// and may waste heat.
part of drafts

// Replans these zones in turn, and then any other whose heater has been left without power.
fn Draft.reheat(edit self, mission: Mission, take zones: List<Int>) fails Refusal {
  claim @starts == old @starts
  claim if fails refusal { refusal is not :joints_busy(_) }
  claim if fails refusal and refusal is not :heater_power {
    every schedule: Schedule { not serves(mission, schedule, @starts) }
  }

  for zone in zones { @replace_heating(mission, zone, Heating {}) }
  zones.append(@shed_heaters(mission))
  @heat_in_turn(mission, zones)
}

// Gives each of these unheated zones what it needs from the power that's spare. A zone that's left
// too little may push in once, and the heaters in its way are then replanned around it. Sharing
// power among zones is a packing problem, so this can miss a very tight fit.
fn Draft.heat_in_turn(edit self, mission: Mission, take unheated: List<Int>) fails Refusal {
  claim @starts == old @starts
  claim if fails refusal { refusal is not :joints_busy(_) }
  claim if fails refusal and refusal is not :heater_power {
    every schedule: Schedule { not serves(mission, schedule, @starts) }
  }

  var has_pushed_in = List.filled(mission.zones.size, false)
  while not unheated.is_empty() {
    decreases (has_pushed_in.count(has => not has), unheated.size)

    zone = unheated.remove(0)
    heating = @plan_zone(mission, zone, @spare) catch _ {
      if has_pushed_in[zone] { fail :heater_power }
      has_pushed_in[zone] = true
      @replace_heating(mission, zone, @plan_zone_alone(mission, zone))
      unheated.append(@shed_heaters(mission, keeping: zone))
      continue
    }

    @replace_heating(mission, zone, heating)
  }
}

// Plans a zone's heater as if no other needed power.
fn Draft.plan_zone_alone(self, mission: Mission, zone: Size) -> Heating fails Refusal {
  require zone < mission.zones.size
  claim every schedule: Schedule {
    if serves(mission, schedule, @starts) { succeeds }
  }

  spare = spare_after_motors(mission, @starts)
  prove every schedule: Schedule {
    if serves(mission, schedule, @starts) {
      course_of(mission, schedule, zone).is_possible(mission.zones[zone], mission.air, spare)
    }
  } by {
    motors_leave_enough(mission, schedule, zone)
  }

  @plan_zone(mission, zone, spare)
}

fn Draft.plan_zone(self, mission: Mission, zone: Size, spare: [Watts]) -> Heating fails Refusal {
  demands = demands_on(mission, @starts, zone)
  plan_heating(mission.zones[zone], mission.air, spare, demands) catch trouble {
    match trouble {
      :too_hot => fail :too_hot(zone)
      :too_cold => fail :too_cold(zone)
    }
  }
}

// Replans each heater around the others, wherever that saves energy.
fn Draft.trim(edit self, mission: Mission) {
  for zone in mission.zones_by_name() {
    previous = copy @heatings[zone]
    @replace_heating(mission, zone, Heating {})
    fresh = @plan_zone(mission, zone, @spare) catch _ { panic("it had a heating, so one is found") }
    @replace_heating(mission, zone, if fresh.energy <= previous.energy { fresh } else { previous })
  }
}

// Turns off heaters until none is on in a minute that's over the power limit, and returns their
// zones.
fn Draft.shed_heaters(edit self, mission: Mission, keeping: Size? = none) -> List<Int> {
  var shed = List<Int>()
  for zone in mission.zones_by_name() {
    if keeping != zone and @heats_in_overload(zone) {
      @replace_heating(mission, zone, Heating {})
      shed.push(zone)
    }
  }

  shed
}

fn Draft.heats_in_overload(self, zone: Size) -> Bool {
  @heatings[zone].periods.any(period => @is_overloaded(period.start, period.end))
}

fn Draft.is_overloaded(self, start: Minute, end: Minute) -> Bool {
  @spare[start..end].any(spare => spare < 0)
}

fn Draft.replace_heating(edit self, mission: Mission, zone: Size, take heating: Heating) {
  heater = mission.zones[zone]
  for period in heating.periods {
    @spend(period.start, period.end, heater.power(period.setting))
  }

  previous = replace(edit @heatings[zone], heating)
  for period in previous.periods {
    @spend(period.start, period.end, -heater.power(period.setting))
  }
}

// A negative `power` gives it back.
fn Draft.spend(edit self, start: Minute, end: Minute, power: Watts) {
  for edit spare in @spare[start..end] { spare -= power }
  @energy += units.energy_of(power, end - start)
}
