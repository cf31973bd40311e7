// How a heater zone warms and cools. All the joints in a zone share its temperature.
import ./units { Celsius, Power, Rate, Temperature, Watts }

pub data Zone {
  name: Text,
  start_temperature: Temperature,
  warming_rate: Rate,
  cooling_rate: Rate,
  warm_power: Power,
  hold_power: Power,
  // The lowest maximum among the zone's joints. Its heater is never set higher.
  max_setpoint: Temperature,
} where hold_power <= warm_power

// What a heater is told to do. Its thermostat stops it from passing the setpoint.
pub type Setting =
  | off
  | hold(Temperature)  // Stops the zone from cooling below the setpoint, but can't warm it.
  | warm(Temperature)  // Raises the zone toward the setpoint at its warming rate.

// A setting without its setpoint, from the weakest to the strongest.
pub type Mode = off | hold | warm

pub fn Mode.at(self, setpoint: Temperature) -> Setting {
  match self {
    :off => :off
    :hold => :hold(setpoint)
    :warm => :warm(setpoint)
  }
}

pub spec fn Setting.mode(self) -> Mode {
  match self {
    :off => :off
    :hold(_) => :hold
    :warm(_) => :warm
  }
}

// A heater that's on is charged in full for the minute, even if its thermostat cuts in.
pub fn Zone.power(self, setting: Setting) -> Power {
  claim if setting is :off { result == 0 }

  // No heat is free: slowing the cooling costs a hold at least, and any rise costs a warm-up.
  claim every now: Temperature {
    every air: Temperature {
      heated = @step(now, air, setting)
      heated == @drift(now, air) or result >= if heated > now { @warm_power } else { @hold_power }
    }
  }

  match setting {
    :off => 0
    :hold(_) => @hold_power
    :warm(_) => @warm_power
  }
}

pub fn Zone.power_in(self, mode: Mode) -> Power { @power(mode.at(@max_setpoint)) }

// The most that the heater can do on `spare` power.
pub fn Zone.strongest_mode(self, spare: Watts) -> Mode {
  if spare >= @warm_power { :warm } else if spare >= @hold_power { :hold } else { :off }
}

// The temperature after a minute without heat, where `air` is the forecast for that minute's end.
pub fn Zone.drift(self, now: Temperature, air: Temperature) -> Temperature {
  // The zone moves toward the air at its cooling rate, and stops when it gets there.
  claim min(now, air) <= result <= max(now, air)
  claim max(result - now, now - result) == min(@cooling_rate, max(air - now, now - air))

  if now > air { max(now - @cooling_rate, air) } else { min(now + @cooling_rate, air) }
}

// The temperature after a minute with the heater at `setting`.
pub fn Zone.step(self, now: Temperature, air: Temperature, setting: Setting) -> Temperature {
  // A heater never cools its zone, and never takes it past the setpoint or faster than its rate.
  claim result >= @drift(now, air)
  claim result == @drift(now, air) or match setting {
    :off => false
    :hold(setpoint) => result <= setpoint and result <= now
    :warm(setpoint) => result <= setpoint and result <= now + @warming_rate
  }

  // It does all that it can within those limits: it falls short of the setpoint only by holding the
  // zone where it was, or by warming it at the full rate.
  claim match setting {
    :off => true
    :hold(setpoint) => result >= setpoint or result >= now
    :warm(setpoint) => result >= setpoint or result >= now + @warming_rate
  }

  unheated = @drift(now, air)
  match setting {
    :off => unheated
    :hold(setpoint) => max(unheated, min(now, setpoint))
    :warm(setpoint) => max(unheated, min(now + @warming_rate, setpoint))
  }
}

// Warmth is never a handicap: under the same setting, a colder zone doesn't overtake a warmer one.
pub proof fn warmer_stays_warmer(
  zone: Zone,
  colder: Temperature,
  warmer: Temperature,
  air: Temperature,
  setting: Setting,
) {
  require colder <= warmer
  claim zone.step(colder, air, setting) <= zone.step(warmer, air, setting)
}

// The lowest temperature from which a minute without heat ends at `goal` or above.
pub fn Zone.lowest_drifting_to(self, goal: Temperature, air: Temperature) -> Celsius {
  claim every now: Temperature { (now >= result) == (@drift(now, air) >= goal) }

  if goal > air { goal + @cooling_rate } else { goal - @cooling_rate }
}

// The lowest temperature from which a minute in `mode` can end at `goal` or above.
pub fn Zone.lowest_reaching(self, goal: Temperature, air: Temperature, mode: Mode) -> Celsius {
  claim every now: Temperature {
    (now >= result) == (@step(now, air, mode.at(@max_setpoint)) >= goal)
  }

  unheated = @lowest_drifting_to(goal, air)
  if goal > @max_setpoint { return unheated }
  match mode {
    :off => unheated
    :hold => min(unheated, goal)
    :warm => min(unheated, goal - @warming_rate)
  }
}

// The highest temperature from which a minute without heat ends at `limit` or below.
pub fn Zone.highest_drifting_to(self, limit: Temperature, air: Temperature) -> Celsius {
  claim every now: Temperature { (now <= result) == (@drift(now, air) <= limit) }

  if limit >= air { limit + @cooling_rate } else { limit - @cooling_rate }
}
