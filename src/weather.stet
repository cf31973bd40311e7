// What the margin is for: a safe schedule moves no joint too cold, even if the forecast was too
// warm by that much.
import ./missions { Mission }
import ./safety { is_safe }
import ./schedules { Schedule, temperature_at }
import ./thermal { Zone }
import ./units { Minute, Temperature }

// How the day really turns out. A zone that starts at the air's temperature starts colder with it.
data Weather { air: List<Temperature>, start_temperatures: List<Temperature> }

// It's never colder than the mission says by more than the margin, and may be any amount warmer.
spec fn Weather.is_within_margin(self, mission: Mission) -> Bool {
  @air.size == mission.air.size
    and @start_temperatures.size == mission.zones.size
    and (every minute, forecast in mission.air { @air[minute] >= forecast - mission.margin })
    and every at, zone in mission.zones {
      @start_temperatures[at] >= zone.start_temperature - mission.margin
    }
}

// A zone's real temperature as a minute begins, with its heater doing just what the schedule says.
spec fn Weather.temperature(
  self,
  mission: Mission,
  schedule: Schedule,
  zone: Size,
  minute: Minute,
) -> Temperature {
  require schedule.matches(mission), @is_within_margin(mission), zone < mission.zones.size

  real = Zone { ..mission.zones[zone], start_temperature: @start_temperatures[zone] }
  temperature_at(real, @air, schedule.heaters[zone], minute)
}

// In any such weather, no joint is below its minimum from the start of a movement to its end.
pub spec fn withstands_colder_air(mission: Mission, schedule: Schedule) -> Bool {
  schedule.matches(mission) and every weather: Weather {
    if weather.is_within_margin(mission) { weather.spares_joints(mission, schedule) }
  }
}

spec fn Weather.spares_joints(self, mission: Mission, schedule: Schedule) -> Bool {
  require schedule.matches(mission), @is_within_margin(mission)

  every at, activity in mission.activities {
    schedule.starts[at] is not some(start)
      or (start + activity.minutes <= mission.minutes() and every joint in activity.joints {
        joint.zone < mission.zones.size and every minute in start..=start + activity.minutes {
          @temperature(mission, schedule, joint.zone, minute) >= joint.min
        }
      })
  }
}

pub proof fn safe_plans_withstand_colder_air(mission: Mission, schedule: Schedule) {
  require is_safe(mission, schedule)
  claim withstands_colder_air(mission, schedule)

  prove every weather: Weather {
    if weather.is_within_margin(mission) { weather.spares_joints(mission, schedule) }
  } by {
    prove every zone in 0..mission.zones.size {
      every minute in 0..mission.air.size {
        weather.chills_within_margin(mission, schedule, zone, minute)
      }
    } by {
      // A joint moves with the margin to spare, and its zone never loses more than that.
      chill_never_grows(mission, schedule, weather, zone, minute)
    }
  }
}

// The zone is no more than the margin colder than was planned.
spec fn Weather.chills_within_margin(
  self,
  mission: Mission,
  schedule: Schedule,
  zone: Size,
  minute: Minute,
) -> Bool {
  require schedule.matches(mission), @is_within_margin(mission), zone < mission.zones.size

  planned = temperature_at(mission.zones[zone], mission.air, schedule.heaters[zone], minute)
  @temperature(mission, schedule, zone, minute) >= planned - mission.margin
}

// Neither drifting, holding nor warming can widen the gap from the plan beyond the air's.
proof fn chill_never_grows(
  mission: Mission,
  schedule: Schedule,
  weather: Weather,
  zone: Size,
  minute: Minute,
) {
  require schedule.matches(mission), weather.is_within_margin(mission), zone < mission.zones.size
  decreases minute
  claim weather.chills_within_margin(mission, schedule, zone, minute)

  if minute > 0 {
    // The gap was within the margin a minute ago, and one step keeps it so.
    chill_never_grows(mission, schedule, weather, zone, minute - 1)
  }
}
