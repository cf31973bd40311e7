// Chooses when activities start.
import ./drafts { Draft }
import ./missions { Activity, Mission }
import ./units { Celsius, Minute, WattMinutes }

// The draft with an activity added at the start that costs least, whatever the battery holds.
pub fn cheapest(mission: Mission, draft: Draft, at: Size) -> Draft? {
  activity = mission.activities[at]
  var best: Placement? = none
  for start in activity.earliest_start..=activity.latest_start() {
    added = draft.adding(mission, at, start) catch _ { continue }
    placement = Placement { start, air: coldest_air(mission, activity, start), draft: added }
    if best is not some(rival) or placement.cost() < rival.cost() { best = placement }
  }

  best?.draft
}

type Placement { start: Minute, air: Celsius, draft: Draft }

// Between starts that use the same energy, the warmer one leaves more room for a wrong forecast.
fn Placement.cost(self) -> (WattMinutes, Celsius, Int) { (@draft.energy, -@air, @start) }

fn coldest_air(mission: Mission, activity: Activity, start: Minute) -> Celsius {
  mission.air[start..=start + activity.minutes].min() else panic("a movement has a start")
}
