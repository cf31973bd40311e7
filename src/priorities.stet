// The rule that no activity is dropped in favor of a less important one, and a check of it.
import ./missions { Mission }
import ./safety { Replay, find_breach, is_safe, is_workable }
import ./schedules { Schedule }
import ./units { Minute }

// In `after`, an activity runs, all those of lower priority are gone, and the others have stayed
// where they were in `before`.
pub spec fn makes_way(
  mission: Mission,
  before: [Minute?],
  after: [Minute?],
  activity: Int,
) -> Bool {
  before.size == mission.activities.size
    and after.size == before.size
    and 0 <= activity < after.size
    and after[activity] is not none
    and every at, other in mission.activities {
      if other.priority > mission.activities[activity].priority {
        after[at] is none
      } else {
        at == activity or after[at] == before[at]
      }
    }
}

// `other` runs an activity in place of lesser ones, with its heaters planned in any way at all, and
// keeps every rule but perhaps the battery's.
pub spec fn gives_slot(
  mission: Mission,
  starts: [Minute?],
  activity: Int,
  other: Schedule,
) -> Bool {
  is_workable(mission, other) and makes_way(mission, starts, other.starts, activity)
}

// The schedule in which `activity` runs at `start`, and all those of lower priority are dropped to
// make way. The heaters stay as they are.
pub fn given_slot(mission: Mission, schedule: Schedule, activity: Size, start: Minute) -> Schedule {
  require schedule.matches(mission) and activity < mission.activities.size
  claim result.matches(mission) and result.heaters == schedule.heaters
  claim result.starts[activity] == start
  claim makes_way(mission, schedule.starts, result.starts, activity)

  priority = mission.activities[activity].priority
  var starts = List.filled_by(schedule.starts.size, at => {
    if mission.activities[at].priority > priority { none } else { schedule.starts[at] }
  })

  starts[activity] = start
  Schedule { starts, heaters: schedule.heaters }
}

// No dropped activity could run safely at any start, even if all those of lower priority made way.
pub spec fn is_fair(mission: Mission, schedule: Schedule) -> Bool {
  schedule.matches(mission) and every activity in 0..mission.activities.size {
    schedule.starts[activity] is not none or every start: Minute {
      not is_safe(mission, given_slot(mission, schedule, activity, start))
    }
  }
}

// A dropped activity that could have run, and a schedule in which it does.
pub data Wronged { activity: Size, remedy: Schedule }

pub fn find_wronged(mission: Mission, schedule: Schedule) -> Wronged? {
  require schedule.matches(mission)
  claim if result is none { is_fair(mission, schedule) }

  // The remedy is safe, and runs a dropped activity at the cost only of lesser ones.
  claim if result is some(wronged) {
    is_safe(mission, wronged.remedy)
      and makes_way(mission, schedule.starts, wronged.remedy.starts, wronged.activity)
      and schedule.starts[wronged.activity] is none
  }

  for activity, start in schedule.starts {
    if start is none and find_slot(mission, schedule, activity) is some(remedy) {
      return Wronged { activity, remedy }
    }
  }

  none
}

// Returns a safe schedule that runs a dropped activity at the cost only of lower-priority ones, if
// the heaters as they're planned allow one.
fn find_slot(mission: Mission, schedule: Schedule, activity: Size) -> Schedule? {
  require schedule.matches(mission) and activity < mission.activities.size
  claim if result is some(better) {
    is_safe(mission, better) and makes_way(mission, schedule.starts, better.starts, activity)
  }

  claim if result is none {
    every start: Minute {
      not is_safe(mission, given_slot(mission, schedule, activity, start))
    }
  }

  replay = Replay.of(mission, schedule)
  for start in 0..units.minutes_per_sol + 1 {
    // This quick test rules out most starts.
    if not replay.is_in_range(mission.activities[activity], start) { continue }

    better = given_slot(mission, schedule, activity, start)
    if find_breach(mission, better) is none { return better }
  }

  none
}
