// The rule that no activity is dropped in favor of a less important one, and a check of it.
import ./missions { Mission }
import ./progress { is_no_worse }
import ./safety { Replay, find_breach, is_safe, is_workable, keeps_waits }
import ./schedules { Schedule }
import ./units { Minute }

// Whether one activity counts below another. It doesn't if a follow-up that needs it is running,
// and is as important as the other. A follow-up that's dropped lends it nothing.
pub spec fn counts_below(mission: Mission, starts: [Minute?], lesser: Size, at: Size) -> Bool {
  require starts.size == mission.activities.size and lesser < starts.size and at < starts.size

  priority = mission.activities[at].priority
  mission.activities[lesser].priority > priority
    and every follower_at, follower in mission.activities {
      starts[follower_at] is none or follower.priority > priority or not follower.needs.has(lesser)
    }
}

// The activities that count below one, except for those that are `spared`.
pub fn displaced_by(mission: Mission, starts: [Minute?], at: Size, spared: Set<Int>) -> List<Int> {
  require starts.size == mission.activities.size and at < starts.size
  claim every other in 0..starts.size {
    result.has(other) == (counts_below(mission, starts, other, at) and not spared.has(other))
  }

  mission.outranked_by(at).filter(other => is_displaced(mission, starts, other, at, spared))
}

fn is_displaced(
  mission: Mission,
  starts: [Minute?],
  other: Size,
  at: Size,
  spared: Set<Int>,
) -> Bool {
  require starts.size == mission.activities.size and other < starts.size and at < starts.size
  claim result == (counts_below(mission, starts, other, at) and not spared.has(other))

  priority = mission.activities[at].priority
  if mission.activities[other].priority <= priority or spared.has(other) { return false }
  for follower_at, follower in mission.activities {
    is_remaining = starts[follower_at] is not none and follower.priority <= priority
    if is_remaining and follower.needs.has(other) { return false }
  }

  true
}

// In `after`, an activity runs, all those that count below it are gone unless they're `spared`, and
// the others have stayed where they were in `before`.
pub spec fn clears_way(
  mission: Mission,
  before: [Minute?],
  after: [Minute?],
  activity: Int,
  spared: Set<Int>,
) -> Bool {
  before.size == mission.activities.size
    and after.size == before.size
    and 0 <= activity < after.size
    and after[activity] is not none
    and every at in 0..before.size {
      if counts_below(mission, before, at, activity) and not spared.has(at) {
        after[at] is none
      } else {
        at == activity or after[at] == before[at]
      }
    }
}

// Lower priorities make way for an activity, but whatever it needs stays.
pub spec fn makes_way(
  mission: Mission,
  before: [Minute?],
  after: [Minute?],
  activity: Int,
) -> Bool {
  0 <= activity < mission.activities.size
    and clears_way(mission, before, after, activity, mission.activities[activity].needs)
}

// `other` runs an activity in place of lesser ones, with its heaters planned in any way at all, and
// keeps every rule but perhaps the battery's.
pub spec fn gives_slot(
  mission: Mission,
  starts: [Minute?],
  activity: Int,
  other: Schedule,
) -> Bool {
  is_workable(mission, other)
    and keeps_waits(mission, other)
    and makes_way(mission, starts, other.starts, activity)
}

// The schedule in which `activity` runs at `start`, and lower priorities are dropped to make way.
// The heaters stay as they are.
pub fn given_slot(mission: Mission, schedule: Schedule, activity: Size, start: Minute) -> Schedule {
  require schedule.matches(mission) and activity < mission.activities.size
  claim result.matches(mission) and result.heaters == schedule.heaters
  claim result.starts[activity] == start
  claim makes_way(mission, schedule.starts, result.starts, activity)

  needs = mission.activities[activity].needs
  var starts = List.filled_by(schedule.starts.size, at => {
    if is_displaced(mission, schedule.starts, at, activity, needs) {
      none
    } else {
      schedule.starts[at]
    }
  })

  starts[activity] = start
  Schedule { starts, heaters: schedule.heaters }
}

// No dropped activity could run safely at any start, even if all those of lower priority made way.
pub spec fn is_fair(mission: Mission, schedule: Schedule) -> Bool {
  schedule.matches(mission) and every activity in 0..mission.activities.size {
    schedule.starts[activity] is not none or every start: Minute {
      not is_safe(mission, given_slot(mission, schedule, activity, start))
    }
  }
}

// A dropped activity that could have run, and a schedule in which it does.
pub data Wronged { activity: Size, remedy: Schedule }

pub fn find_wronged(mission: Mission, schedule: Schedule) -> Wronged? {
  require schedule.matches(mission)
  claim if result is none { is_fair(mission, schedule) }

  // The remedy is safe, and runs a dropped activity at the cost only of lesser ones.
  claim if result is some(wronged) {
    is_safe(mission, wronged.remedy)
      and makes_way(mission, schedule.starts, wronged.remedy.starts, wronged.activity)
      and schedule.starts[wronged.activity] is none
  }

  for activity, start in schedule.starts {
    if start is none and find_slot(mission, schedule, activity) is some(remedy) {
      return Wronged { activity, remedy }
    }
  }

  none
}

// Returns a safe schedule that runs a dropped activity at the cost only of lower-priority ones, if
// the heaters as they're planned allow one.
fn find_slot(mission: Mission, schedule: Schedule, activity: Size) -> Schedule? {
  require schedule.matches(mission) and activity < mission.activities.size
  claim if result is some(better) {
    is_safe(mission, better) and makes_way(mission, schedule.starts, better.starts, activity)
  }

  claim if result is none {
    every start: Minute {
      not is_safe(mission, given_slot(mission, schedule, activity, start))
    }
  }

  (dropped, replay) = (mission.activities[activity], Replay.of(mission, schedule))
  for start in 0..units.minutes_per_sol + 1 {
    // These quick tests rule out most starts.
    if not dropped.earliest_start <= start <= dropped.latest_start() { continue }
    if not replay.is_in_range(dropped, start) { continue }

    better = given_slot(mission, schedule, activity, start)
    if find_breach(mission, better) is none { return better }
  }

  none
}

// Whether `after` has gained an activity that outranks all that it has lost, if it has lost any.
pub fn finds_no_worse(mission: Mission, before: [Minute?], after: [Minute?]) -> Bool {
  require before.size == mission.activities.size and after.size == before.size
  claim if result { is_no_worse(mission, before, after) }

  in_turn = mission.by_priority()
  lost = in_turn.first_where(at => before[at] is not none and after[at] is none) else return true
  gained = in_turn.first_where(at => before[at] is none and after[at] is not none) else return false
  mission.activities[gained].priority < mission.activities[lost].priority
}
