import ./samples { cold_day, elbow, following, movement, pan }
import ./schedules { Period }

// The arm is warm from minute 20 to minute 30, and the mast never is.
const heaters: List<List<Period>> = [
  [
    Period { start: 0, end: 20, setting: :warm(-40) },
    Period { start: 20, end: 30, setting: :hold(-40) },
  ],
  [],
]

// The second activity holds the only warm slot.
const schedule = Schedule { starts: [none, 20], heaters }

fn rivals(first_priority: Int, second_priority: Int) -> Mission {
  cold_day([
    movement("Reach", first_priority, [elbow], 0, 300),
    movement("Stow", second_priority, [elbow], 0, 300),
  ])
}

test "a slot that a lower-priority activity holds is found" {
  expect find_wronged(rivals(1, 2), schedule)
    == Wronged { activity: 0, remedy: Schedule { starts: [20, none], heaters } }
}

test "an activity of equal or higher priority keeps its slot" {
  expect find_wronged(rivals(2, each(1, 2)), schedule) is none
}

test "a slot that's too cold or outside the window doesn't serve" {
  dropped = each(movement("Look", 1, [pan], 0, 300), movement("Reach", 1, [elbow], 21, 300))
  mission = cold_day([dropped, movement("Stow", 2, [elbow], 0, 300)])
  expect find_wronged(mission, schedule) is none
}

test "an activity counts at the priority of a follow-up only while that runs" {
  step = movement("Step", 9, [elbow], 0, 300)
  drill = following(movement("Drill", each(1, 2), [elbow], 0, 300), 1)
  mission = cold_day([step, following(step, 0), drill, movement("Survey", 2, [elbow], 0, 300)])
  expect displaced_by(mission, [20, 30, 40, none], 3, spared: Set()) == []
  expect displaced_by(mission, [20, 30, none, none], 3, spared: Set()) == [0, 1]
}
