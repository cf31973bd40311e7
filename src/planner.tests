import ./missions { Activity }
import ./samples { cold_day, day_peaking_at, elbow, movement, pan, wrist }
import ./units { Minute }

fn starts(mission: Mission) -> List<Minute?> { make_plan(mission).schedule.starts }

const reach = movement("Reach", 1, [elbow], 0, 300)

test "an empty mission has an empty plan" {
  expect make_plan(cold_day([])).schedule == Schedule { starts: [], heaters: [[], []] }
}

test "an activity slides to the warmest hour, even if it needs no heat" {
  expect starts(day_peaking_at(0, [reach])) == [195]
}

test "an activity that needs heat goes where the warm-up is shortest" {
  plan = make_plan(day_peaking_at(-60, [reach]))
  expect plan.schedule.starts == [210]
  expect plan.schedule.energy(plan.mission) == 10 * 60 + 10 * (10 + 20)
}

test "an activity goes as near to the warm hours as its window allows" {
  expect starts(day_peaking_at(-20, [Activity { ..reach, latest_end: 157 }])) == [147]
}

test "an activity joins another's warm-up" {
  fixed = movement("Twist", 1, [wrist], 103, 113)
  expect starts(cold_day([fixed, reach])) == [103, 103]
}

test "the higher priority gets a contested slot, and the first in the file wins a tie" {
  first = movement("First", 2, [elbow], 100, 115)
  expect starts(cold_day([first, Activity { ..first, priority: 1 }])) == [none, 100]
  expect starts(cold_day([first, first])) == [100, none]
}

test "the battery goes to the higher priority, and what's left to whatever it can pay for" {
  activities = [movement("Look", 2, [pan], 0, 300), reach, movement("Twist", 3, [wrist], 0, 300)]
  expect starts(Mission { ..cold_day(activities), battery: 1700 }) == [none, 20, 20]
  expect starts(Mission { ..cold_day(activities), battery: 1699.999 }) == [none, 20, none]
}
