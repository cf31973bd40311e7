import ./missions { Joint }
import ./samples { cold_day, elbow, following, movement, wrist }

const mission = cold_day([
  movement("Reach", 1, [elbow], 20, 60),
  movement("Stow", 2, [elbow, wrist], 0, 300),
  movement("Twist", 3, [wrist], 0, 300),
])

const warm_up = Period { start: 0, end: 20, setting: :warm(-40) }
const hold = Period { start: 20, end: 70, setting: :hold(-40) }

fn breach(starts: [Minute?], arm: [Period] = [warm_up, hold], day: Mission = mission) -> Breach? {
  find_breach(day, Schedule { starts, heaters: [arm, []] })
}

test "movements may touch, and may overlap if they share no joint" {
  expect breach([20, 30, 40]) is none
  expect breach([20, none, 25]) is none
  expect breach([20, 29, none]) == :joint_clash
  expect breach([29, 20, none]) == :joint_clash
}

test "an activity stays in its window" {
  expect breach([50, none, none]) is none
  expect breach([each(19, 51), none, none]) == :window
}

test "a follow-up runs after all that it follows, with every wait inside its limits" {
  [reach, stow, twist] = mission.activities else panic("it has three")
  day = cold_day([reach, following(stow, 0, min: 5, max: 8), following(following(twist, 0), 1)])
  expect breach([20, each(35, 38), none], day: day) is none
  expect breach([20, each(34, 39), none], day: day) == :wait
  expect breach([none, 35, none], day: day) == :wait
  expect breach([20, 35, each(45, 60)], day: day) is none
  expect breach([20, each(none, 35), 25], day: day) == :wait
  expect breach([20, none, 45], day: day) == :wait
}

test "a joint is warm from the first moment of its movement to the last" {
  expect breach([none, each(20, 60), none]) is none
  expect breach([none, each(19, 61), none]) == :temperature
}

test "a joint has its margin from the first moment to the last, and exactly that is enough" {
  heating = [
    Period { start: 0, end: 22, setting: :warm(-36) },
    Period { start: 22, end: 70, setting: :hold(-36) },
  ]

  wary = Mission { ..mission, margin: 4 }
  expect breach([none, each(22, 60), none], heating, wary) is none
  expect breach([none, each(21, 61), none], heating, wary) == :temperature
  expect breach([none, 30, none], heating, Mission { ..mission, margin: 4.001 }) == :temperature
}

test "a joint can be too hot" {
  delicate = cold_day([movement("Peek", 1, [Joint { ..elbow, min: -90, max: -50 }], 0, 300)])
  sunny = Mission { ..delicate, air: List.filled(301, Temperature(0)) }
  expect breach([20], [], sunny) is none
  expect breach([20], [], Mission { ..sunny, margin: 5 }) is none
  expect breach([21], [], sunny) == :temperature

  // Its heater may not take it there either, whether that's during its movement or after it.
  expect breach([each(5, 6)], day: delicate) == :heater
}

test "heaters and motors count together against the power limit" {
  expect breach([20, none, 20], day: Mission { ..mission, power_limit: 60 }) is none
  expect breach([20, none, 20], day: Mission { ..mission, power_limit: 59.999 }) == :power
  still_warming = [Period { start: 0, end: 30, setting: :warm(-40) }]
  expect breach([20, none, 20], still_warming, Mission { ..mission, power_limit: 100 }) is none
  expect breach([20, none, 20], still_warming, Mission { ..mission, power_limit: 99 }) == :power
}

test "the battery may be emptied, but no more" {
  expect breach([20, none, none], day: Mission { ..mission, battery: 1900 }) is none
  expect breach([20, none, none], day: Mission { ..mission, battery: 1899.999 }) == :battery
}

test "a heater's periods are in order, inside the day, and not too hot" {
  expect breach([none, none, none], [warm_up, Period { ..hold, start: 19 }]) == :heater
  expect breach([none, none, none], [Period { ..hold, end: 301 }]) == :heater
  expect breach([none, none, none], [Period { ..warm_up, setting: :warm(50.001) }]) == :heater
}

test "a schedule has an entry for each activity" { expect breach([none]) == :shape }
