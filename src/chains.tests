import ./missions { Activity, Joint }
import ./placing { place_all, slide, trade_groups }
import ./samples { cold_day, day_peaking_at, drafted, elbow, following, movement, pan, wrist }

const step = movement("Step", 1, [elbow], 0, 300)

test "a chain that needs no heat is placed in the warmest hours" {
  mission = day_peaking_at(0, [step, following(step, 0, min: 20, max: 20)])
  expect place(mission, Draft.empty(mission), [1, 0], :cheapest)?.starts == [180, 210]
}

test "a need goes well before its follow-up, if its zone is too hot by then" {
  frail = movement("Peek", 1, [Joint { ..pan, min: -100, max: -60 }], 0, 300)
  cold = cold_day([frail, following(movement("Late", 1, [elbow], 200, 210), 0)])
  mission = Mission { ..cold, air: day_peaking_at(0, []).air }
  expect place_all(mission, Draft.empty(mission), [1, 0], :cheapest)?.starts == [70, 200]
}

test "follow-ups take turns if there isn't power for them to move at once" {
  look = following(movement("Look", 1, [pan], 0, 300), 0)
  mission = Mission { ..day_peaking_at(0, [step, following(step, 0), look]), power_limit: 20 }
  expect place(mission, Draft.empty(mission), [0, 1, 2], :cheapest)?.starts == [185, 195, 205]
}

test "a chain with fixed waits slides as one, to share a warm-up" {
  twist = movement("Twist", 2, [wrist], 203, 213)
  chain: List<Activity> = [step, following(step, 0, min: 3, max: 3), following(step, 1, max: 0)]
  mission = cold_day(chain + [twist])
  slid = slide(mission, drafted(mission, [20, 33, 43, 203]))
  expect slid.starts == [180, 193, 203, 203]
  expect slid.energy == 20 * 60 + 33 * 10 + 4 * 10 * 20
}

test "the end of a chain slides as one, while its head stays in its window" {
  early = movement("Early", 1, [pan], 100, 110)
  mission = day_peaking_at(-35, [early, following(step, 0), following(step, 1, max: 0)])
  expect slide(mission, drafted(mission, [100, 110, 120])).starts == [100, 190, 200]
}

test "an activity that needs no heat gives up the warmest hours to a chain that does" {
  // The air is only warm enough for the chain from minute 190 to minute 210.
  drill = movement("Drill", 2, [elbow, Joint { ..wrist, min: -5 }], 0, 300)
  mission = day_peaking_at(0, [step, drill, following(drill, 1, max: 0)])
  traded = trade_groups(mission, drafted(mission, [195, 205, 215]), [2])
  expect traded.starts == [180, 190, 200] and traded.energy == 3 * 10 * 20
}
