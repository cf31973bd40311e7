import ./samples { cold_day, elbow, following, movement, pan }

const step = movement("Step", 1, [elbow], 0, 300)

// All of the mission's activities, each open at any start in its window.
fn group_of(mission: Mission) -> Group {
  open = mission.activities.map(activity => activity.starts())
  Group.of(mission, List.filled_by(open.size, at => at), open) else panic("its waits can be kept")
}

test "the others come as near to their wishes as the waits allow" {
  mission = cold_day([following(step, 1, min: 5, max: 20), step, following(step, 0)])
  group = group_of(mission)
  expect group.lead_starts() == List.filled_by(266, delay => 15 + delay)
  expect group.arrange(mission, 100, [0, 100, 100], :side_by_side) == [100, 85, 110]
  expect group.arrange(mission, 100, [0, 0, 200], :side_by_side) == [100, 70, 200]
  expect group.arrange(mission, each(14, 281), [0, 0, 0], :side_by_side) is none
}

test "a chain with fixed waits only starts where all of it is open" {
  mission = cold_day([step, following(step, 0, min: 5, max: 5)])
  expect Group.of(mission, [0, 1], [[10, 50, 90], [20, 65, 110]])?.lead_starts() == [50]
  expect Group.of(mission, [0, 1], [[10, 50, 90], [20, 66, 110]]) is none
}

test "of two follow-ups on one joint, the one with less choice goes first" {
  mission = cold_day([step, following(step, 0, max: 30), following(step, 0, max: 0)])
  expect group_of(mission).arrange(mission, 100, [0, 0, 0], :side_by_side) == [100, 120, 110]
}

test "follow-ups that share no joint may be kept apart" {
  mission = cold_day([step, following(step, 0), following(movement("Look", 1, [pan], 0, 300), 0)])
  expect group_of(mission).arrange(mission, 100, [0, 0, 0], :side_by_side) == [100, 110, 110]
  expect group_of(mission).arrange(mission, 100, [0, 0, 0], :one_at_a_time) == [100, 110, 120]
}

test "a need that has to end as its follow-up starts isn't crowded out by another need" {
  mission = cold_day([step, following(following(step, 0), 2, max: 0), step])
  expect group_of(mission).arrange(mission, 100, [100, 100, 100], :side_by_side) == [100, 120, 110]
}
