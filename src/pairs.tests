import ./samples { cold_day, drafted, elbow, following, movement, pan, wrist }

const reach = movement("Reach", 1, [elbow], 0, 150)

// The starts once the activities have been paired, from these ones.
fn paired(activities: [missions.Activity], starts: [Minute]) -> List<Minute?> {
  mission = cold_day(activities)
  share_warm_ups(mission, drafted(mission, starts)).starts
}

test "a pair starts together if its joints allow that, and otherwise runs back to back" {
  expect paired([reach, movement("Twist", 1, [wrist], 130, 300)], [20, 290]) == [130, 130]
  expect paired([reach, movement("Stow", 1, [elbow], 145, 300)], [20, 290]) == [135, 145]
  expect paired([movement("Stow", 1, [elbow], 145, 300), reach], [290, 20]) == [145, 135]
}

test "a pair comes as close as its windows and waits allow" {
  expect paired([reach, movement("Stow", 1, [elbow], 157, 300)], [20, 290]) == [140, 157]
  twist = following(movement("Twist", 1, [wrist], 130, 300), 0, min: 7)
  expect paired([reach, twist], [20, 290]) == [113, 130]
}

test "activities in different zones aren't paired" {
  expect paired([reach, movement("Look", 1, [pan], 130, 300)], [20, 290]) == [20, 290]
}

test "pairs are also found among many activities" {
  looks = List.filled(few_pairs + 1, movement("Look", 1, [pan], 50, 90))
  expect paired(looks + [reach, movement("Twist", 1, [wrist], 130, 300)], [50, 60, 70, 80, 20, 290])
    == [50, 60, 70, 80, 130, 130]
}

test "a pair's tie goes by the coldest air that either meets, and then by the earlier starts" {
  // Stow would be in warmer air just after Fixed than just before it, for the same energy.
  (fixed, stow) = (movement("Fixed", 1, [elbow], 100, 110), movement("Stow", 1, [elbow], 0, 300))
  var mission = cold_day([fixed, stow])
  for edit air in mission.air[110..=120] { air = -79 }
  expect share_warm_ups(mission, drafted(mission, [100, 290])).starts == [100, 90]
}
