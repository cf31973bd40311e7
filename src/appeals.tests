import ./samples { cold_day, elbow, following, movement, pan }

const reach = movement("Reach", 1, [elbow], 100, 115)

// A draft in which only the second activity runs.
fn second_at_100(mission: Mission) -> Draft { Draft.empty(mission).adding(mission, 1, 100) }

test "an activity wins back a slot from one of lower priority" {
  mission = cold_day([reach, movement("Stow", 2, [elbow], 0, 300)])
  expect hear_all(mission, second_at_100(mission)) is :granted(0, fairer)
    and fairer.starts == [100, none]
}

test "an activity wins back energy from one of lower priority" {
  mission = Mission { ..cold_day([reach, movement("Look", 2, [pan], 0, 300)]), battery: 1500 }
  expect hear_all(mission, second_at_100(mission)) is :granted(0, fairer)
    and fairer.starts == [100, none]
}

test "nothing is taken from an activity of equal priority" {
  mission = Mission { ..cold_day([reach, movement("Look", 1, [pan], 0, 300)]), battery: 2000 }
  expect hear_all(mission, second_at_100(mission))
    == :refused([Dropped { activity: 0, reason: :battery(1000) }])
}

test "each thing that stands in the way is reported" {
  mission = cold_day([movement("Reach", 1, [elbow], 0, 40), movement("Stow", 1, [elbow], 0, 300)])
  draft = Draft.empty(mission).adding(mission, 1, 25)
  expect hear_all(mission, draft)
    == :refused([Dropped { activity: 0, reason: :blocked([:too_cold(0), :joints_busy(1)]) }])
}

test "of more appeals than are heard at once, the most important that can run is granted" {
  hopeless = List.filled(each(batch_size - 1, batch_size), movement("Dawn", 1, [elbow], 0, 10))
  mission = cold_day(hopeless + [movement("Stow", 2, [elbow], 0, 300), reach])
  expect hear_all(mission, Draft.empty(mission)) is :granted(at, _) and at == hopeless.size + 1
}

test "what an activity needs stays when lower priorities make way for it" {
  unstow = movement("Unstow", 9, [elbow], 0, 300)
  mission = cold_day([following(reach, 2, min: 53), movement("Stow", 2, [elbow], 0, 300), unstow])
  draft = second_at_100(mission).adding(mission, 2, 40)
  expect hear_all(mission, draft) is :granted(0, fairer) and fairer.starts == [103, none, 40]
}

test "a follow-up's reason goes only by the starts that keep its waits" {
  (stow, wide) = (movement("Stow", 1, [elbow], 0, 300), movement("Reach", 1, [elbow], 0, 300))
  mission = cold_day([following(wide, 2, max: 9), stow, stow])
  expect hear_all(mission, second_at_100(mission).adding(mission, 2, 90))
    == :refused([Dropped { activity: 0, reason: :blocked([:joints_busy(1)]) }])
  expect hear_all(mission, second_at_100(mission).adding(mission, 2, 281))
    == :refused([Dropped { activity: 0, reason: :waits }])
}

test "a follow-up blames the first dropped activity in its list, unless it couldn't run anyway" {
  (dawn, stow) = (movement("Dawn", 3, [elbow], 0, 10), movement("Stow", 2, [elbow], 0, 300))
  follower = following(following(following(reach, 1), 3), 2)

  // Stow is in its way, but without `after` it wouldn't need Stow.
  mission = cold_day([follower, stow, dawn, dawn])
  expect hear_all(mission, second_at_100(mission)) is :refused([first, ..])
    and first.reason == :needs(3)

  outranked = cold_day([missions.Activity { ..follower, priority: 2 }, stow, dawn, dawn])
  expect hear_all(outranked, second_at_100(outranked)) is :refused([first, ..])
    and first.reason == :blocked([:joints_busy(1)])
}
