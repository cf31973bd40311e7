import ./samples { cold_day, elbow, movement, pan }

const reach = movement("Reach", 1, [elbow], 100, 115)

// A draft in which only the second activity runs.
fn second_at_100(mission: Mission) -> Draft { Draft.empty(mission).adding(mission, 1, 100) }

test "an activity wins back a slot from one of lower priority" {
  mission = cold_day([reach, movement("Stow", 2, [elbow], 0, 300)])
  expect hear_all(mission, second_at_100(mission)) is :granted(0, fairer)
    and fairer.starts == [100, none]
}

test "an activity wins back energy from one of lower priority" {
  mission = Mission { ..cold_day([reach, movement("Look", 2, [pan], 0, 300)]), battery: 1500 }
  expect hear_all(mission, second_at_100(mission)) is :granted(0, fairer)
    and fairer.starts == [100, none]
}

test "nothing is taken from an activity of equal priority" {
  mission = Mission { ..cold_day([reach, movement("Look", 1, [pan], 0, 300)]), battery: 2000 }
  expect hear_all(mission, second_at_100(mission))
    == :refused([Dropped { activity: 0, reason: :battery(1000) }])
}

test "each thing that stands in the way is reported" {
  mission = cold_day([movement("Reach", 1, [elbow], 0, 40), movement("Stow", 1, [elbow], 0, 300)])
  draft = Draft.empty(mission).adding(mission, 1, 25)
  expect hear_all(mission, draft)
    == :refused([Dropped { activity: 0, reason: :blocked([:too_cold(0), :joints_busy(1)]) }])
}

test "of more appeals than are heard at once, the most important that can run is granted" {
  hopeless = List.filled(each(batch_size - 1, batch_size), movement("Dawn", 1, [elbow], 0, 10))
  mission = cold_day(hopeless + [movement("Stow", 2, [elbow], 0, 300), reach])
  expect hear_all(mission, Draft.empty(mission)) is :granted(at, _) and at == hopeless.size + 1
}
