import ./samples { cold_day, elbow, movement }

const mission =
  cold_day([movement("Reach", 1, [elbow], 0, 300), movement("Stow", 2, [elbow], 0, 300)])

const schedule = Schedule {
  starts: [30, none],
  heaters: [
    [
      Period { start: 10, end: 30, setting: :warm(-40) },
      Period { start: 30, end: 40, setting: :hold(-40) },
    ],
    [],
  ],
}

test "a zone is warmed, held and left to cool" {
  arm = schedule.temperatures(mission, 0)
  expect [arm[10], arm[11], arm[30], arm[40], arm[41], arm[80]] == [-80, -78, -40, -40, -41, -80]
  expect schedule.temperatures(mission, 1).all(mast => mast == -80)
}

test "heaters and motors draw power from their first minute until just before their end" {
  expect [9, 10, 29, 30, 39, 40].map(minute => schedule.power_at(mission, minute))
    == [0, 60, 60, 30, 30, 0]
  expect schedule.energy(mission) == 20 * 60 + 10 * (10 + 20)
}
