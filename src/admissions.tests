import ./samples { cold_day, elbow, following, movement, pan }

const reach = movement("Reach", 1, [elbow], 0, 300)

test "a follow-up is tried with its needs in place of lesser ones, but not of what a peer needs" {
  (unstow, survey) =
    (movement("Unstow", 9, [elbow], 100, 110), movement("Survey", 2, [elbow], 100, 110))
  drill = following(movement("Drill", 1, [elbow], 0, 300), 0, max: 0)
  mission = cold_day([unstow, drill, survey])
  draft = Draft.empty(mission).adding(mission, 2, 100)
  expect first_with_needs(mission, draft, [1]) is some((1, fairer))
    and fairer.starts == [100, 110, none]

  lent = cold_day([unstow, drill, survey, following(movement("Report", 1, [pan], 0, 300), 2)])
  reporting = Draft.empty(lent).adding(lent, 2, 100).adding(lent, 3, 200)
  expect first_with_needs(lent, reporting, [1]) is none
}

test "an appeal's winner moves to make room for a follow-up that missed its turn" {
  mission = cold_day([reach, following(movement("Stow", 1, [elbow], 100, 110), 0, max: 0)])
  expect with_follow_ups(mission, Draft.empty(mission).adding(mission, 0, 200), 0).starts
    == [90, 100]
}
