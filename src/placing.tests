import ./missions { Joint }
import ./samples { cold_day, elbow, movement }
import ./units { Temperature }

test "a slot between two movements is found, however narrow" {
  (before, after) = (movement("Before", 1, [elbow], 0, 300), movement("After", 1, [elbow], 0, 300))
  mission = cold_day([before, after, movement("Between", 2, [elbow], 95, 126)])
  draft = Draft.empty(mission).adding(mission, 0, 96).adding(mission, 1, 116)
  expect place(mission, draft, 2, each(Aim.all))?.starts == [96, 116, 106]
}

test "a slot that the sample misses is found" {
  // With no power to heat, the joint is only in range from minute 101 to minute 111.
  air: List<Temperature> = List.filled_by(301, at => if 101 <= at <= 111 { -79 } else { -80 })
  day = cold_day([movement("Reach", 1, [Joint { ..elbow, min: -79 }], 0, 300)])
  mission = Mission { ..day, air, power_limit: 20 }
  expect place(mission, Draft.empty(mission), 0, each(Aim.all))?.starts == [101]
}
