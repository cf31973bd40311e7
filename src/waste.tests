import ./safety { find_breach }
import ./samples { cold_day, elbow, movement, pan }
import ./schedules { Period }
import ./worlds { period }

const day = cold_day([movement("Reach", 1, [elbow], 0, 300), movement("Look", 2, [pan], 0, 300)])

// It takes 20 minutes to warm a zone, which is then held until its movement ends.
fn warm_by(minute: Minute) -> List<Period> {
  [period(minute - 20, minute, :warm(-40)), period(minute, 110, :hold(-40))]
}

fn waste(arm: [Period], mast: [Period], power_limit: Watts = 200) -> Size? {
  mission = Mission { ..day, power_limit }
  schedule = Schedule { starts: [100, 100], heaters: [arm, mast] }
  expect find_breach(mission, schedule) is none
  find_waste(mission, schedule)
}

test "one minute of needless holding is waste" {
  expect waste(warm_by(100), warm_by(100)) is none
  expect waste(warm_by(99), warm_by(100)) == 0
  expect waste(warm_by(100), warm_by(99)) == 1
}

test "warming early is only waste if the other heaters leave power to warm later" {
  expect waste(warm_by(100), warm_by(80), power_limit: 119.999) is none
  expect waste(warm_by(100), warm_by(80), power_limit: 120) == 1
}
