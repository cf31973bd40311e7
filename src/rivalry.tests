import ./missions { Activity, Joint }
import ./samples { arm, cold_day, elbow, mast, movement, pan }
import ./thermal { Zone }

const reach = movement("Reach", 1, [elbow], 0, 300)
const look = movement("Look", 2, [pan], 0, 300)
const day = cold_day([reach, look])

test "heaters don't compete if there's power for them all and for the motors" {
  expect not finds_rivalry(Mission { ..day, power_limit: 160 }, [100, none], 1)
  expect finds_rivalry(Mission { ..day, power_limit: 159.999 }, [100, none], 1)
  expect not finds_rivalry(Mission { ..day, power_limit: 140 }, [none, none], 1)
}

test "a zone that's never too cold for its joints is nobody's rival" {
  hardy_pan = Joint { ..pan, min: -80 }
  activities: List<Activity> = [reach, Activity { ..look, joints: [hardy_pan] }]
  hardy = Mission { ..day, joints: [elbow, hardy_pan], activities, power_limit: 60 }
  expect not finds_rivalry(hardy, [100, none], 1)

  chilled = Mission { ..hardy, zones: [arm, Zone { ..mast, start_temperature: -80.001 }] }
  expect finds_rivalry(chilled, [100, none], 1)
}

test "a margin can make a zone a rival, but not for the sake of a joint that never moves" {
  (hardy_pan, idle) = (Joint { ..pan, min: -85 }, Joint { ..pan, name: "tilt", min: -80 })
  activities: List<Activity> = [reach, Activity { ..look, joints: [hardy_pan] }]
  hardy = Mission { ..day, joints: [elbow, hardy_pan, idle], activities, power_limit: 60 }
  expect not finds_rivalry(Mission { ..hardy, margin: 5 }, [100, none], 1)
  expect finds_rivalry(Mission { ..hardy, margin: 5.001 }, [100, none], 1)
}

test "a zone that no activity uses is nobody's rival" {
  expect not finds_rivalry(Mission { ..cold_day([reach, reach]), power_limit: 60 }, [100, none], 1)
}
