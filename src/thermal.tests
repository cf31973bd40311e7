const arm = Zone {
  name: "arm",
  start_temperature: -80,
  warming_rate: 2,
  cooling_rate: 0.5,
  warm_power: 60,
  hold_power: 10,
  max_setpoint: 50,
}

test "an unheated zone follows the air, up or down" {
  expect arm.step(-40, -80, :off) == -40.5
  expect arm.step(-79.8, -80, :off) == -80
  expect arm.step(-80, -40, :off) == -79.5
}

test "warming stops at the setpoint" {
  expect arm.step(-80, -80, :warm(-40)) == -78
  expect arm.step(-41, -80, :warm(-40)) == -40
  expect arm.step(-30, -80, :warm(-40)) == -30.5
}

test "holding stops a zone from cooling, but doesn't warm it" {
  expect arm.step(-40, -80, :hold(-40)) == -40
  expect arm.step(-50, -80, :hold(-40)) == -50
  expect arm.step(-39.8, -80, :hold(-40)) == -40
  expect arm.step(-40, -20, :hold(-40)) == -39.5
}

test "each setting draws its own power" {
  expect arm.power(:off) == 0 and arm.power(:hold(-40)) == 10 and arm.power(:warm(-40)) == 60
}
