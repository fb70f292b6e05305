fn motor_at(celsius: Int) -> Motor {
  Motor { temperature: celsius * degree, is_overheated: celsius >= 155 }
}

test "the speed limit falls from 12 m/s at 100 degrees to 4 m/s at 140" {
  (celsius, limit) = each((30, 12), (100, 12), (120, 8), (140, 4), (200, 4))
  expect motor_at(celsius).speed_limit() == limit * meter_per_second
}

// In one time constant, 1 - 1/e of the final rise of 130 degrees is 82.
test "work heats the motor gradually, in either direction" {
  direction = each(1, -1)
  var motor = Motor()
  for _ in 0..cooling_time {
    motor.run(direction * rated_force, direction * full_speed, true)
  }

  expect motor.temperature / degree == 30 + 82
}

test "a resting motor cools, and more slowly without its fan" {
  (has_fan, celsius) = each((true, 66), (false, 111))
  var motor = motor_at(130)
  for _ in 0..cooling_time { motor.run(0, 0, has_fan) }
  expect motor.temperature / degree == celsius
}

test "the motor overheats at 155 degrees, and may restart at 130" {
  var motor = Motor()
  while not motor.is_overheated { motor.run(peak_force, 0, true) }
  expect units.celsius(motor.temperature) == 155

  while motor.is_overheated { motor.run(0, 0, true) }
  expect 130_090_000 < motor.temperature < 130_100_000
  expect units.celsius(motor.temperature) == 130
}
