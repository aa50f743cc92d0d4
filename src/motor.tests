import ./swing { ticks_per_second }

test "a nudge moves the motor that far, and then it stops" {
  var motor = Motor.new(each(Drive.all), 8.0)
  distance = each(-1.0, 0.25, 1.0)
  motor.nudge(distance)
  for _ in 0..3 * ticks_per_second { motor.tick() }
  expect motor.is_idle() and motor.position == 8.0 + distance
}

test "a held key doesn't store up travel" {
  var motor = Motor.new(:trolley, 5.0)
  for _ in 0..100 { motor.nudge(1.0) }
  for _ in 0..4 * ticks_per_second { motor.tick() }
  expect motor.is_idle() and motor.position == 7.0
}

test "it keeps to its travel and its top speed, and stops once the nudges do" (
  drive: Drive,
  starts_high: Bool,
  nudges: List<(i8, u8)>,
) {
  var motor = Motor.new(drive, if starts_high { drive.high } else { drive.low })
  for (eighths, ticks) in nudges {
    motor.nudge(F64(eighths) / 8.0)
    for _ in 0..Int(ticks) {
      motor.tick()
      expect drive.low <= motor.position <= drive.high
      expect motor.speed.abs() <= drive.top_speed + 1e-9
    }
  }

  for _ in 0..3 * ticks_per_second { motor.tick() }
  expect motor.is_idle()
}
