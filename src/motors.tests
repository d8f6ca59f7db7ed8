fn at(time: Duration) -> MonotonicTime { MonotonicTime.distant_past() + time }

// Three pumps that were stopped at time 0, and have to stay off for a minute.
fn stopped_motors() -> Motors {
  var motors = Motors.new(min_off: 1m)
  for pump in 0..3 { motors.note_stop_sent(pump, at(0s)) }

  motors
}

fn Motors.running_for(edit self, wanted: Demand, time: Duration) -> List<Pump> {
  @follow(wanted, Roster.new(3), at(time))
  @running
}

test "a pump starts once its off-time is over, and not a moment before" {
  var motors = stopped_motors()
  expect motors.running_for(3, 1m - 1us).is_empty()
  expect motors.running_for(3, 1m) == [0, 1, 2]
}

test "the off-time begins when the stop is first sent" {
  var motors = stopped_motors()
  expect motors.running_for(3, 1m) == [0, 1, 2]
  expect motors.running_for(2, 2m) == [0, 1]
  expect motors.running_for(3, 1h) == [0, 1]

  motors.note_stop_sent(2, at(1h))
  motors.note_stop_sent(2, at(1h + 30s))
  expect motors.running_for(3, 1h + 59s) == [0, 1]
  expect motors.running_for(3, 1h + 1m) == [0, 1, 2]
}

test "a lag stands in for a resting lead, and the pumps stop in reverse order" {
  var motors = stopped_motors()
  expect motors.running_for(1, 1m) == [0]
  expect motors.running_for(0, 2m).is_empty()
  motors.note_stop_sent(0, at(2m))

  expect motors.running_for(1, 2m + 1s) == [1]
  expect motors.running_for(1, 4m) == [1]
  expect motors.running_for(3, 5m) == [1, 0, 2]
  expect motors.running_for(2, 6m) == [1, 0]
  expect motors.running_for(1, 7m) == [1]
}

test "a running pump that's taken out for service is replaced" {
  var motors = stopped_motors(), roster = Roster.new(3)
  expect motors.running_for(2, 1m) == [0, 1]
  roster.set_out_for_service(0, true)
  motors.follow(2, roster, at(2m))
  expect motors.running == [1, 2]
}
