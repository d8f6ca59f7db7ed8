fn at(time: Duration) -> MonotonicTime { MonotonicTime.distant_past() + time }

// Three pumps that were stopped at time 0, and have to stay off for a minute.
fn stopped_motors() -> Motors {
  var motors = Motors.new(min_off: 1m)
  for pump in 0..3 { motors.note_stop_sent(pump, at(0s)) }

  motors
}

fn Motors.running_for(edit self, wanted: Demand, time: Duration) -> List<Pump> {
  @follow(wanted, Roster.new(3), at(time))
  @note_starts_tried(at(time))
  @chosen
}

test "a pump starts once its off-time is over, and not a moment before" {
  var motors = stopped_motors()
  expect motors.running_for(3, 1m - 1us).is_empty()
  expect motors.running_for(3, 1m) == [0, 1, 2]
}

test "the off-time begins when the stop is first sent" {
  var motors = stopped_motors()
  expect motors.running_for(3, 1m) == [0, 1, 2]
  expect motors.running_for(2, 2m) == [0, 1]
  expect motors.running_for(3, 1h) == [0, 1]

  motors.note_stop_sent(2, at(1h))
  motors.note_stop_sent(2, at(1h + 30s))
  expect motors.running_for(3, 1h + 59s) == [0, 1]
  expect motors.running_for(3, 1h + 1m) == [0, 1, 2]
}

test "a start that's called off before it's tried costs no rest" {
  var motors = stopped_motors()
  motors.follow(3, Roster.new(3), at(1m))
  expect motors.running_for(1, 1m) == [0]
  for pump in [1, 2] { motors.note_stop_sent(pump, at(1m)) }

  expect motors.running_for(0, 1m).is_empty()
  expect motors.running_for(3, 1m) == [1, 2]
}

test "a lag stands in for a resting lead, and the pumps stop in reverse order" {
  var motors = stopped_motors()
  expect motors.running_for(1, 1m) == [0]
  expect motors.running_for(0, 2m).is_empty()
  motors.note_stop_sent(0, at(2m))

  expect motors.running_for(1, 2m + 1s) == [1]
  expect motors.running_for(1, 4m) == [1]
  expect motors.running_for(3, 5m) == [1, 0, 2]
  expect motors.running_for(2, 6m) == [1, 0]
  expect motors.running_for(1, 7m) == [1]
}

test "a running pump that's taken out for service is replaced" {
  var motors = stopped_motors(), roster = Roster.new(3)
  expect motors.running_for(2, 1m) == [0, 1]
  roster.set_out_for_service(0, true)
  motors.follow(2, roster, at(2m))
  expect motors.chosen == [1, 2]
}

// Four pumps, of which `started` are running and the others have rested by the first minute.
fn motors_running(started: [Pump]) -> Motors {
  var motors = Motors.new(min_off: 1m)
  for i, pump in started {
    motors.note_stop_sent(pump, at(0s))
    motors.follow(i + 1, Roster.new(4), at(1m))
  }

  motors.note_starts_tried(at(1m))
  for pump in 0..4 { motors.note_stop_sent(pump, at(0s)) }

  motors
}

fn roster_with(failed: [Pump], tripped: [Pump] = []) -> Roster {
  var roster = Roster.new(4)
  for pump in failed { roster.set_fault(pump, :failed) }

  for pump in tripped { roster.set_fault(pump, :tripped) }

  roster
}

test "a tripped pump stops, and doesn't run even if no other can" {
  var motors = motors_running([0, 1])
  motors.follow(2, roster_with([], tripped: [0, 3]), at(1m))
  expect motors.chosen == [1, 2]
  motors.note_stop_sent(0, at(1m))
  motors.follow(4, roster_with([], tripped: [0, 3]), at(1h))
  expect motors.chosen == [1, 2]
}

test "failed pumps start last, by fewest hours and then by lowest number" {
  var motors = motors_running([]), roster = roster_with([0, 1, 2])
  roster.add_run_time([0, 3], 1h)
  motors.follow(4, roster, at(1m))
  expect motors.chosen == [3, 1, 2, 0]
}

test "a failed pump runs on until an available one has rested, and no failed one replaces it" {
  var motors = motors_running([0, 3])
  roster = roster_with([0, 1, 2])
  motors.follow(1, Roster.new(4), at(1m))
  motors.note_stop_sent(3, at(1m))
  motors.follow(1, roster, at(2m - 1us))
  expect motors.chosen == [0]
  motors.follow(1, roster, at(2m))
  expect motors.chosen == [3]
}

test "failed pumps stop before the others, and the last of them to start goes first" {
  var motors = motors_running([2, 0, 3, 1])
  for (wanted, running) in [(3, "[2, 3, 1]"), (2, "[3, 1]"), (1, "[3]")] {
    motors.follow(wanted, roster_with([0, 2]), at(1m))
    expect "{motors.chosen}" == running
  }
}

test "the last failed pump to start gives way first" {
  var motors = motors_running([2, 0, 3])
  motors.follow(3, roster_with([0, 2]), at(1m))
  expect motors.chosen == [2, 3, 1]
}
