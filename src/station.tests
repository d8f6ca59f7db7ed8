import ./set_points { Stage }

fn three_pumps() -> Settings {
  stages: List<Stage> = [
    Stage { start: 1000, stop: 400 },
    Stage { start: 1500, stop: 700 },
    Stage { start: 2000, stop: 1100 },
  ]
  Settings { set_points: SetPoints.new(stages, high_alarm: 2500), min_off: 1m, sensor_timeout: 30s }
}

// Handles an event after a delay, and sends the stops at once.
fn Station.after(edit self, delay: Duration, event: Event) {
  now = @now + delay
  @handle(event, now)
  for pump in 0..max_pumps { @note_stop_sent(pump, now) }
}

// Reports a level, and returns the pumps that then run.
fn Station.see(edit self, level: Level, delay: Duration = 5s) -> List<Pump> {
  @after(delay, :report(Report { sequence: (@last_sequence else 0) + 1, level }))
  @motors.running
}

fn rested_station() -> Station {
  var station = Station.new(three_pumps(), Memory {}, MonotonicTime.distant_past())
  station.after(0s, :tick)
  station.after(1m, :tick)
  station
}

test "the lead starts, then the lags, and they stop in reverse order" {
  var station = rested_station()
  running = [900, 1000, 1500, 2000, 1100, 700, 400].map(level => station.see(level))
  expect "{running}" == "[[], [0], [0, 1], [0, 1, 2], [0, 1], [0], []]"
  expect station.roster.records[..3].map(record => record.run_time) == [25s, 15s, 5s]
  expect station.roster.lead == 2
}

test "the lead passes at the end of a cycle, and not before" {
  var station = rested_station()
  expect station.see(1000) == [0]
  expect station.see(401) == [0] and station.roster.lead == 0
  expect station.see(400).is_empty() and station.roster.lead == 1
}

test "the hours stay even over many cycles" {
  var station = rested_station()
  for _ in 0..30 {
    _ = station.see(1000, 10m)
    _ = station.see(400, 20s)
  }

  expect station.roster.records[..3].all(record => record.run_time == 200s)
}

test "the high alarm doesn't cut an off-time short" {
  var station = rested_station()
  _ = station.see(1500)
  _ = station.see(400)
  expect station.see(9000, 1s) == [2] and station.is_at_high_alarm()
  for _ in 0..58 { expect station.see(9000, 1s) == [2] }

  station.after(1s, :tick)
  expect station.motors.running == [2, 0, 1]
}

test "the high alarm begins at its level" {
  var station = rested_station()
  for level in [2499, 2500, 2499] {
    _ = station.see(level)
    expect station.is_at_high_alarm() == (level == 2500)
  }
}

test "a repeated or late report changes nothing" {
  var station = rested_station()
  station.after(1s, :report(Report { sequence: 7, level: 1000 }))
  before = copy station
  station.handle(:report(Report { sequence: each(0, 6, 7), level: 0 }), station.now + 1s)
  expect station == before
}

test "the first report is accepted, whatever its number" {
  var station = rested_station()
  station.after(1s, :report(Report { sequence: each(0, u64.max_value()), level: 1000 }))
  expect station.motors.running == [0]
}

test "a lead that's taken out for service hands over at once" {
  var station = rested_station()
  _ = station.see(1000)
  station.after(1s, :set_out_for_service(0, true))
  expect station.roster.lead == 1 and station.motors.running == [1]
  expect station.see(2500) == [1, 2]
}

test "the lead keeps its role when a lag is taken out, or it's put back though it wasn't out" {
  var station = rested_station()
  _ = station.see(1000)
  station.after(1s, each(:set_out_for_service(2, true), :set_out_for_service(0, false)))
  expect station.roster.lead == 0 and station.motors.running == [0]
}

test "taking out a running pump stops no other, and the rest still stop in reverse order" {
  var station = rested_station()
  expect station.see(2000) == [0, 1, 2]
  taken: Pump = each(0, 1, 2)
  station.after(1s, :set_out_for_service(taken, true))
  others = station.motors.running
  expect "{others}" == ["[1, 2]", "[0, 2]", "[0, 1]"][taken]
  expect station.see(1100) == others
  expect station.see(700) == [others[0]]
}

test "pumps stop when the level is too old, and the cycle goes on when it's back" {
  var station = rested_station()
  _ = station.see(1000)
  station.after(30s, :tick)
  expect station.motors.running == [0]
  station.after(1us, :tick)
  expect station.motors.running.is_empty() and station.level is none
  expect station.see(800, 5m) == [0]
}

test "after a reset, any sequence number is accepted" {
  var station = rested_station()
  station.after(1s, :report(Report { sequence: u64.max_value(), level: 0 }))
  station.after(1s, :reset_sequence)
  station.after(1s, :report(Report { sequence: 0, level: 1000 }))
  expect station.motors.running == [0] and station.last_sequence == 0
}
