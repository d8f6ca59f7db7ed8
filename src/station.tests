import ./replies { State }
import ./roster { Fault }
import ./set_points { Stage }

fn three_pumps() -> Settings {
  stages: List<Stage> = [
    Stage { start: 1000, stop: 400 },
    Stage { start: 1500, stop: 700 },
    Stage { start: 2000, stop: 1100 },
  ]
  Settings { set_points: SetPoints.new(stages, high_alarm: 2500), min_off: 1m, sensor_timeout: 30s }
}

// Handles an event after a delay, and sends the commands at once.
fn Station.after(edit self, delay: Duration, event: Event) {
  now = @now + delay
  @handle(event, now)
  for pump in 0..max_pumps { @note_stop_sent(pump, now) }

  @note_starts_tried(now)
}

// Reports a level, and returns the pumps that then run.
fn Station.see(edit self, level: Level, delay: Duration = 5s) -> List<Pump> {
  @after(delay, :report(Report { sequence: (@last_sequence else 0) + 1, level }))
  @motors.chosen
}

fn rested_station(confirm_time: Duration? = none) -> Station {
  settings = Settings { ..three_pumps(), confirm_time }
  var station = Station.new(settings, Memory {}, MonotonicTime.distant_past())
  station.after(0s, :tick)
  station.after(1m, :tick)
  station
}

test "the lead starts, then the lags, and they stop in reverse order" {
  var station = rested_station()
  running = [900, 1000, 1500, 2000, 1100, 700, 400].map(level => station.see(level))
  expect "{running}" == "[[], [0], [0, 1], [0, 1, 2], [0, 1], [0], []]"
  expect station.roster.records[..3].map(record => record.run_time) == [25s, 15s, 5s]
  expect station.roster.lead == 2
}

test "the lead passes at the end of a cycle, and not before" {
  var station = rested_station()
  expect station.see(1000) == [0]
  expect station.see(401) == [0] and station.roster.lead == 0
  expect station.see(400).is_empty() and station.roster.lead == 1
}

test "the hours stay even over many cycles" {
  var station = rested_station()
  for _ in 0..30 {
    _ = station.see(1000, 10m)
    _ = station.see(400, 20s)
  }

  expect station.roster.records[..3].all(record => record.run_time == 200s)
}

test "the high alarm doesn't cut an off-time short" {
  var station = rested_station()
  _ = station.see(1500)
  _ = station.see(400)
  expect station.see(9000, 1s) == [2] and station.is_at_high_alarm()
  for _ in 0..58 { expect station.see(9000, 1s) == [2] }

  station.after(1s, :tick)
  expect station.motors.chosen == [2, 0, 1]
}

test "the high alarm begins at its level" {
  var station = rested_station()
  for level in [2499, 2500, 2499] {
    _ = station.see(level)
    expect station.is_at_high_alarm() == (level == 2500)
  }
}

test "a repeated or late report changes nothing" {
  var station = rested_station()
  station.after(1s, :report(Report { sequence: 7, level: 1000 }))
  before = copy station
  station.handle(:report(Report { sequence: each(0, 6, 7), level: 0 }), station.now + 1s)
  expect station == before
}

test "the first report is accepted, whatever its number" {
  var station = rested_station()
  station.after(1s, :report(Report { sequence: each(0, u64.max_value()), level: 1000 }))
  expect station.motors.chosen == [0]
}

test "a lead that's taken out for service hands over at once" {
  var station = rested_station()
  _ = station.see(1000)
  station.after(1s, :set_out_for_service(0, true))
  expect station.roster.lead == 1 and station.motors.chosen == [1]
  expect station.see(2500) == [1, 2]
}

test "the lead keeps its role when a lag is taken out, or it's put back though it wasn't out" {
  var station = rested_station()
  _ = station.see(1000)
  station.after(1s, each(:set_out_for_service(2, true), :set_out_for_service(0, false)))
  expect station.roster.lead == 0 and station.motors.chosen == [0]
}

test "taking out a running pump stops no other, and the rest still stop in reverse order" {
  var station = rested_station()
  expect station.see(2000) == [0, 1, 2]
  taken: Pump = each(0, 1, 2)
  station.after(1s, :set_out_for_service(taken, true))
  others = station.motors.chosen
  expect "{others}" == ["[1, 2]", "[0, 2]", "[0, 1]"][taken]
  expect station.see(1100) == others
  expect station.see(700) == [others[0]]
}

test "pumps stop when the level is too old, and the cycle goes on when it's back" {
  var station = rested_station()
  _ = station.see(1000)
  station.after(30s, :tick)
  expect station.motors.chosen == [0]
  station.after(1us, :tick)
  expect station.motors.chosen.is_empty() and station.reading is :lost
  expect station.see(800, 5m) == [0]
}

test "after a reset, any sequence number is accepted" {
  var station = rested_station()
  station.after(1s, :report(Report { sequence: u64.max_value(), level: 0 }))
  station.after(1s, :reset_sequence)
  station.after(1s, :report(Report { sequence: 0, level: 1000 }))
  expect station.motors.chosen == [0] and station.last_sequence == 0
}

// A reply to the pump's latest command arrives after a delay.
fn Station.hear(edit self, delay: Duration, pump: Pump, state: State) {
  answers_start = @motors.chosen.has(pump)
  @after(delay, :reply(Reply { pump, state, answers_start, arrived_at: @now + delay }))
}

// All three pumps are called for and run, and pump 1 has just failed.
fn station_with_failure() -> Station {
  var station = rested_station(confirm_time: 3s)
  _ = station.see(2000)
  for pump in [1, 2] { station.hear(1s, pump, :running) }

  station.after(1s, :tick)
  expect station.roster.fault(0) == :failed and station.motors.chosen == [0, 1, 2]
  station
}

test "a pump fails a confirm time after its start or its last RUNNING, and hands over" {
  var station = rested_station(confirm_time: 3s)
  _ = station.see(1000)
  if each(false, true) { station.hear(2s, 0, :running) }
  station.hear(1s, 0, :stopped)
  station.after(2s - 1us, :tick)
  expect station.motors.chosen == [0] and station.roster.fault(0) is none
  station.after(1us, :tick)
  expect station.motors.chosen == [1] and station.roster.fault(0) == :failed
  expect station.roster.lead == 1
}

test "a RUNNING that answers no START of this run neither spares a pump nor ends its failure" {
  var station = rested_station(confirm_time: 3s)
  _ = station.see(1000)
  late = Reply { pump: 0, state: :running, answers_start: false, arrived_at: station.now + 2s }
  station.after(2s, :reply(late))
  station.after(1s, :tick)
  expect station.roster.fault(0) == :failed

  // This one waited its turn while the pump was stopped.
  station.after(1s, :reply(Reply { ..late, answers_start: true }))
  expect station.roster.fault(0) == :failed
}

test "a RUNNING ends a failure, and the pump runs on as a lag" {
  var station = station_with_failure()
  station.hear(1s, 0, :running)
  expect station.roster.fault(0) is none and station.roster.lead == 1
  expect station.motors.chosen == [0, 1, 2]
}

test "a trip replaces a failure, and only `clear` ends it" {
  var station = station_with_failure()
  station.hear(0s, 0, :tripped)
  expect station.motors.chosen == [1, 2]
  for state in State.all { station.hear(1m, 0, state) }

  for is_out in [true, false] { station.after(1s, :set_out_for_service(0, is_out)) }

  expect station.see(2500) == [1, 2] and station.roster.fault(0) == :tripped
  station.after(0s, :clear(0))
  expect station.motors.chosen == [1, 2, 0] and station.roster.fault(0) is none
}

test "`clear` restarts the confirm time of a failed pump, and of no other" {
  var station = station_with_failure()
  station.after(500ms, :clear(0))
  station.after(0s, :clear(1))
  station.after(500ms, :tick)
  expect station.roster.fault(0) is none and station.roster.fault(1) == :failed
  station.after(2500ms - 1us, :tick)
  expect station.roster.fault(0) is none
  station.after(1us, :tick)
  expect station.roster.fault(0) == :failed
}

test "a pump is still running from a confirm time after its stop, until another reply or a start" {
  var station = rested_station(confirm_time: 3s)
  _ = station.see(1000)
  _ = station.see(400)
  station.hear(3s - 1us, 0, :running)
  expect not station.is_still_running[0]
  station.hear(1us, 0, :running)
  station.after(1m, :tick)
  expect station.is_still_running[0] and station.roster.fault(0) is none

  ending = each<State?>(none, :stopped, :tripped)
  if ending is some(state) { station.hear(1s, 0, state) } else { _ = station.see(2000) }
  expect not station.is_still_running[0]
}

test "without a confirm time, replies are ignored, and a saved fault stands" {
  var before = station_with_failure()
  fault = each(Fault.all)
  if fault is :tripped { before.hear(0s, 0, :tripped) }
  var station = Station.new(three_pumps(), before.memory(), before.now)
  station.after(0s, :tick)
  expect station.see(2000, 1m).size == if fault is :tripped { 2 } else { 3 }
  station.hear(1s, 0, :running)
  station.hear(1s, 1, :tripped)
  station.after(20s, :tick)
  expect station.roster.records[..3].map(record => record.fault) == [fault, none, none]
  expect not station.is_still_running[0]
}

// Shuts the station down after a delay, and starts another an hour later. No stop has been sent.
fn Station.restart(edit self, delay: Duration, settings: Settings? = none) {
  @after(delay, :shut_down)
  self = Station.new(settings else @settings, @final_memory(@now, []), @now + 1h)
}

fn Station.rested(self) -> List<Int> { [0, 1, 2].filter(pump => @motors.is_rested(pump, @now)) }

test "a pump's rest adds up over restarts, and it starts once that makes an off-time" {
  var station = rested_station()
  _ = station.see(2000)
  _ = station.see(400)
  for _ in 0..2 {
    station.restart(20s)
    station.after(5s, :tick)
  }

  expect station.see(2000, 20s - 1us).is_empty()
  station.after(1us, :tick)
  expect station.motors.chosen == [0, 1, 2]
}

test "carried rest waits for the stop, and a rested lag then starts in place of a resting lead" {
  var station = rested_station()
  _ = station.see(1000)
  station.restart(1s)
  station.handle(:report(Report { sequence: 2, level: 1000 }), station.now + 1s)
  expect station.rested().is_empty() and station.motors.chosen.is_empty()

  station.after(0s, :tick)
  expect station.rested() == [1, 2]
  station.after(0s, :tick)
  expect station.motors.chosen == [1] and station.roster.lead == 0
}

test "a pump that has run since the restart rests for a whole off-time" {
  var station = rested_station()
  station.restart(1h)
  station.after(0s, :tick)
  expect station.see(2000).size == 3 and station.see(400).is_empty()
  station.after(1m - 1us, :tick)
  expect station.rested().is_empty()
}

test "a pump that's never sent a stop loses its rest just if its panel is unreachable" {
  unreachable = each<List<Pump>>([], [2], [0, 1, 2])
  var station = rested_station()
  station.restart(1h)
  for pump in [0, 1] { station.note_stop_sent(pump, station.now) }

  station =
    Station.new(station.settings, station.final_memory(station.now, unreachable), station.now)
  station.after(0s, :tick)
  expect "{station.rested()}" == if unreachable.is_empty() { "[0, 1, 2]" } else { "[0, 1]" }
}

test "rest beyond one off-time counts toward a longer one" {
  var station = rested_station()
  station.restart(2m, Settings { ..three_pumps(), min_off: 5m })
  station.after(0s, :tick)
  station.after(2m - 1us, :tick)
  expect station.rested().is_empty()
  station.after(1us, :tick)
  expect station.rested() == [0, 1, 2]
}

test "carried rest counts toward a pump's being still running" {
  var station = rested_station(confirm_time: 3s)
  _ = station.see(1000)
  _ = station.see(400)
  station.restart(2s)
  station.after(0s, :tick)
  station.hear(1s - 1us, 0, :running)
  expect not station.is_still_running[0]
  station.hear(1us, 0, :running)
  expect station.is_still_running[0]
}
