// How a run ends in good order: its last stops, its log and what it saves, however that's timed.
import unix
import server/scenarios {
  becomes_true, checkpoint, close, consistently, set_disk_fault, udp_listen_at, wait, write_bytes,
}
import ./helpers/fake_network { BreakableUdp, FakeNetwork, Lookup, Network }
import ./helpers/fake_panels { FakePanels, Site, trip_late, was_told_to_start }
import ./helpers/site {
  Options, RunList, Runs, ask, confirming, controller, launch, logged, operator, report, restart,
  send_report, shows, shut_down, states, try_to_start, with_rested_pumps, with_saved_rest,
}

with scenarios,
  Runs = RunList {},
  Site = FakePanels { do_reply: true },
  Network = FakeNetwork {},
  Udp = BreakableUdp {}

test "a shutdown stops the pumps, and doesn't wait for an idle operator" {
  site.run(() => {
    wait(12s)
    report(1, 1500)
    expect shows("pump 2 lag running")
    shut_down(limit: 999ms)
    expect Site.running().is_empty()
  })
}

test "a half-sent console line holds up a shutdown for about four seconds, as pumping goes on" {
  with_rested_pumps(confirming, () => {
    report(1, 1200)
    _ = write_bytes("slow typist", "sta", 100ms)
    controller().signal(:term)
    expect consistently(3s, () => Site.running() == [1])
    expect controller().wait_for_exit(2s) == 0 and Site.running().is_empty()

    restart(confirming)
    expect consistently(9s, () => states() == "resting ready ready")
    expect becomes_true(2s, () => states() == "ready ready ready")
  })
}

test "closing the terminal stops the pumps" {
  site.run_on_machine(() => {
    launch(has_terminal: true)
    wait(12s)
    report(1, 1600)
    shut_down(:hup, 1s)
    expect Site.changes() == ["START 1", "START 2", "STOP 2", "STOP 1"]
  })
}

test "every signal to end answers the operators, stops the pumps and saves the hours" {
  signal: unix.SignalKind = each(:term, :int, :hup)
  (times, disk_delay) = each((1, 0s), (3, 0s), (1, 300ms))
  site.run(() => {
    wait(12400ms)
    report(1, 1600)
    wait(5s)
    if disk_delay > 0s { set_disk_fault(:slow(disk_delay)) }
    early = write_bytes(operator(), "out 3\n", 10ms).bytes().utf8_lossy()
    for _ in 0..times {
      controller().signal(signal)
      wait(50ms)
    }

    expect early + write_bytes(operator(), [], 1s).bytes().utf8_lossy() == "ok\n"
    wait(1s)
    expect Site.changes() == ["START 1", "START 2", "STOP 2", "STOP 1"]

    // The storage syncs several times as it closes.
    expect controller().wait_for_exit(10s) == 0
    set_disk_fault(:ok)

    restart()
    expect shows("pump 1 lead resting 0:00:05\npump 2 lag resting 0:00:05\npump 3 out")
  })
}

test "a shutdown saves the hours since the last tick" {
  site.run(() => {
    wait(12500ms)
    report(1, 1000)
    wait(5100ms)
    expect shows("pump 1 lead running 0:00:04\n")
    shut_down()
    restart()
    expect shows("pump 1 lead resting 0:00:05\n")
  })
}

test "a shutdown stops a pump even if its first two stops are lost" {
  site.run(() => {
    wait(12300ms)
    report(1, 1000)
    Network.fail_next(2, "STOP 1", :sent)
    shut_down()
    expect Site.changes() == ["START 1", "STOP 1"]
  })
}

test "a shutdown doesn't wait for a lookup" {
  Network.set_lookup(1, Lookup { end: :refused(:lookup_failed), time: 10s })
  site.run(() => {
    wait(13s)
    report(1, 3000)
    shut_down(limit: 999ms)
    expect Site.changes() == ["START 2", "START 3", "STOP 3", "STOP 2"]
  })
}

test "a shutdown on a failing disk still ends, and the next start keeps every off-time" {
  with_rested_pumps(() => {
    set_disk_fault(each(:full, :error))
    report(1, 3000)
    expect becomes_true(1s, () => Site.running() == [1, 2, 3])
    since = checkpoint()
    shut_down()
    expect since.was_logged("rest couldn't be saved")

    set_disk_fault(:ok)
    restart()
    expect states() == "resting resting resting"
  })
}

test "a shutdown only waits for a panel that owes it a reply, and then for a second" {
  (options, is_mute) = each((confirming, false), (confirming, true), (Options {}, true))
  site.run(options, () => {
    wait(1500ms)
    if is_mute { Site.set_condition(2, :mute) }
    signaled_at = Clock.monotonic()
    shut_down()
    stops_and_save = 350ms
    expect Clock.monotonic() - signaled_at
      <= stops_and_save + if is_mute and options == confirming { 1s } else { 0s }
  })
}

test "a shutdown that outlasts the sensor timeout doesn't blame the sensors" {
  site.run(Options { ..confirming, sensor_timeout: 2s }, () => {
    since = checkpoint()
    if each(false, true) { report(1, 0) }
    wait(1500ms)
    trip_late(1, 900ms)
    shut_down()
    expect since.log_lines() == ["alarm: pump 1 has tripped"]
  })
}

// ## At any moment of a run

// Tries every mix of disk, socket, reports that come back to back, and time since those, in a run
// whose pumps have carried their rest. The caller then sends the signal.
fn reach_any_moment() {
  restart(confirming)
  wait(900ms)
  (sync_time, write_time) = each((0s, 0s), (0s, 60ms), (20ms, 0s), (400ms, 60ms), (700ms, 0s))
  levels = each<List<Int>>([], [1200], [2600], [2600, 650], [0, 2600, 300])
  delay = each(0ms, 10ms, 100ms, 450ms, 600ms, 900ms)
  if sync_time > 0s { set_disk_fault(:slow(sync_time)) }
  Network.delay_writes(write_time)
  for i, level in levels { send_report(i + 1, level) }

  wait(delay)
}

test "a shutdown during a save calls no sound panel unreachable" {
  with_rested_pumps(confirming, () => {
    set_disk_fault(:slow(400ms))
    send_report(1, 2600)
    wait(150ms)
    shut_down(limit: 10s)
    expect logged("panel") == []
  })
}

test "however a shutdown is timed, the log names just the panels that are unreachable" {
  is_one_dead = each(false, true)
  with_rested_pumps(confirming, () => {
    reach_any_moment()
    if is_one_dead { Site.set_listening(2, false) }
    shut_down(limit: 20s)
    expect logged("panel").join("\n")
      == if is_one_dead { "alarm: the panel of pump 2 is unreachable" } else { "" }
  })
}

// Starts the controller again, with nothing slow.
fn expect_rest_unless_started() {
  set_disk_fault(:ok)
  Network.delay_writes(0s)
  Network.set_lookup(3, Lookup {})
  restart(confirming)
  expect states()
    == [1, 2, 3].map(pump => if was_told_to_start(pump) { "resting" } else { "ready" }).join(" ")
}

test "however a shutdown is timed, a pump loses its rest just if it's told to start" {
  with_rested_pumps(confirming, () => {
    reach_any_moment()
    shut_down(limit: 20s)
    expect Site.running().is_empty()
    expect_rest_unless_started()
  })
}

// ## As a run starts

test "a signal just after a start loses no rest" {
  with_saved_rest(confirming, () => {
    launch(confirming)
    wait(50ms)
    shut_down(limit: 1s)
    restart(confirming)
    expect states() == "ready ready ready"
  })
}

test "however soon a signal comes, each start is followed by a stop, and no other rest is lost" {
  signal: unix.SignalKind = each(:term, :int, :hup)
  (sync_time, lookup_time) = each((0s, 0s), (0s, 800ms), (400ms, 0s), (400ms, 3s))
  delay = each(1ms, 5ms, 50ms, 150ms, 500ms, 900ms, 1500ms, 1700ms)
  has_reports = each(false, true)
  with_saved_rest(confirming, () => {
    if sync_time > 0s { set_disk_fault(:slow(sync_time)) }
    Network.set_lookup(3, Lookup { time: lookup_time })
    launch(confirming)
    signal_at = Clock.monotonic() + delay
    while Clock.monotonic() < signal_at {
      if has_reports { send_report(1, 1200) }
      wait(min(20ms, signal_at - Clock.monotonic()))
    }

    shut_down(signal, 20s)
    expect Site.running().is_empty()
    expect logged("panel") == []
    expect_rest_unless_started()
  })
}

test "a start that can't open the sensors' port loses no rest" {
  with_saved_rest(confirming, () => {
    udp_listen_at("squatter", 7000)
    result = try_to_start(confirming)
    expect result.exit_code == 1 and result.stderr.contains("7000")
    close("squatter")
    restart(confirming)
    expect states() == "ready ready ready"
  })
}

// ## Late trips

test "a trip that's only heard of during a shutdown is saved" {
  with_rested_pumps(confirming, () => {
    report(1, 1000)
    expect shows("pump 1 lead running")
    Site.reply_next(1, ["TRIPPED 1 SESSION COUNT"])
    shut_down()
    restart(confirming)
    expect shows("pump 1 tripped") and shows("pump 2 lead")
  })
}

test "a trip that comes 0.6 seconds into a shutdown on a slow disk is logged and kept" {
  with_rested_pumps(confirming, () => {
    report(1, 1200)
    set_disk_fault(:slow(400ms))
    trip_late(1, 400ms)
    shut_down(limit: 10s)
    expect logged("tripped") == ["alarm: pump 1 has tripped"]
    set_disk_fault(:ok)
    restart(confirming)
    report(2, 1200)
    expect shows("pump 1 tripped") and Site.running() == [2]
  })
}

test "however a run ends, each trip within a second of its last stop is logged and kept" {
  sync_time = each(0s, 100ms, 400ms, 3s)
  lateness = each(20ms, 150ms, 600ms, 1s)
  tripped = each<List<Int>>([1], [3], [1, 2, 3])
  is_port_taken = each(false, true)
  with_saved_rest(confirming, () => {
    if is_port_taken { udp_listen_at("squatter", 7000) }
    since = checkpoint()
    launch(confirming)
    if not is_port_taken {
      wait(200ms)
      report(1, 1200)
    }

    if sync_time > 0s { set_disk_fault(:slow(sync_time)) }
    for pump in tripped { trip_late(pump, lateness / pump) }

    if not is_port_taken { controller().signal(:term) }
    expect controller().wait_for_exit(2m) == if is_port_taken { 1 } else { 0 }
    expect since.log_lines().filter(line => line.contains("tripped")).sorted()
      == tripped.map(pump => "alarm: pump {pump} has tripped")

    if is_port_taken { close("squatter") }
    set_disk_fault(:ok)
    restart(confirming)
    expect site.alarms() == ["no-level"] + tripped.map(pump => "tripped {pump}")
  })
}

// ## One station, where each step goes on from the last

const short_off_time: Options = Options { min_off: 6s, sensor_timeout: 10m, confirm_time: 3s }

// Ends a run, and leaves the disk fast.
fn stop_in_good_order(signal: unix.SignalKind = :term) {
  shut_down(signal, 10s)
  expect Site.running().is_empty()
  set_disk_fault(:ok)
}

fn are_all_ready() -> Bool { states() == "ready ready ready" }

fn wait_until_all_ready() { expect becomes_true(7s, are_all_ready) }

fn keep_a_late_trip(is_disk_slow: Bool) {
  report(4, 1200)
  expect Site.running() == [1]
  if is_disk_slow { set_disk_fault(:slow(400ms)) }
  trip_late(1, 400ms)  // The last stop goes 200 ms after the signal.
  stop_in_good_order()
  expect logged("alarm: pump 1 has tripped").size == 1

  restart(short_off_time)
  report(5, 1200)
  expect shows("pump 1 tripped") and Site.running() == [2] and ask("clear 1") == "ok\n"
  report(6, 300)
}

fn end_runs_as_they_start() {
  endings: List<(unix.SignalKind, Duration)> = [
    (:term, 50ms),
    (:int, 50ms),
    (:term, 5ms),
    (:term, 1.5s),
  ]
  for (signal, delay) in endings {
    stop_in_good_order()
    if delay > 1s { set_disk_fault(:slow(400ms)) }
    launch(short_off_time)
    wait(delay)
    stop_in_good_order(signal)
    restart(short_off_time)
    expect are_all_ready()
  }
}

fn end_at_the_first_start() {
  stop_in_good_order()
  launch(short_off_time)
  for _ in 0..100 {
    if not Site.running().is_empty() { break }
    send_report(7, 1200)
    wait(5ms)
  }

  expect Site.running() == [3]
  stop_in_good_order()
  restart(short_off_time)
  expect consistently(5s, () => states() == "ready ready resting")
}

fn start_with_the_port_taken() {
  stop_in_good_order()
  udp_listen_at("squatter", 7000)
  expect try_to_start(short_off_time).exit_code == 1
  close("squatter")
  restart(short_off_time)
  expect are_all_ready() and try_to_start(short_off_time).exit_code == 3
}

fn end_during_a_save() {
  changes_before = Site.changes()
  set_disk_fault(:slow(400ms))
  send_report(8, 2600)
  wait(150ms)
  stop_in_good_order()
  expect Site.changes() == changes_before and logged("unreachable") == []

  restart(short_off_time)
  report(9, 2600)
  expect Site.running() == [1, 2, 3]
  report(10, 300)
}

fn report_wildly(is_disk_slow: Bool) {
  changes_before = Site.changes().size
  if is_disk_slow { set_disk_fault(:slow(400ms)) }
  send_report(11, 2600)
  send_report(12, 300)
  wait(1s)
  set_disk_fault(:ok)
  changes = copy Site.changes()[changes_before..]
  expected = [1, 2, 3].map(pump => if changes.has("START {pump}") { "resting" } else { "ready" })
  expect consistently(4s, () => states() == expected.join(" "))
}

fn count_from_one() {
  stop_in_good_order()
  restart(Options { ..short_off_time, sensor_timeout: 2s })
  wait(100ms)
  for sequence in 1..=8 {
    // The first two come within two seconds of the start, and the fourth is over three after it.
    alarms = logged("alarm: the sensors have sent no new report, so the pumps are stopped").size
    expect sequence == 3 or alarms == if sequence < 3 { 0 } else { 1 }
    report(sequence, 2600)
    wait(900ms)
    expect Site.running().is_empty()
  }

  expect ask("reset-sequence") == "ok\n"
  report(9, 2600)
  expect Site.running() == [1, 2, 3]
}

test "a station keeps its trips and its rest, however its runs end"
    with Site = FakePanels { min_off: 6s, do_reply: true } {
  is_disk_slow = each(false, true)
  site.run(short_off_time, () => {
    report(3, 300)
    wait_until_all_ready()
    keep_a_late_trip(is_disk_slow)
    wait_until_all_ready()
    end_runs_as_they_start()
    end_at_the_first_start()
    wait_until_all_ready()
    start_with_the_port_taken()
    end_during_a_save()
    wait_until_all_ready()
    report_wildly(is_disk_slow)
    wait_until_all_ready()
    count_from_one()
    expect Site.shortest_rest() >= 6s
  })
}
