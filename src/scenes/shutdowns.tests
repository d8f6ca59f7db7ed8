// Runs the real main, and ends it at awkward moments.
import unix
import server/scenarios { checkpoint, close, set_disk_fault, udp_listen_at, wait }
import ./helpers/fake_network { BreakableUdp, FakeNetwork, Lookup, Network }
import ./helpers/fake_panels { FakePanels, Site, trip_late }
import ./helpers/site {
  Options, RunList, Runs, confirming, controller, launch, logged, report, restart, send_report,
  shows, shut_down, states, try_to_start, with_rested_pumps, with_saved_rest,
}

with scenarios,
  Runs = RunList {},
  Site = FakePanels { do_reply: true },
  Network = FakeNetwork {},
  Udp = BreakableUdp {}

// Tries every mix of disk, socket, reports that come back to back, and time since those, in a run
// whose pumps have carried their rest. The caller then sends the signal.
fn reach_any_moment() {
  restart(confirming)
  wait(900ms)
  (sync_time, write_time) = each((0s, 0s), (0s, 60ms), (20ms, 0s), (400ms, 60ms), (700ms, 0s))
  levels = each<List<Int>>([], [1200], [2600], [2600, 650], [0, 2600, 300])
  delay = each(0ms, 10ms, 100ms, 450ms, 600ms, 900ms)
  if sync_time > 0s { set_disk_fault(:slow(sync_time)) }
  Network.delay_writes(write_time)
  for i, level in levels { send_report(i + 1, level) }

  wait(delay)
}

// ## What the log says of the panels

test "a shutdown during a save calls no sound panel unreachable" {
  with_rested_pumps(confirming, () => {
    set_disk_fault(:slow(400ms))
    send_report(1, 2600)
    wait(150ms)
    shut_down(limit: 10s)
    expect logged("panel") == []
  })
}

test "however a shutdown is timed, the log names just the panels that are unreachable" {
  is_one_dead = each(false, true)
  with_rested_pumps(confirming, () => {
    reach_any_moment()
    if is_one_dead { Site.set_listening(2, false) }
    shut_down(limit: 20s)
    expect logged("panel").join("\n")
      == if is_one_dead { "alarm: the panel of pump 2 is unreachable" } else { "" }
  })
}

// ## Rest

fn was_told_to_start(pump: Int) -> Bool { Site.heard(pump).any(command => command.word == "START") }

// Starts the controller again, with nothing slow.
fn expect_rest_unless_started() {
  set_disk_fault(:ok)
  Network.delay_writes(0s)
  Network.set_lookup(3, Lookup {})
  restart(confirming)
  expect states()
    == [1, 2, 3].map(pump => if was_told_to_start(pump) { "resting" } else { "ready" }).join(" ")
}

test "a shutdown during the save before a start leaves the pumps their rest" {
  with_rested_pumps(confirming, () => {
    set_disk_fault(:slow(400ms))
    send_report(1, 2600)
    wait(150ms)
    shut_down(limit: 10s)
    expect not [1, 2, 3].any(pump => was_told_to_start(pump))
    set_disk_fault(:ok)
    restart(confirming)
    report(2, 2600)
    expect Site.running() == [1, 2, 3]
  })
}

// The first of these holds up the others, which are then handled together.
fn report_together(levels: [Int]) {
  set_disk_fault(:slow(400ms))
  report(1, 0)
  for i, level in levels { send_report(i + 2, level) }

  wait(1s)
}

test "lags that are called for and let go before they're told stay ready" {
  with_rested_pumps(confirming, () => {
    report_together([2600, 650])
    expect Site.changes() == ["START 1"] and states() == "running ready ready"
  })
}

test "a pump that's called for, let go and called for again starts at once" {
  with_rested_pumps(confirming, () => {
    report_together([2600, 650, 2600])
    expect Site.changes() == ["START 1", "START 2", "START 3"]
  })
}

test "a lag that's let go before it's told gains no hours, so it doesn't lose a tie" {
  with_rested_pumps(confirming, () => {
    report(1, 1200)
    wait(2s)
    set_disk_fault(:slow(400ms))
    send_report(2, 1600)
    wait(150ms)
    shut_down(limit: 10s)
    expect not was_told_to_start(2)
    set_disk_fault(:ok)
    restart(confirming)
    report(3, 300)
    expect shows("pump 2 lead")
  })
}

test "a pump that's let go before it's told is still running against its command" {
  Site.set_condition(2, :stuck)
  with_rested_pumps(confirming, () => {
    report_together([2600, 650])
    expect shows("alarm still-running 2") and logged("no longer") == []
  })
}

test "a START that couldn't be sent still ends a pump's rest" {
  with_rested_pumps(confirming, () => {
    Network.fail_next(1, "START 1", each(:closed, :malformed, :timed_out))
    send_report(1, 1200)
    wait(50ms)
    if each(false, true) {
      report(2, 300)
    } else {
      shut_down(limit: 1s)
      restart(confirming)
    }

    expect not was_told_to_start(1) and states() == "resting ready ready"
  })
}

test "however a shutdown is timed, a pump loses its rest just if it's told to start" {
  with_rested_pumps(confirming, () => {
    reach_any_moment()
    shut_down(limit: 20s)
    expect Site.running().is_empty()
    expect_rest_unless_started()
  })
}

// ## Short runs

test "a signal just after a start loses no rest" {
  with_saved_rest(confirming, () => {
    launch(confirming)
    wait(50ms)
    shut_down(limit: 1s)
    restart(confirming)
    expect states() == "ready ready ready"
  })
}

test "however soon a signal comes, each start is followed by a stop, and no other rest is lost" {
  signal: unix.SignalKind = each(:term, :int, :hup)
  (sync_time, lookup_time) = each((0s, 0s), (0s, 800ms), (400ms, 0s), (400ms, 3s))
  delay = each(1ms, 5ms, 50ms, 150ms, 500ms, 900ms, 1500ms, 1700ms)
  has_reports = each(false, true)
  with_saved_rest(confirming, () => {
    if sync_time > 0s { set_disk_fault(:slow(sync_time)) }
    Network.set_lookup(3, Lookup { time: lookup_time })
    launch(confirming)
    signal_at = Clock.monotonic() + delay
    while Clock.monotonic() < signal_at {
      if has_reports { send_report(1, 1200) }
      wait(min(20ms, signal_at - Clock.monotonic()))
    }

    shut_down(signal, 20s)
    expect Site.running().is_empty()
    expect logged("panel") == []
    expect_rest_unless_started()
  })
}

test "a start that can't open the sensors' port loses no rest" {
  with_saved_rest(confirming, () => {
    udp_listen_at("squatter", 7000)
    result = try_to_start(confirming)
    expect result.exit_code == 1 and result.stderr.contains("7000")
    close("squatter")
    restart(confirming)
    expect states() == "ready ready ready"
  })
}

// ## Late trips

test "a trip that comes 0.6 seconds into a shutdown on a slow disk is logged and kept" {
  with_rested_pumps(confirming, () => {
    report(1, 1200)
    set_disk_fault(:slow(400ms))
    trip_late(1, 400ms)
    shut_down(limit: 10s)
    expect logged("tripped") == ["alarm: pump 1 has tripped"]
    set_disk_fault(:ok)
    restart(confirming)
    report(2, 1200)
    expect shows("pump 1 tripped") and Site.running() == [2]
  })
}

test "however a run ends, each trip within a second of its last stop is logged and kept" {
  sync_time = each(0s, 100ms, 400ms, 3s)
  lateness = each(20ms, 150ms, 600ms, 1s)
  tripped = each<List<Int>>([1], [3], [1, 2, 3])
  is_port_taken = each(false, true)
  with_saved_rest(confirming, () => {
    if is_port_taken { udp_listen_at("squatter", 7000) }
    since = checkpoint()
    launch(confirming)
    if not is_port_taken {
      wait(200ms)
      report(1, 1200)
    }

    if sync_time > 0s { set_disk_fault(:slow(sync_time)) }
    for pump in tripped { trip_late(pump, lateness / pump) }

    if not is_port_taken { controller().signal(:term) }
    expect controller().wait_for_exit(2m) == if is_port_taken { 1 } else { 0 }
    expect since.log_lines().filter(line => line.contains("tripped")).sorted()
      == tripped.map(pump => "alarm: pump {pump} has tripped")

    if is_port_taken { close("squatter") }
    set_disk_fault(:ok)
    restart(confirming)
    expect site.alarms() == ["no-level"] + tripped.map(pump => "tripped {pump}")
  })
}

test "a shutdown only waits for a panel that owes it a reply, and then for a second" {
  (options, is_mute) = each((confirming, false), (confirming, true), (Options {}, true))
  site.run(options, () => {
    wait(1500ms)
    if is_mute { Site.set_condition(2, :mute) }
    signaled_at = Clock.monotonic()
    shut_down()
    stops_and_save = 350ms
    expect Clock.monotonic() - signaled_at
      <= stops_and_save + if is_mute and options == confirming { 1s } else { 0s }
  })
}

test "a shutdown that outlasts the sensor timeout doesn't blame the sensors" {
  site.run(Options { ..confirming, sensor_timeout: 2s }, () => {
    since = checkpoint()
    if each(false, true) { report(1, 0) }
    wait(1500ms)
    trip_late(1, 900ms)
    shut_down()
    expect since.log_lines() == ["alarm: pump 1 has tripped"]
  })
}
