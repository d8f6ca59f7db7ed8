// Follows one station through a late trip, short runs, a taken port, wild reports and a power cut
// at the sensors. Each step goes on from the last.
import unix
import server/scenarios { becomes_true, close, consistently, set_disk_fault, udp_listen_at, wait }
import ./helpers/fake_panels { FakePanels, Site, trip_late }
import ./helpers/site {
  Options, RunList, Runs, ask, launch, logged, report, restart, send_report, shows, shut_down,
  states, try_to_start,
}

const options: Options = Options { min_off: 6s, sensor_timeout: 10m, confirm_time: 3s }

with scenarios, Runs = RunList {}, Site = FakePanels { min_off: 6s, do_reply: true }

// Ends a run, and leaves the disk fast.
fn stop_in_good_order(signal: unix.SignalKind = :term) {
  shut_down(signal, 10s)
  expect Site.running().is_empty()
  set_disk_fault(:ok)
}

fn are_all_ready() -> Bool { states() == "ready ready ready" }

fn wait_until_all_ready() { expect becomes_true(7s, are_all_ready) }

fn keep_a_late_trip(is_disk_slow: Bool) {
  report(4, 1200)
  expect Site.running() == [1]
  if is_disk_slow { set_disk_fault(:slow(400ms)) }
  trip_late(1, 400ms)  // The last stop goes 200 ms after the signal.
  stop_in_good_order()
  expect logged("alarm: pump 1 has tripped").size == 1

  restart(options)
  report(5, 1200)
  expect shows("pump 1 tripped") and Site.running() == [2] and ask("clear 1") == "ok\n"
  report(6, 300)
}

fn end_runs_as_they_start() {
  endings: List<(unix.SignalKind, Duration)> = [
    (:term, 50ms),
    (:int, 50ms),
    (:term, 5ms),
    (:term, 1.5s),
  ]
  for (signal, delay) in endings {
    stop_in_good_order()
    if delay > 1s { set_disk_fault(:slow(400ms)) }
    launch(options)
    wait(delay)
    stop_in_good_order(signal)
    restart(options)
    expect are_all_ready()
  }
}

fn end_at_the_first_start() {
  stop_in_good_order()
  launch(options)
  for _ in 0..100 {
    if not Site.running().is_empty() { break }
    send_report(7, 1200)
    wait(5ms)
  }

  expect Site.running() == [3]
  stop_in_good_order()
  restart(options)
  expect consistently(5s, () => states() == "ready ready resting")
}

fn start_with_the_port_taken() {
  stop_in_good_order()
  udp_listen_at("squatter", 7000)
  expect try_to_start(options).exit_code == 1
  close("squatter")
  restart(options)
  expect are_all_ready() and try_to_start(options).exit_code == 3
}

fn end_during_a_save() {
  changes_before = Site.changes()
  set_disk_fault(:slow(400ms))
  send_report(8, 2600)
  wait(150ms)
  stop_in_good_order()
  expect Site.changes() == changes_before and logged("unreachable") == []

  restart(options)
  report(9, 2600)
  expect Site.running() == [1, 2, 3]
  report(10, 300)
}

fn report_wildly(is_disk_slow: Bool) {
  changes_before = Site.changes().size
  if is_disk_slow { set_disk_fault(:slow(400ms)) }
  send_report(11, 2600)
  send_report(12, 300)
  wait(1s)
  set_disk_fault(:ok)
  changes = copy Site.changes()[changes_before..]
  expected = [1, 2, 3].map(pump => if changes.has("START {pump}") { "resting" } else { "ready" })
  expect consistently(4s, () => states() == expected.join(" "))
}

fn count_from_one() {
  stop_in_good_order()
  restart(Options { ..options, sensor_timeout: 2s })
  wait(100ms)
  for sequence in 1..=8 {
    // The first two come within two seconds of the start, and the fourth is over three after it.
    alarms = logged("alarm: the sensors have sent no new report, so the pumps are stopped").size
    expect sequence == 3 or alarms == if sequence < 3 { 0 } else { 1 }
    report(sequence, 2600)
    wait(900ms)
    expect Site.running().is_empty()
  }

  expect ask("reset-sequence") == "ok\n"
  report(9, 2600)
  expect Site.running() == [1, 2, 3]
}

test "a station keeps its trips and its rest, however its runs end" {
  is_disk_slow = each(false, true)
  site.run(options, () => {
    report(3, 300)
    wait_until_all_ready()
    keep_a_late_trip(is_disk_slow)
    wait_until_all_ready()
    end_runs_as_they_start()
    end_at_the_first_start()
    wait_until_all_ready()
    start_with_the_port_taken()
    end_during_a_save()
    wait_until_all_ready()
    report_wildly(is_disk_slow)
    wait_until_all_ready()
    count_from_one()
    expect Site.shortest_rest() >= 6s
  })
}
