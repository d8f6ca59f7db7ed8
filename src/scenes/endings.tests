// Follows one station through a late trip, short runs, a taken port, wild reports and a power cut
// at the sensors. Each step goes on from the last.
import unix
import server/scenarios {
  HostProcess, becomes_true, close, consistently, run_command, set_disk_fault, start_command,
  udp_listen_at, wait,
}
import ./helpers/fake_panels { FakePanels, Site, trip_late }
import ./helpers/site { Options, ask, report, send_report, shows, states }

const options: Options = Options { min_off: 6s, sensor_timeout: 10m, confirm_time: 3s }

with scenarios, Site = FakePanels { min_off: 6s, do_reply: true }

// Ends a run, and leaves the disk fast.
fn end(run: HostProcess, signal: unix.SignalKind = :term) {
  run.signal(signal)
  expect run.wait_for_exit(10s) == 0 and Site.running().is_empty()
  set_disk_fault(:ok)
}

fn begin(chosen: Options = options) -> HostProcess {
  close("operator")
  run = start_command(chosen.command_line())
  wait(200ms)
  run
}

fn are_all_ready() -> Bool { states() == "ready ready ready" }

fn wait_until_all_ready() { expect becomes_true(7s, are_all_ready) }

fn keep_a_late_trip(edit run: HostProcess, is_disk_slow: Bool) {
  report(4, 1200)
  expect Site.running() == [1]
  if is_disk_slow { set_disk_fault(:slow(400ms)) }
  trip_late(1, 400ms)  // The last stop goes 200 ms after the signal.
  end(run)
  expect run.stderr().contains("alarm: pump 1 has tripped")

  run = begin()
  report(5, 1200)
  expect shows("pump 1 tripped") and Site.running() == [2] and ask("clear 1") == "ok\n"
  report(6, 300)
}

fn end_runs_as_they_start(edit run: HostProcess) {
  endings: List<(unix.SignalKind, Duration)> = [
    (:term, 50ms),
    (:int, 50ms),
    (:term, 5ms),
    (:term, 1.5s),
  ]
  for (signal, delay) in endings {
    end(run)
    if delay > 1s { set_disk_fault(:slow(400ms)) }
    short_run = start_command(options.command_line())
    wait(delay)
    end(short_run, signal)
    run = begin()
    expect are_all_ready()
  }
}

fn end_at_the_first_start(edit run: HostProcess) {
  end(run)
  short_run = start_command(options.command_line())
  for _ in 0..100 {
    if not Site.running().is_empty() { break }
    send_report(7, 1200)
    wait(5ms)
  }

  expect Site.running() == [3]
  end(short_run)
  run = begin()
  expect consistently(5s, () => states() == "ready ready resting")
}

fn start_with_the_port_taken(edit run: HostProcess) {
  end(run)
  udp_listen_at("squatter", 7000)
  expect run_command(options.command_line()).exit_code == 1
  close("squatter")
  run = begin()
  expect are_all_ready() and run_command(options.command_line()).exit_code == 3
}

fn end_during_a_save(edit run: HostProcess) {
  changes_before = Site.changes()
  set_disk_fault(:slow(400ms))
  send_report(8, 2600)
  wait(150ms)
  end(run)
  expect Site.changes() == changes_before and not run.stderr().contains("unreachable")

  run = begin()
  report(9, 2600)
  expect Site.running() == [1, 2, 3]
  report(10, 300)
}

fn report_wildly(is_disk_slow: Bool) {
  changes_before = Site.changes().size
  if is_disk_slow { set_disk_fault(:slow(400ms)) }
  send_report(11, 2600)
  send_report(12, 300)
  wait(1s)
  set_disk_fault(:ok)
  changes = copy Site.changes()[changes_before..]
  expected = [1, 2, 3].map(pump => if changes.has("START {pump}") { "resting" } else { "ready" })
  expect consistently(4s, () => states() == expected.join(" "))
}

fn count_from_one(edit run: HostProcess) {
  end(run)
  run = begin(Options { ..options, sensor_timeout: 2s })
  for sequence in 1..=8 {
    // The first two come within two seconds of the start, and the fourth is over three after it.
    alarms =
      run.stderr().count("alarm: the sensors have sent no new report, so the pumps are stopped")
    expect sequence == 3 or alarms == if sequence < 3 { 0 } else { 1 }
    report(sequence, 2600)
    wait(900ms)
    expect Site.running().is_empty()
  }

  expect ask("reset-sequence") == "ok\n"
  report(9, 2600)
  expect Site.running() == [1, 2, 3]
}

test "a station keeps its trips and its rest, however its runs end" {
  is_disk_slow = each(false, true)
  site.run(options, autostart: false, () => {
    var run = start_command(options.command_line())
    wait(200ms)
    report(3, 300)
    wait_until_all_ready()
    keep_a_late_trip(edit run, is_disk_slow)
    wait_until_all_ready()
    end_runs_as_they_start(edit run)
    end_at_the_first_start(edit run)
    wait_until_all_ready()
    start_with_the_port_taken(edit run)
    end_during_a_save(edit run)
    wait_until_all_ready()
    report_wildly(is_disk_slow)
    wait_until_all_ready()
    count_from_one(edit run)
    expect Site.shortest_rest() >= 6s
  })
}
