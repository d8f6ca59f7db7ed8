// Follows one station through a hang-up, restarts and lost panels. Each step goes on from the last.
import server/scenarios { becomes_true, checkpoint, consistently, wait }
import ./helpers/fake_network { BreakableUdp, FakeNetwork, Lookup, Network }
import ./helpers/fake_panels { FakePanels, Site }
import ./helpers/site { Options, RunList, Runs, alarms, ask, report, restart, shows, shut_down }

const options: Options = Options { min_off: 2s, sensor_timeout: 10m }

with scenarios,
  Runs = RunList {},
  Site = FakePanels { min_off: 2s },
  Network = FakeNetwork {},
  Udp = BreakableUdp {}

// The count of the stop that followed the pump's last start.
fn stop_count(pump: Int) -> Int {
  heard = Site.heard(pump)
  last_start = heard.find_last_where(command => command.word == "START") else panic("it has run")
  heard[last_start + 1].count
}

fn stop_three_together() {
  wait(3s)
  for i, level in [1200, 1600, 2100, 300] {
    report(i + 1, level)
    wait(900ms)
  }

  expect Site.changes()[..3] == ["START 1", "START 2", "START 3"]
  expect stop_count(3) < stop_count(2) < stop_count(1) and shows("pump 3 lead")
}

fn hang_up() {
  wait(3s)
  report(5, 1600)
  wait(3s)
  shut_down(:hup, 1s)
  expect Site.changes()[6..] == ["START 3", "START 2", "STOP 2", "STOP 3"]
  expect stop_count(2) < stop_count(3)
}

fn start_without_the_lead() {
  Network.set_lookup(3, Lookup { end: :refused(:no_such_host) })
  restart(Options { ..options, misnamed_panel: 3 })
  wait(3s)
  report(6, 600)
  expect Site.running() == [1] and shows("called-for 1\n")
  expect shows("pump 3 lead resting 0:00:04\n") and alarms() == ["no-panel 3"]

  expect ask("out 3") == "error done but panel unreachable\n"
  expect shows("pump 3 out") and alarms() == ["no-panel 3"]
  for line in ["in 3", "out 2", "in 2"] { expect ask(line) == "ok\n" }
}

fn start_with_two_dead_panels() {
  shut_down()
  Network.set_lookup(3, Lookup {})
  for pump in [1, 2] { Site.set_listening(pump, false) }

  since = checkpoint()
  restart(options)
  wait(4s)
  expect ask("status").ends_with("alarm no-level\nalarm no-panel 1\nalarm no-panel 2\nok\n")
  expect since.log_lines().filter(line => line.contains("panel"))
    == ["alarm: the panel of pump 1 is unreachable", "alarm: the panel of pump 2 is unreachable"]

  Site.set_listening(2, true)
  wait(8s)
  expect alarms() == ["no-level", "no-panel 1"]
}

fn start_with_slow_lookups() {
  Network.set_lookup(1, Lookup { end: :refused(:lookup_failed), time: 10s })
  restart(options)
  Site.set_listening(1, true)
  heard_before = Site.heard(1).size
  wait(3s)
  report(7, 2600)
  expect Site.running() == [2, 3]

  Network.set_lookup(1, Lookup {})
  expect becomes_true(16s, () => Site.running() == [1, 2, 3])
  heard = Site.heard(1)[heard_before..]
  start = heard.first_where(command => command.word == "START") else panic("it's running")

  // It had its off-time in the run before.
  expect heard[0].word == "STOP" and start.at - heard[0].at <= 1100ms
}

fn deliver_a_late_stop(session: Str) {
  Site.receive(2, "STOP 2 {session} 1000", Clock.monotonic())
  expect consistently(1900ms, () => Site.running() == [1, 3])
  expect becomes_true(1200ms, () => Site.running() == [1, 2, 3])
}

test "a station comes through a hang-up, lost panels and a late stop" {
  site.run(options, () => {
    stop_three_together()
    hang_up()
    start_without_the_lead()
    start_with_two_dead_panels()
    session_before = Site.heard(2).last()?.session else panic("pump 2's panel is listening")
    start_with_slow_lookups()
    deliver_a_late_stop(session_before)
  })
}
