// Follows one station through orderly restarts, a lost panel and a crash. Each step goes on from
// the last.
import unix
import server/scenarios { HostProcess, close, consistently, start_command, wait }
import ./helpers/fake_network { BreakableUdp, FakeNetwork, Lookup, Network }
import ./helpers/fake_panels { FakePanels, Site, trip }
import ./helpers/site { Options, alarms, ask, report, shows, states }

const options: Options = Options { min_off: 6s, sensor_timeout: 10m, confirm_time: 3s }

with scenarios,
  Site = FakePanels { min_off: 6s, do_reply: true },
  Network = FakeNetwork {},
  Udp = BreakableUdp {}

type Run { process: HostProcess, began_at: MonotonicTime }

fn Run.new(chosen: Options = options) -> Run {
  run = Run { began_at: Clock.monotonic(), process: start_command(chosen.command_line()) }
  wait(100ms)
  run
}

fn Run.restart(
  edit self,
  signal: unix.SignalKind,
  pause: Duration = 0s,
  chosen: Options = options,
) {
  _ = ask("status")
  close("operator")
  @process.signal(signal)
  expect @process.wait_for_exit(1s) == 0 or signal is :kill
  wait(pause)
  self = Run.new(chosen)
}

// Whether something first becomes true in the second or so after this time into the run.
fn Run.sees_at(self, time: Duration, is_so: fn() -> Bool) -> Bool {
  while not is_so() {
    if Clock.monotonic() - @began_at > time + 1100ms { return false }
    wait(50ms)
  }

  Clock.monotonic() - @began_at >= time
}

fn restart_with_the_lead_running(edit run: Run) {
  wait(2s)
  run.restart(:term)
  for pump in 1..=3 {
    first = Site.heard(pump).first_where(command => command.session != Site.heard(1)[0].session)
    expect first?.word == "STOP"
  }

  expect Site.running().is_empty() and states() == "resting ready ready" and shows("pump 1 lead")
  report(2, 2100)
  expect Site.changes() == ["START 1", "STOP 1", "START 2", "START 3"]
  expect run.sees_at(6s, () => Site.running() == [1, 2, 3])
}

fn restart_partway_through_an_off_time(edit run: Run) {
  report(3, 300)
  expect Site.changes()[5..] == ["STOP 1", "STOP 3", "STOP 2"]
  wait(3700ms)  // With the report, a `status` and the shutdown, that's just over four seconds.
  run.restart(:hup, pause: 10s)
  expect states() == "resting resting resting"
  expect run.sees_at(2s, () => states() == "ready ready ready")
}

fn restart_with_pumps_out_and_tripped(edit run: Run) {
  expect ask("out 2") == "ok\n"
  trip(3)
  signals: List<unix.SignalKind> = [:int, :term]
  for signal in signals {
    run.restart(signal)
    expect shows("pump 1 lead ready") and shows("pump 2 out ready")
    expect shows("pump 3 tripped ready")
    wait(500ms)
  }

  for line in ["in 2", "clear 3"] { expect ask(line) == "ok\n" }
}

fn restart_without_a_panel(edit run: Run) {
  Network.set_lookup(3, Lookup { end: :refused(:no_such_host) })
  run.restart(:term, chosen: Options { ..options, misnamed_panel: 3 })
  expect consistently(8s, () => states() == "ready ready resting")
  expect alarms() == ["no-level", "no-panel 3"]

  Network.set_lookup(3, Lookup {})
  run.restart(:term)
  expect states() == "ready ready resting"
  expect run.sees_at(6s, () => states() == "ready ready ready")
}

test "a station's pumps keep their rest through restarts, and lose it in a crash" {
  site.run(options, autostart: false, () => {
    var run = Run.new()
    report(1, 1200)
    expect run.sees_at(6s, () => Site.running() == [1])
    restart_with_the_lead_running(edit run)
    restart_partway_through_an_off_time(edit run)
    restart_with_pumps_out_and_tripped(edit run)
    restart_without_a_panel(edit run)

    run.restart(:kill)
    expect run.sees_at(6s, () => shows("ready")) and states() == "ready ready ready"
    expect Site.shortest_rest() >= 6s
  })
}
