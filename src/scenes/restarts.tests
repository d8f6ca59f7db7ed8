// Follows one station through orderly restarts, a lost panel and a crash. Each step goes on from
// the last.
import unix
import server/scenarios { consistently, wait }
import ./helpers/fake_network { BreakableUdp, FakeNetwork, Lookup, Network }
import ./helpers/fake_panels { FakePanels, Site, trip }
import ./helpers/site {
  Options, RunList, Runs, alarms, ask, end, report, restart, shows, shut_down, states,
}

const options: Options = Options { min_off: 6s, sensor_timeout: 10m, confirm_time: 3s }

with scenarios,
  Runs = RunList {},
  Site = FakePanels { min_off: 6s, do_reply: true },
  Network = FakeNetwork {},
  Udp = BreakableUdp {}

// Whether something first becomes true in the second or so after this time.
fn happens_at(time: MonotonicTime, is_so: fn() -> Bool) -> Bool {
  while not is_so() {
    if Clock.monotonic() > time + 1100ms { return false }
    wait(50ms)
  }

  Clock.monotonic() >= time
}

fn restart_with_the_lead_running() {
  wait(2s)
  shut_down(:term, 1s)
  began_at = Clock.monotonic()
  restart(options)
  for pump in 1..=3 {
    first = Site.heard(pump).first_where(command => command.session != Site.heard(1)[0].session)
    expect first?.word == "STOP"
  }

  expect Site.running().is_empty() and states() == "resting ready ready" and shows("pump 1 lead")
  report(2, 2100)
  expect Site.changes() == ["START 1", "STOP 1", "START 2", "START 3"]
  expect happens_at(began_at + 6s, () => Site.running() == [1, 2, 3])
}

fn restart_partway_through_an_off_time() {
  report(3, 300)
  expect Site.changes()[5..] == ["STOP 1", "STOP 3", "STOP 2"]
  wait(3700ms)  // With the report and the shutdown, that's just over four seconds.
  shut_down(:hup, 1s)
  wait(10s)
  began_at = Clock.monotonic()
  restart(options)
  expect states() == "resting resting resting"
  expect happens_at(began_at + 2s, () => states() == "ready ready ready")
}

fn restart_with_pumps_out_and_tripped() {
  expect ask("out 2") == "ok\n"
  trip(3)
  signals: List<unix.SignalKind> = [:int, :term]
  for signal in signals {
    shut_down(signal, 1s)
    restart(options)
    expect shows("pump 1 lead ready") and shows("pump 2 out ready")
    expect shows("pump 3 tripped ready")
    wait(500ms)
  }

  for line in ["in 2", "clear 3"] { expect ask(line) == "ok\n" }
}

fn restart_without_a_panel() {
  Network.set_lookup(3, Lookup { end: :refused(:no_such_host) })
  shut_down(:term, 1s)
  restart(Options { ..options, misnamed_panel: 3 })
  expect consistently(8s, () => states() == "ready ready resting")
  expect alarms() == ["no-level", "no-panel 3"]

  Network.set_lookup(3, Lookup {})
  shut_down(:term, 1s)
  began_at = Clock.monotonic()
  restart(options)
  expect states() == "ready ready resting"
  expect happens_at(began_at + 6s, () => states() == "ready ready ready")
}

test "a station's pumps keep their rest through restarts, and lose it in a crash" {
  site.run_on_machine(options, () => {
    began_at = Clock.monotonic()
    restart(options)
    report(1, 1200)
    expect happens_at(began_at + 6s, () => Site.running() == [1])
    restart_with_the_lead_running()
    restart_partway_through_an_off_time()
    restart_with_pumps_out_and_tripped()
    restart_without_a_panel()

    end(:crash)
    crashed_at = Clock.monotonic()
    restart(options)
    expect happens_at(crashed_at + 6s, () => shows("ready")) and states() == "ready ready ready"
    expect Site.shortest_rest() >= 6s
  })
}
