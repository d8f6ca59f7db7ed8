// Which pumps have to rest again after a restart, and which carry their rest over it.
import unix
import server/scenarios {
  becomes_true, checkpoint, consistently, remove_file, set_disk_fault, wait, write_file,
}
import ./helpers/fake_network { BreakableUdp, FakeNetwork, Lookup, Network }
import ./helpers/fake_panels { FakePanels, Site, trip }
import ./helpers/site {
  Ending, Options, RunList, Runs, alarms, ask, confirming, end, report, restart, shows, shut_down,
  states, try_to_start, with_rested_pumps, with_saved_rest,
}

with scenarios,
  Runs = RunList {},
  Site = FakePanels { do_reply: true },
  Network = FakeNetwork {},
  Udp = BreakableUdp {}

test "after any signal to end, rested pumps start at the first report, even after a power cut" {
  signal: unix.SignalKind = each(:term, :int, :hup)
  with_rested_pumps(() => {
    report(1, 1000)
    shut_down(signal, 1s)
    if each(false, true) { end(:power_cut) }
    wait(1h)
    restart()
    expect states() == "resting ready ready" and Site.running().is_empty()
    report(2, 3000)
    expect consistently(9s, () => Site.running() == [2, 3])
    expect becomes_true(1100ms, () => Site.running() == [1, 2, 3])
  })
}

test "rest adds up over restarts, and the time between them doesn't count" {
  site.run(() => {
    for _ in 0..3 {
      expect states() == "resting resting resting"
      wait(2s)
      shut_down()
      wait(1m)
      restart()
    }

    report(1, 1000)
    expect becomes_true(4s, () => Site.running() == [1])

    // A run goes on for a tenth of a second after its last stop.
    heard = Site.heard(1)
    runs = heard.chunks_by(command => command.session[..])
    rest = runs.sum(run => (run[run.size - 1].at - run[0].at).ms()) + 3 * 100
    expect runs.size == 4 and 10_000 <= rest <= 11_000
  })
}

test "saved rest serves one start, so a crash after it costs a whole off-time" {
  with_rested_pumps(() => {
    restart()
    expect states() == "ready ready ready"
    end(each(:crash, :power_cut))
    restart()
    report(1, 3000)
    expect consistently(9500ms, () => Site.running().is_empty())
    expect becomes_true(2s, () => Site.running() == [1, 2, 3])
  })
}

test "a pump is resting until its stop has been sent, and no longer than that" {
  with_saved_rest(() => {
    Network.fail_next(1000, "STOP 1", :closed)
    restart()
    report(1, 3000)
    expect consistently(5s, () => Site.running() == [2, 3]) and shows("pump 1 lead resting")
    Network.fail_next(0, "", :sent)
    expect becomes_true(2100ms, () => Site.running() == [1, 2, 3])
  })
}

test "a pump that the last run didn't have, or couldn't send a stop to, rests afresh" {
  with_saved_rest(() => {
    reason = each("left out", "not found", "unsent")
    if reason == "not found" {
      Network.set_lookup(3, Lookup { end: :refused(:no_such_host) })
    }

    if reason == "unsent" { Network.fail_next(1000, "STOP 3", :closed) }
    restart(Options { pumps: if reason == "left out" { 2 } else { 3 } })
    wait(20s)
    expect shows("pump 2 lag ready")
    shut_down()

    Network.set_lookup(3, Lookup {})
    Network.fail_next(0, "", :sent)
    restart()
    report(1, 3000)
    expect consistently(9500ms, () => Site.running() == [1, 2])
    expect becomes_true(2s, () => Site.running() == [1, 2, 3])
  })
}

test "pumps that are out, failed or tripped carry their rest, which counts toward still-running" {
  Site.set_condition(1, :clogged)
  with_rested_pumps(confirming, () => {
    report(1, 1000)
    wait(4s)
    report(2, 400)
    expect ask("out 2") == "ok\n"
    trip(3)
    wait(10s)
    Site.set_condition(2, :stuck)
    restart(confirming)
    expect shows("pump 1 failed ready") and shows("pump 2 out ready")
    expect shows("pump 3 tripped ready")
    expect alarms() == ["no-level", "failed 1", "tripped 3", "still-running 2"]
  })
}

// ## Bad disks

test "a run on a full disk uses the saved rest, and leaves none that a later start could trust" {
  with_saved_rest(() => {
    set_disk_fault(:full)
    restart()
    report(1, 3000)
    expect Site.running() == [1, 2, 3] and shows("alarm not-saved\n")
    report(2, 400)

    since = checkpoint()
    ending = each(Ending.all)
    end(ending)
    if ending is :signal { expect since.was_logged("rest couldn't be saved") }

    set_disk_fault(:ok)
    restart()
    report(3, 3000)
    expect consistently(9500ms, () => Site.running().is_empty())
    expect becomes_true(2s, () => Site.running() == [1, 2, 3]) and Site.shortest_rest() >= 10s
  })
}

test "a slow disk loses no rest, at the shutdown or at the start" {
  delay = each(300ms, 2s, 20s)
  with_rested_pumps(() => {
    set_disk_fault(:slow(delay))
    report(1, 0)
    shut_down(limit: delay * 20)

    // A scene only waits ten seconds for a start.
    set_disk_fault(:slow(min(delay, 2s)))
    restart()
    expect becomes_true(1s, () => states() == "ready ready ready")
  })
}

// A folder with something in it can't be removed as the marker is.
fn jam_the_marker() {
  remove_file("data/orderly-shutdown")
  write_file("data/orderly-shutdown/jam", "")
}

test "a start that can't remove the marker cancels the rest by saving" {
  with_saved_rest(() => {
    jam_the_marker()
    restart()
    expect states() == "ready ready ready"
    end(:power_cut)
    restart()
    expect states() == "resting resting resting"
  })
}

test "a start that can't cancel the rest at all runs no pump, and leaves the rest for the next" {
  with_saved_rest(() => {
    jam_the_marker()
    set_disk_fault(:full)
    result = try_to_start()
    expect result.exit_code == 1 and result.stderr.contains("orderly-shutdown")

    set_disk_fault(:ok)
    restart()
    expect states() == "ready ready ready"
  })
}

test "data without its marker keeps its roles, and has no rest" {
  with_rested_pumps(() => {
    expect ask("out 1") == "ok\n"
    shut_down()
    remove_file("data/orderly-shutdown")
    restart()
    expect shows("pump 1 out") and states() == "resting resting resting"
  })
}

// ## One station, where each step goes on from the last

const short_off_time: Options = Options { min_off: 6s, sensor_timeout: 10m, confirm_time: 3s }

// Whether something first becomes true in the second or so after this time.
fn happens_at(time: MonotonicTime, is_so: fn() -> Bool) -> Bool {
  while not is_so() {
    if Clock.monotonic() > time + 1100ms { return false }
    wait(50ms)
  }

  Clock.monotonic() >= time
}

fn restart_with_the_lead_running() {
  wait(2s)
  shut_down(:term, 1s)
  began_at = Clock.monotonic()
  restart(short_off_time)
  for pump in 1..=3 {
    first = Site.heard(pump).first_where(command => command.session != Site.heard(1)[0].session)
    expect first?.word == "STOP"
  }

  expect Site.running().is_empty() and states() == "resting ready ready" and shows("pump 1 lead")
  report(2, 2100)
  expect Site.changes() == ["START 1", "STOP 1", "START 2", "START 3"]
  expect happens_at(began_at + 6s, () => Site.running() == [1, 2, 3])
}

fn restart_partway_through_an_off_time() {
  report(3, 300)
  expect Site.changes()[5..] == ["STOP 1", "STOP 3", "STOP 2"]
  wait(3700ms)  // With the report and the shutdown, that's just over four seconds.
  shut_down(:hup, 1s)
  wait(10s)
  began_at = Clock.monotonic()
  restart(short_off_time)
  expect states() == "resting resting resting"
  expect happens_at(began_at + 2s, () => states() == "ready ready ready")
}

fn restart_with_pumps_out_and_tripped() {
  expect ask("out 2") == "ok\n"
  trip(3)
  signals: List<unix.SignalKind> = [:int, :term]
  for signal in signals {
    shut_down(signal, 1s)
    restart(short_off_time)
    expect shows("pump 1 lead ready") and shows("pump 2 out ready")
    expect shows("pump 3 tripped ready")
    wait(500ms)
  }

  for line in ["in 2", "clear 3"] { expect ask(line) == "ok\n" }
}

fn restart_without_a_panel() {
  Network.set_lookup(3, Lookup { end: :refused(:no_such_host) })
  shut_down(:term, 1s)
  restart(Options { ..short_off_time, misnamed_panel: 3 })
  expect consistently(8s, () => states() == "ready ready resting")
  expect alarms() == ["no-level", "no-panel 3"]

  Network.set_lookup(3, Lookup {})
  shut_down(:term, 1s)
  began_at = Clock.monotonic()
  restart(short_off_time)
  expect states() == "ready ready resting"
  expect happens_at(began_at + 6s, () => states() == "ready ready ready")
}

test "a station's pumps keep their rest through restarts, and lose it in a crash"
    with Site = FakePanels { min_off: 6s, do_reply: true } {
  site.run_on_machine(short_off_time, () => {
    began_at = Clock.monotonic()
    restart(short_off_time)
    report(1, 1200)
    expect happens_at(began_at + 6s, () => Site.running() == [1])
    restart_with_the_lead_running()
    restart_partway_through_an_off_time()
    restart_with_pumps_out_and_tripped()
    restart_without_a_panel()

    end(:crash)
    crashed_at = Clock.monotonic()
    restart(short_off_time)
    expect happens_at(crashed_at + 6s, () => shows("ready")) and states() == "ready ready ready"
    expect Site.shortest_rest() >= 6s
  })
}
