// Runs the real main through restarts, and watches which pumps have to rest again.
import unix
import server/scenarios {
  becomes_true, checkpoint, consistently, kill, power_loss, run_command, send_sigterm,
  set_disk_fault, wait, write_file,
}
import ./link { BreakableUdp, Link, Lookup, Outage }
import ./main
import ./site {
  FakePanels, Site, alarms, ask, report, restart, shows, states, three_pumps, two_pumps,
}

with scenarios, Site = FakePanels { do_reply: true }, Link = Outage {}, Udp = BreakableUdp {}

// Begins the scene with every pump rested.
fn with_rested_pumps(options: Str = three_pumps, scene: fn()) {
  site.run(main.main, options, () => {
    wait(12s)
    expect states() == "ready ready ready"
    scene()
  })
}

test "after any signal to end, rested pumps start at the first report, even after a power cut" {
  signal: unix.SignalKind = each(:term, :int, :hup)
  with_rested_pumps(() => {
    controller = site.restart_in_terminal()
    wait(1s)
    report(1, 1000)
    controller.signal(signal)
    expect controller.wait_for_exit(1s) == 0
    if each(false, true) { power_loss() }
    wait(1h)
    restart()
    expect states() == "resting ready ready" and Site.running().is_empty()
    report(2, 3000)
    expect consistently(9s, () => Site.running() == [2, 3])
    expect becomes_true(1100ms, () => Site.running() == [1, 2, 3])
  })
}

test "rest adds up over restarts, and the time between them doesn't count" {
  site.run(main.main, () => {
    for _ in 0..3 {
      expect states() == "resting resting resting"
      wait(2s)
      send_sigterm()
      wait(1m)
      restart()
    }

    report(1, 1000)
    expect becomes_true(4s, () => Site.running() == [1])

    // A run goes on for a tenth of a second after its last stop.
    heard = Site.heard(1)
    runs = heard.chunks_by(command => command.session[..])
    rest = runs.sum(run => (run[run.size - 1].at - run[0].at).ms()) + 3 * 100
    expect runs.size == 4 and 10_000 <= rest <= 11_000
  })
}

test "saved rest serves one start, so a crash after it costs a whole off-time" {
  with_rested_pumps(() => {
    restart()
    expect states() == "ready ready ready"
    if each(false, true) { kill() } else { power_loss() }
    restart()
    report(1, 3000)
    expect consistently(9500ms, () => Site.running().is_empty())
    expect becomes_true(2s, () => Site.running() == [1, 2, 3])
  })
}

test "a pump is resting until its stop has been sent, and no longer than that" {
  with_rested_pumps(() => {
    send_sigterm()
    Link.fail_next(1000, "STOP 1", :closed)
    restart()
    report(1, 3000)
    expect consistently(5s, () => Site.running() == [2, 3]) and shows("pump 1 lead resting")
    Link.fail_next(0, "", :sent)
    expect becomes_true(2100ms, () => Site.running() == [1, 2, 3])
  })
}

test "a pump that the last run didn't have, or couldn't send a stop to, rests afresh" {
  with_rested_pumps(() => {
    send_sigterm()
    reason = each("left out", "not found", "unsent")
    if reason == "not found" { Link.set_lookup(3, Lookup { end: :refused(:no_such_host) }) }
    if reason == "unsent" { Link.fail_next(1000, "STOP 3", :closed) }
    restart(if reason == "left out" { two_pumps } else { three_pumps })
    wait(20s)
    expect shows("pump 2 lag ready")
    send_sigterm()

    Link.set_lookup(3, Lookup {})
    Link.fail_next(0, "", :sent)
    restart()
    report(1, 3000)
    expect consistently(9500ms, () => Site.running() == [1, 2])
    expect becomes_true(2s, () => Site.running() == [1, 2, 3])
  })
}

test "pumps that are out, failed or tripped carry their rest, which counts toward still-running" {
  options = "{three_pumps} --confirm-time 3s"
  Site.set_condition(1, :clogged)
  with_rested_pumps(options, () => {
    report(1, 1000)
    wait(4s)
    report(2, 400)
    expect ask("out 2") == "ok\n"
    site.trip(3)
    wait(10s)
    Site.set_condition(2, :stuck)
    restart(options)
    expect shows("pump 1 failed ready") and shows("pump 2 out ready")
    expect shows("pump 3 tripped ready")
    expect alarms() == ["no-level", "failed 1", "tripped 3", "still-running 2"]
  })
}
