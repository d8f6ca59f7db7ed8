// Runs the real main, stops several pumps at once, and watches the panels.
import unix
import server/scenarios { set_disk_fault, wait, write_bytes }
import ./helpers/fake_panels { FakePanels, Site }
import ./helpers/site {
  Ending, RunList, Runs, ask, controller, end, launch, operator, report, restart, shows, shut_down,
}

with scenarios, Runs = RunList {}, Site = FakePanels {}

test "one low report stops three pumps in reverse order" {
  site.run(() => {
    wait(12s)
    for i, level in [1200, 1600, 2100, 300] { report(i, level) }

    expect Site.changes() == ["START 1", "START 2", "START 3", "STOP 3", "STOP 2", "STOP 1"]
  })
}

type Reason = lags_not_needed | well_is_down | silent_sensors | run_ends(Ending)

fn stop_pumps(reason: Reason) {
  match reason {
    :lags_not_needed => report(2, 700)
    :well_is_down => report(2, 400)
    :silent_sensors => wait(32s)
    :run_ends(ending) => {
      end(ending)

      // Without a shutdown, the pumps run on until the next controller stops them.
      if ending is not :signal { restart() }
    }
  }

  wait(100ms)
}

test "whatever order pumps start in, and whyever they stop, the last to start is told first" {
  order = each([1, 2, 3], [1, 3, 2], [2, 1, 3], [2, 3, 1], [3, 1, 2], [3, 2, 1])
  reason = each(
    Reason.lags_not_needed,
    :well_is_down,
    :silent_sensors,
    :run_ends(:signal),
    :run_ends(:crash),
    :run_ends(:power_cut),
  )
  site.run(() => {
    wait(11s)
    for pump in order { expect ask("out {pump}") == "ok\n" }

    report(1, 2000)
    for pump in order { expect ask("in {pump}") == "ok\n" }

    stop_pumps(reason)
    stopped = order[if reason is :lags_not_needed { 1 } else { 0 }..].reversed()
    expect Site.changes() == order.map(pump => "START {pump}") + stopped.map(pump => "STOP {pump}")
  })
}

test "closing the terminal stops the pumps" {
  site.run_on_machine(() => {
    launch(has_terminal: true)
    wait(12s)
    report(1, 1600)
    shut_down(:hup, 1s)
    expect Site.changes() == ["START 1", "START 2", "STOP 2", "STOP 1"]
  })
}

test "every signal to end answers the operators, stops the pumps and saves the hours" {
  signal: unix.SignalKind = each(:term, :int, :hup)
  (times, disk_delay) = each((1, 0s), (3, 0s), (1, 300ms))
  site.run(() => {
    wait(12400ms)
    report(1, 1600)
    wait(5s)
    if disk_delay > 0s { set_disk_fault(:slow(disk_delay)) }
    early = write_bytes(operator(), "out 3\n", 10ms).bytes().utf8_lossy()
    for _ in 0..times {
      controller().signal(signal)
      wait(50ms)
    }

    expect early + write_bytes(operator(), [], 1s).bytes().utf8_lossy() == "ok\n"
    wait(1s)
    expect Site.changes() == ["START 1", "START 2", "STOP 2", "STOP 1"]

    // The storage syncs several times as it closes.
    expect controller().wait_for_exit(10s) == 0
    set_disk_fault(:ok)

    restart()
    expect shows("pump 1 lead resting 0:00:05\npump 2 lag resting 0:00:05\npump 3 out")
  })
}
