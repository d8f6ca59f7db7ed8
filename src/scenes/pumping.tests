// Which pumps run as the level moves, and the order in which they stop.
import server/scenarios { becomes_true, consistently, move_clock, wait }
import ./helpers/fake_panels { FakePanels, Site }
import ./helpers/site { Ending, Options, RunList, Runs, ask, end, report, restart, shows }

with scenarios, Runs = RunList {}, Site = FakePanels {}

test "a cycle starts the pumps in order, stops them in reverse, and passes the lead" {
  site.run(() => {
    wait(12s)
    for i, level in [900, 1000, 1500, 2000, 1100, 700, 400] {
      report(i, level)
      wait(2s)
    }

    expect Site.changes() == ["START 1", "START 2", "START 3", "STOP 3", "STOP 2", "STOP 1"]
    expect shows("pump 1 lag resting 0:00:10\npump 2 lag resting 0:00:06\n")
    expect shows("pump 3 lead resting 0:00:02\n")

    wait(10s)
    expect shows("pump 3 lead ready")
    report(7, 1000)
    expect Site.running() == [3] and shows("pump 3 lead running")
  })
}

test "at the high alarm, pumps wait out their off-time and then start by themselves" {
  site.run(() => {
    wait(12s)
    report(1, 1500)
    report(2, 400)
    report(3, 3000)
    expect consistently(9500ms, () => Site.running() == [3])
    expect becomes_true(2s, () => Site.running() == [1, 2, 3])
  })
}

test "a command that's lost is made good within a second" {
  site.run(() => {
    wait(12s)
    for (sequence, level, running) in [(1, 1500, 2), (2, 400, 0)] {
      Site.set_deaf(true)
      report(sequence, level)
      expect Site.running().size != running
      Site.set_deaf(false)
      expect becomes_true(1100ms, () => Site.running().size == running)
    }
  })
}

test "a pump that's taken out for service stops, and is skipped until it's back" {
  site.run(() => {
    wait(12s)
    report(1, 1000)
    expect ask("out 1") == "ok\n"
    expect Site.changes() == ["START 1", "STOP 1", "START 2"]
    expect shows("pump 1 out resting") and shows("pump 2 lead running")

    report(2, 3000)
    expect consistently(15s, () => Site.running() == [2, 3])
    expect ask("in 1") == "ok\n"
    expect Site.running() == [1, 2, 3] and shows("pump 1 lag running")
  })
}

test "a pump rests for as long as --min-off says" {
  min_off = each(2s, 25s)
  site.run(Options { min_off }, () => {
    wait(min_off + 1s)
    report(1, 2000)
    report(2, 400)
    report(3, 2000)
    wait(min_off + 1s)
    expect Site.running() == [1, 2, 3] and min_off <= Site.shortest_rest() <= min_off + 1s
  })
}

test "the date has no effect on hours or off-times" {
  site.run(() => {
    wait(12s)
    report(1, 2000)
    move_clock(each(-48h, 48h))
    wait(5s)
    report(2, 400)
    report(3, 3000)
    move_clock(96h)
    expect consistently(9s, () => Site.running().is_empty())
    expect shows("pump 1 lead resting 0:00:05\n")
  })
}

// ## The order of stops

test "one low report stops three pumps in reverse order" {
  site.run(() => {
    wait(12s)
    for i, level in [1200, 1600, 2100, 300] { report(i, level) }

    expect Site.changes() == ["START 1", "START 2", "START 3", "STOP 3", "STOP 2", "STOP 1"]
  })
}

type Reason = lags_not_needed | well_is_down | silent_sensors | run_ends(Ending)

fn stop_pumps(reason: Reason) {
  match reason {
    :lags_not_needed => report(2, 700)
    :well_is_down => report(2, 400)
    :silent_sensors => wait(32s)
    :run_ends(ending) => {
      end(ending)

      // Without a shutdown, the pumps run on until the next controller stops them.
      if ending is not :signal { restart() }
    }
  }

  wait(100ms)
}

test "whatever order pumps start in, and whyever they stop, the last to start is told first" {
  order = each([1, 2, 3], [1, 3, 2], [2, 1, 3], [2, 3, 1], [3, 1, 2], [3, 2, 1])
  reason = each(
    Reason.lags_not_needed,
    :well_is_down,
    :silent_sensors,
    :run_ends(:signal),
    :run_ends(:crash),
    :run_ends(:power_cut),
  )
  site.run(() => {
    wait(11s)
    for pump in order { expect ask("out {pump}") == "ok\n" }

    report(1, 2000)
    for pump in order { expect ask("in {pump}") == "ok\n" }

    stop_pumps(reason)
    stopped = order[if reason is :lags_not_needed { 1 } else { 0 }..].reversed()
    expect Site.changes() == order.map(pump => "START {pump}") + stopped.map(pump => "STOP {pump}")
  })
}
