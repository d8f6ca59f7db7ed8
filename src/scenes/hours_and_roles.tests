// The hours and roles that a restart keeps, even if it changes the number of pumps.
import server/scenarios { becomes_true, consistently, wait }
import ./helpers/fake_panels { FakePanels, Site, trip }
import ./helpers/site {
  Ending, Options, RunList, Runs, alarms, ask, confirming, end, report, restart, shows,
  with_rested_pumps,
}

with scenarios, Runs = RunList {}, Site = FakePanels {}

test "hours, roles and the sequence number survive a restart" {
  site.run(() => {
    wait(12s)
    report(1, 1000)
    wait(20s)
    report(2, 400)
    expect ask("out 2") == "ok\n"

    ending = each(Ending.all)
    end(ending)
    wait(1h)
    restart()
    report(2, 3000)
    idle = if ending is :signal { "ready" } else { "resting" }
    expect ask("status") == """
      level unknown
      sequence 2
      called-for 0
      pump 1 lag resting 0:00:20
      pump 2 out {idle} 0:00:00
      pump 3 lead {idle} 0:00:00
      alarm no-level
      ok

      """
  })
}

test "a restart stops a running pump for an off-time, and its cycle goes on" {
  site.run(() => {
    wait(12500ms)
    report(1, 1000)
    wait(5500ms)  // A crash loses the time since the last tick, which came after 5 s of running.
    expect shows("pump 1 lead running")
    ending = each(Ending.all)
    end(ending)
    restart()
    expect shows("pump 1 lead resting 0:00:05\n")

    // After a shutdown, the lags are known to be rested.
    report(2, 800)
    is_orderly = ending is :signal
    expect consistently(9s, () => "{Site.running()}" == if is_orderly { "[2]" } else { "[]" })
    expect becomes_true(3s, () => Site.running() == [if is_orderly { 2 } else { 1 }])
    report(3, 400)
    expect shows(if is_orderly { "pump 3 lead" } else { "pump 2 lead" })
  })
}

// ## More or fewer pumps

// Runs a cycle after which pumps 1, 2 and 3 have 9, 6 and 3 seconds, and pump 3 leads.
fn run_uneven_cycle() {
  wait(12s)
  for i, level in [1000, 1500, 2000] {
    report(i, level)
    wait(3s)
  }

  report(3, 400)
  expect shows("pump 1 lag resting 0:00:09\npump 2 lag resting 0:00:06\n")
  expect shows("pump 3 lead resting 0:00:03\n")
}

test "a lead whose panel is left out hands over, and has its hours when it's back" {
  site.run(() => {
    run_uneven_cycle()
    ending = each(Ending.all)
    end(ending)
    restart(Options { pumps: 2 })
    expect shows("pump 1 lag resting 0:00:09\npump 2 lead resting 0:00:06\nalarm no-level\n")
    expect ask("out 3") == "error no such pump\n"

    end(ending)
    restart()
    expect shows("pump 2 lead resting 0:00:06\npump 3 lag resting 0:00:03\n")
  })
}

test "a tripped pump whose panel is left out shows no alarm, and is still tripped when it's back"
    with Site = FakePanels { do_reply: true } {
  with_rested_pumps(confirming, () => {
    report(10, 300)
    expect ask("out 2") == "ok\n"
    trip(3)
    restart(confirming)
    expect shows("sequence 10\n") and shows("pump 1 lead ready") and shows("pump 2 out ready")
    expect shows("pump 3 tripped ready")

    restart(Options { ..confirming, pumps: 2 })
    expect alarms() == ["no-level"] and ask("clear 3") == "error no such pump\n"

    restart(confirming)
    expect alarms() == ["no-level", "tripped 3"]
    expect consistently(9500ms, () => shows("pump 3 tripped resting"))
    expect becomes_true(1600ms, () => shows("pump 3 tripped ready"))
  })
}

test "a pump that's added has no hours, rests first, and leads after the next cycle" {
  site.run(() => {
    run_uneven_cycle()
    expect ask("out 1") == "ok\n"
    end(each(Ending.all))
    restart(Options { pumps: 4 })
    expect shows("pump 1 out resting 0:00:09\npump 2 lag resting 0:00:06\n")
    expect shows("pump 3 lead resting 0:00:03\npump 4 lag resting 0:00:00\n")

    report(4, 1500)
    expect consistently(9s, () => Site.running().is_empty())
    expect becomes_true(3s, () => Site.running() == [3, 4])
    report(5, 400)
    expect shows("pump 4 lead")
  })
}

test "a cycle that called for three pumps goes on with two, if a panel is left out" {
  site.run(() => {
    wait(12s)
    report(1, 2000)
    expect shows("called-for 3\n")
    restart(Options { pumps: 2 })
    wait(12s)
    expect shows("called-for 0\n") and Site.running().is_empty()
    report(2, 1200)
    expect shows("called-for 2\n") and Site.running() == [1, 2]
  })
}

test "a station whose pumps are all out gives the lead to one that's added" {
  site.run(() => {
    for pump in 1..=3 { expect ask("out {pump}") == "ok\n" }

    expect not shows("lead")
    restart(Options { pumps: 4 })
    report(1, 3000)
    expect becomes_true(12s, () => Site.running() == [4]) and shows("pump 4 lead running")
  })
}
