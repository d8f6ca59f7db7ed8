// Runs the real main where a command can't be sent or a save is slow, and watches the panels.
import server/scenarios { becomes_true, set_disk_fault, wait, write_bytes }
import ./helpers/fake_network { BreakableUdp, FakeNetwork, Network }
import ./helpers/fake_panels { FakePanels, Site }
import ./helpers/site { RunList, Runs, ask, end, report, restart, shows, shut_down }

with scenarios,
  Runs = RunList {},
  Site = FakePanels {},
  Network = FakeNetwork {},
  Udp = BreakableUdp {}

test "a stop that can't be sent begins no off-time"
    with Site = FakePanels { max_silence: forever } {
  site.run(() => {
    wait(12s)
    report(1, 2000)
    Network.fail_next(1000, "STOP 1", each(:refused, :closed, :malformed))
    report(2, 400)
    wait(5s)
    expect Site.running() == [1]

    Network.fail_next(0, "", :sent)
    report(3, 3000)
    wait(12s)
    expect Site.running() == [1, 2, 3] and Site.shortest_rest() >= 10s
    expect Site.changes().count(change => change == "STOP 1") == 1
  })
}

test "a command goes out at once, even if an earlier one has bounced" {
  site.run(() => {
    wait(12300ms)
    Network.fail_next(1, "START 1", :refused)
    report(1, 1000)
    expect Site.running() == [1]
  })
}

test "a panel that can't be reached doesn't hold up the others" {
  site.run(() => {
    wait(12s)
    report(1, 1000)
    Network.fail_next(1000, "STOP 1", :closed)
    expect ask("out 1") == "error done but panel unreachable\n"
    expect Site.running() == [1, 2] and shows("pump 1 out resting")
  })
}

test "a socket that's backed up holds up the other pumps for only a tenth of a second" {
  site.run(() => {
    wait(12300ms)
    Network.fail_next(1, "STOP 3", :timed_out)
    report(1, 1000)
    wait(50ms)
    expect Site.running() == [1]
  })
}

test "a shutdown stops a pump even if its first two stops are lost" {
  site.run(() => {
    wait(12300ms)
    report(1, 1000)
    Network.fail_next(2, "STOP 1", :sent)
    shut_down()
    expect Site.changes() == ["START 1", "STOP 1"]
  })
}

test "a change is on the disk by the time that a panel hears of it" {
  site.run(() => {
    wait(12300ms)
    set_disk_fault(:slow(400ms))
    report(1, 1000)
    expect Site.running().is_empty()
    for _ in 0..40 {
      if Site.running().is_empty() { wait(10ms) }
    }

    expect Site.running() == [1]
    end(:power_cut)
    set_disk_fault(:ok)
    restart()
    expect shows("sequence 1\n")
  })
}

test "a slow save doesn't shorten the off-time that a panel sees" {
  site.run(() => {
    wait(12s)
    report(1, 2000)
    wait(1100ms)
    set_disk_fault(:slow(each(300ms, 20s)))
    report(2, 400)
    expect becomes_true(2s, () => Site.running().is_empty())
    set_disk_fault(:ok)

    // Reports come often, so that the pumps start as soon as the controller lets them.
    for sequence in 3..120 { report(sequence, 3000) }

    expect Site.running() == [1, 2, 3] and Site.shortest_rest() >= 10s
  })
}

test "reports don't pile up behind a disk that's slow, but within its limit" {
  site.run(() => {
    wait(12s)
    set_disk_fault(:slow(450ms))

    // Four sensors each report every two seconds.
    for sequence in 0..80 {
      report(sequence, 1000)
      wait(400ms)
    }

    expect Site.running() == [1]
    report(80, 400)
    wait(1s)
    expect Site.running().is_empty()
  })
}

test "however slow the disk and however many callers, a command is at most a second late" {
  delay = each(150ms, 490ms, 20s)
  (reports, operators) = each((1, 0), (53, 0), (1, 1), (2, 40), (37, 40))
  site.run(() => {
    wait(12s)
    report(0, 1000)
    set_disk_fault(:slow(delay))
    for i in 0..operators { _ = write_bytes("operator {i}", "in 3\n".repeat(40), 10ms) }

    for sequence in 1..=reports { report(sequence, 1000) }

    // Each report takes a tenth of a second.
    report(100, 400)
    wait(900ms)
    expect Site.running().is_empty()
    report(101, 1000)
    wait(900ms)
    expect Site.running() == [2]
  })
}
