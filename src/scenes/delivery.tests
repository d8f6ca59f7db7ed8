// Runs the real main where a command can't be sent or a save is slow, and watches the panels.
import server/scenarios { wait }
import ./helpers/fake_network { BreakableUdp, FakeNetwork, Network }
import ./helpers/fake_panels { FakePanels, Site }
import ./helpers/site { RunList, Runs, ask, report, shows }

with scenarios,
  Runs = RunList {},
  Site = FakePanels {},
  Network = FakeNetwork {},
  Udp = BreakableUdp {}

test "a stop that can't be sent begins no off-time"
    with Site = FakePanels { max_silence: forever } {
  site.run(() => {
    wait(12s)
    report(1, 2000)
    Network.fail_next(1000, "STOP 1", each(:refused, :closed, :malformed))
    report(2, 400)
    wait(5s)
    expect Site.running() == [1]

    Network.fail_next(0, "", :sent)
    report(3, 3000)
    wait(12s)
    expect Site.running() == [1, 2, 3] and Site.shortest_rest() >= 10s
    expect Site.changes().count(change => change == "STOP 1") == 1
  })
}

test "a command goes out at once, even if an earlier one has bounced" {
  site.run(() => {
    wait(12300ms)
    Network.fail_next(1, "START 1", :refused)
    report(1, 1000)
    expect Site.running() == [1]
  })
}

test "a panel that can't be reached doesn't hold up the others" {
  site.run(() => {
    wait(12s)
    report(1, 1000)
    Network.fail_next(1000, "STOP 1", :closed)
    expect ask("out 1") == "error done but panel unreachable\n"
    expect Site.running() == [1, 2] and shows("pump 1 out resting")
  })
}

test "a socket that's backed up holds up the other pumps for only a tenth of a second" {
  site.run(() => {
    wait(12300ms)
    Network.fail_next(1, "STOP 3", :timed_out)
    report(1, 1000)
    wait(50ms)
    expect Site.running() == [1]
  })
}
