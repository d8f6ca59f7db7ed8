// Gives the simulated panels commands from a session that has ended.
import server/scenarios { becomes_true, consistently, wait }
import ./main
import ./site { FakePanels, Site, report, restart, shows }

with scenarios, Site = FakePanels {}

test "a very late stop from the session before stops a pump for one off-time" {
  site.run(main.main, () => {
    expect shows("ok\n")
    before = Site.heard(1)[0].session
    restart()
    wait(12s)
    report(1, 1000)
    expect Site.running() == [1]

    Site.receive(1, "STOP 1 {before} 1000", Clock.monotonic())
    expect consistently(9500ms, () => Site.running().is_empty())
    expect becomes_true(1600ms, () => Site.running() == [1])
    expect Site.shortest_rest() >= 10s
  })
}
