// Runs the real main where a panel's name can't be looked up, or it has no route.
import server/scenarios { wait }
import ./link { BreakableUdp, Link, Lookup, Outage }
import ./main
import ./site { FakePanels, Site, alarms, report, shows }

with scenarios, Site = FakePanels {}, Link = Outage {}, Udp = BreakableUdp {}

test "a lag pumps while the lead's panel can't be looked up" {
  Link.set_lookup(1, Lookup { end: :refused(:no_such_host) })
  site.run(main.main, () => {
    wait(12s)
    report(1, 1000)
    expect Site.running() == [2] and shows("pump 1 lead resting") and alarms() == ["no-panel 1"]
  })
}
