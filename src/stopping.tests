// Runs the real main, stops several pumps at once, and watches the panels.
import server/scenarios { wait }
import ./main
import ./site { FakePanels, Site, report }

with scenarios, Site = FakePanels {}

test "one low report stops three pumps in reverse order" {
  site.run(main.main, () => {
    wait(12s)
    for i, level in [1200, 1600, 2100, 300] { report(i, level) }

    expect Site.changes() == ["START 1", "START 2", "START 3", "STOP 3", "STOP 2", "STOP 1"]
  })
}
