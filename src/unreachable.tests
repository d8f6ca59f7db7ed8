// Runs the real main with panels that can't be reached, and watches the console and the log.
import server/scenarios { wait }
import ./main
import ./site { FakePanels, Site, ask, report, shows }

with scenarios, Site = FakePanels {}

test "a dead panel raises an alarm, and `out` says so" {
  site.run(main.main, () => {
    Site.set_listening(1, false)
    wait(12s)
    report(1, 1000)
    expect shows("pump 1 lead running") and shows("alarm no-panel 1\nok\n")
    expect ask("out 1") == "error done but panel unreachable\n"
    expect shows("pump 1 out") and shows("alarm no-panel 1\nok\n")
  })
}
