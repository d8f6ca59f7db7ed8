// Runs the real main, stops several pumps at once, and watches the panels.
import unix
import server/scenarios { set_disk_fault, wait, write_bytes }
import ./helpers/fake_panels { FakePanels, Site }
import ./helpers/site {
  RunList, Runs, controller, launch, operator, report, restart, shows, shut_down,
}

with scenarios, Runs = RunList {}, Site = FakePanels {}

test "closing the terminal stops the pumps" {
  site.run_on_machine(() => {
    launch(has_terminal: true)
    wait(12s)
    report(1, 1600)
    shut_down(:hup, 1s)
    expect Site.changes() == ["START 1", "START 2", "STOP 2", "STOP 1"]
  })
}

test "every signal to end answers the operators, stops the pumps and saves the hours" {
  signal: unix.SignalKind = each(:term, :int, :hup)
  (times, disk_delay) = each((1, 0s), (3, 0s), (1, 300ms))
  site.run(() => {
    wait(12400ms)
    report(1, 1600)
    wait(5s)
    if disk_delay > 0s { set_disk_fault(:slow(disk_delay)) }
    early = write_bytes(operator(), "out 3\n", 10ms).bytes().utf8_lossy()
    for _ in 0..times {
      controller().signal(signal)
      wait(50ms)
    }

    expect early + write_bytes(operator(), [], 1s).bytes().utf8_lossy() == "ok\n"
    wait(1s)
    expect Site.changes() == ["START 1", "START 2", "STOP 2", "STOP 1"]

    // The storage syncs several times as it closes.
    expect controller().wait_for_exit(10s) == 0
    set_disk_fault(:ok)

    restart()
    expect shows("pump 1 lead resting 0:00:05\npump 2 lag resting 0:00:05\npump 3 out")
  })
}

test "a shutdown stops the pumps, and doesn't wait for an idle operator" {
  site.run(() => {
    wait(12s)
    report(1, 1500)
    expect shows("pump 2 lag running")
    shut_down(limit: 999ms)
    expect Site.running().is_empty()
  })
}

test "a shutdown saves the hours since the last tick" {
  site.run(() => {
    wait(12500ms)
    report(1, 1000)
    wait(5100ms)
    expect shows("pump 1 lead running 0:00:04\n")
    shut_down()
    restart()
    expect shows("pump 1 lead resting 0:00:05\n")
  })
}
