// Runs the real main, and ends it at awkward moments.
import server/scenarios { HostProcess, checkpoint, set_disk_fault, wait, write_bytes }
import ./link { BreakableUdp, Link, Outage }
import ./main
import ./site { FakePanels, Site, states, three_pumps }

const options: Text = "{three_pumps} --confirm-time 3s"

with scenarios, Site = FakePanels { do_reply: true }, Link = Outage {}, Udp = BreakableUdp {}

// Begins the scene with every pump rested, in a controller that it can send signals to.
fn with_rested_pumps(scene: fn(HostProcess)) {
  site.run(main.main, options, () => {
    wait(11s)
    controller = site.restart_in_terminal(options)
    wait(1s)
    expect states() == "ready ready ready"
    scene(controller)
  })
}

// Unlike `site.report`, this lets no time pass.
fn send_report(sequence: Int, level: Int) {
  _ = write_bytes("sensor", "LEVEL {sequence} {level}", 0s)
}

// ## What the log says of the panels

fn panel_lines(controller: HostProcess) -> List<Text> {
  controller.stderr()
    .lines()
    .filter_map(line => if line.contains("panel") { "{line}" } else { none })
}

test "a shutdown during a save calls no sound panel unreachable" {
  with_rested_pumps(controller => {
    set_disk_fault(:slow(400ms))
    send_report(1, 2600)
    wait(150ms)
    controller.signal(:term)
    expect controller.wait_for_exit(10s) == 0
    expect panel_lines(controller) == []
  })
}
