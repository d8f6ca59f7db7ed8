// Runs the real main, and ends it at awkward moments.
import unix
import server/scenarios { HostProcess, checkpoint, set_disk_fault, wait, write_bytes }
import ./link { BreakableUdp, Link, Outage }
import ./main
import ./site { FakePanels, Site, report, restart, states, three_pumps }

const options: Text = "{three_pumps} --confirm-time 3s"

with scenarios, Site = FakePanels { do_reply: true }, Link = Outage {}, Udp = BreakableUdp {}

// Begins the scene with every pump rested, in a controller that it can send signals to.
fn with_rested_pumps(scene: fn(HostProcess)) {
  site.run(main.main, options, () => {
    wait(11s)
    controller = site.restart_in_terminal(options)
    wait(1s)
    expect states() == "ready ready ready"
    scene(controller)
  })
}

// Unlike `site.report`, this lets no time pass.
fn send_report(sequence: Int, level: Int) {
  _ = write_bytes("sensor", "LEVEL {sequence} {level}", 0s)
}

table Request | signal: unix.SignalKind {
  term        | :term
  int         | :int
  hup         | :hup
}

table Speed  | sync_time: Duration {
  fast       | 0s
  brisk      | 20ms
  slow       | 400ms
  over_limit | 700ms
}

table Report | level: Int {
  low        | 300
  lead       | 1200
  between    | 650
  high       | 2600
}

type Tenths = Int where 0 <= it <= 12

// Some reports that come back to back, and then a signal.
data Ending {
  disk: Speed,
  are_writes_slow: Bool,
  reports: List<Report>,
  tenths_before_signal: Tenths,
  request: Request,
} where reports.size <= 3

// Returns once the signal has been sent.
fn Ending.play(self, controller: HostProcess) {
  if @disk is not :fast { set_disk_fault(:slow(@disk.sync_time)) }
  if @are_writes_slow { Link.delay_writes(60ms) }
  for i, report in @reports { send_report(i + 1, report.level) }

  wait(5ms + 100ms * @tenths_before_signal)
  controller.signal(@request.signal)
}

// ## What the log says of the panels

fn panel_lines(controller: HostProcess) -> List<Text> {
  controller.stderr()
    .lines()
    .filter_map(line => if line.contains("panel") { "{line}" } else { none })
}

test "a shutdown during a save calls no sound panel unreachable" {
  with_rested_pumps(controller => {
    set_disk_fault(:slow(400ms))
    send_report(1, 2600)
    wait(150ms)
    controller.signal(:term)
    expect controller.wait_for_exit(10s) == 0
    expect panel_lines(controller) == []
  })
}

test "however a shutdown is timed, the log names just the panels that are unreachable" (
  ending: Ending,
  is_one_dead: Bool,
) {
  with_rested_pumps(controller => {
    ending.play(controller)
    if is_one_dead { Site.set_listening(2, false) }
    expect controller.wait_for_exit(20s) == 0
    expect panel_lines(controller).join("\n")
      == if is_one_dead { "alarm: the panel of pump 2 is unreachable" } else { "" }
  })
}

// ## Rest

fn was_told_to_start(pump: Int) -> Bool { Site.heard(pump).any(command => command.word == "START") }

test "a shutdown during the save before a start leaves the pumps their rest" {
  with_rested_pumps(controller => {
    set_disk_fault(:slow(400ms))
    send_report(1, 2600)
    wait(150ms)
    controller.signal(:term)
    expect controller.wait_for_exit(10s) == 0 and not [1, 2, 3].any(pump => was_told_to_start(pump))
    set_disk_fault(:ok)
    restart(options)
    report(2, 2600)
    expect Site.running() == [1, 2, 3]
  })
}

// The first of these holds up the others, which are then handled together.
fn report_together(levels: [Int]) {
  set_disk_fault(:slow(400ms))
  report(1, 0)
  for i, level in levels { send_report(i + 2, level) }

  wait(1s)
}

test "lags that are called for and let go before they're told stay ready" {
  with_rested_pumps(_ => {
    report_together([2600, 650])
    expect Site.changes() == ["START 1"] and states() == "running ready ready"
  })
}

test "a pump that's called for, let go and called for again starts at once" {
  with_rested_pumps(_ => {
    report_together([2600, 650, 2600])
    expect Site.changes() == ["START 1", "START 2", "START 3"]
  })
}

test "a START that couldn't be sent still ends a pump's rest" {
  with_rested_pumps(controller => {
    Link.fail_next(1, "START 1", each(:closed, :malformed, :timed_out))
    send_report(1, 1200)
    wait(50ms)
    if each(false, true) {
      report(2, 300)
    } else {
      controller.signal(:term)
      expect controller.wait_for_exit(1s) == 0
      restart(options)
    }

    expect not was_told_to_start(1) and states() == "resting ready ready"
  })
}
