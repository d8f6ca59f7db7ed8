// What surrounds the controller in a scene: its options, a sensor and an operator.
import server/scenarios {
  HostProcess, close, send_sigterm, start, start_command, udp_connect_to, write_bytes,
}
import /src/main
import ./fake_panels

// The --start and --stop of the lead, and then of each lag.
const stages = [(1000, 400), (1500, 700), (2000, 1100), (2200, 1200)]

// The ways in which one scene's command line differs from another's.
pub data Options {
  pumps: Int = 3,
  min_off: Duration = 10s,
  sensor_timeout: Duration? = none,
  confirm_time: Duration? = none,
  misnamed_panel: Int? = none,  // the pump whose panel is given by a name that doesn't exist
}

pub const confirming: Options = Options { confirm_time: 3s }

pub fn Options.command_line(self) -> Text {
  var line = "--sensors 127.0.0.1:7000 --console 8090 --data data --high-alarm 2500"
  line.add(" --min-off {@min_off}")
  if @sensor_timeout is some(time) { line.add(" --sensor-timeout {time}") }
  if @confirm_time is some(time) { line.add(" --confirm-time {time}") }
  for i, stage in stages[..@pumps] {
    host = if @misnamed_panel == i + 1 { "panel.invalid" } else { "127.0.0.1" }
    line.add(" --panel {host}:{9001 + i} --start {stage.0} --stop {stage.1}")
  }

  line
}

pub fn run(options: Options = Options {}, autostart: Bool = true, scene: fn()) {
  scenarios.run(
    main.main,
    autostart: autostart,
    settings: options.command_line().words().list(),
    beside: fake_panels.run_panels,
    () => {
      udp_connect_to("sensor", 7000)
      scene()
    },
  )
}

// Sends a datagram, and gives the controller a tenth of a second to act on it.
pub fn send_datagram(bytes: [u8]) {
  expect write_bytes("sensor", bytes, 100ms).bytes().is_empty()
}

pub fn report(sequence: Int, level: Int) { send_datagram("LEVEL {sequence} {level}") }

// Unlike `report`, this lets no time pass.
pub fn send_report(sequence: Int, level: Int) {
  _ = write_bytes("sensor", "LEVEL {sequence} {level}", 0s)
}

// Sends a line to the console, and returns the reply.
pub fn ask(line: Str) -> Text { write_bytes("operator", "{line}\n", 2s).bytes().utf8_lossy() }

// Starts the controller again, with a new connection to its console.
pub fn restart(options: Options = Options {}) {
  close("operator")
  start(options.command_line().words().map(word => "{word}"))
}

// Starts the controller again, as a process that a test can send signals to.
pub fn restart_in_terminal(options: Options = Options {}) -> HostProcess {
  send_sigterm()
  start_command(options.command_line(), has_terminal: true)
}

pub fn shows(text: Str) -> Bool { ask("status").contains(text) }

// Each pump's state, in order, such as "running ready resting".
pub fn states() -> Text {
  ask("status")
    .lines()
    .filter_map(line => (try line.strip_prefix("pump ")).words().get(2))
    .join(" ")
}

pub fn alarms() -> List<Text> {
  ask("status").lines().filter_map(line => "{try line.strip_prefix("alarm ")}")
}
