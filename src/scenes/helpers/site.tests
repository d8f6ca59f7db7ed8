// What surrounds the controller in a scene: its options, a sensor and an operator.
import server/scenarios {
  HostProcess, close, send_sigterm, start, start_command, udp_connect_to, write_bytes,
}
import /src/main
import ./fake_panels

pub const two_pumps = """
  --sensors 127.0.0.1:7000 --console 8090 --data data --high-alarm 2500 --min-off 10s
  --panel 127.0.0.1:9001 --start 1000 --stop 400
  --panel 127.0.0.1:9002 --start 1500 --stop 700
  """

pub const three_pumps: Text = "{two_pumps} --panel 127.0.0.1:9003 --start 2000 --stop 1100"
pub const four_pumps: Text = "{three_pumps} --panel 127.0.0.1:9004 --start 2200 --stop 1200"

pub fn run(options: Str = three_pumps, autostart: Bool = true, scene: fn()) {
  scenarios.run(
    main.main,
    autostart: autostart,
    settings: options.words().list(),
    beside: fake_panels.run_panels,
    () => {
      udp_connect_to("sensor", 7000)
      scene()
    },
  )
}

// Sends a datagram, and gives the controller a tenth of a second to act on it.
pub fn send_datagram(bytes: [u8]) {
  expect write_bytes("sensor", bytes, 100ms).bytes().is_empty()
}

pub fn report(sequence: Int, level: Int) { send_datagram("LEVEL {sequence} {level}") }

// Unlike `report`, this lets no time pass.
pub fn send_report(sequence: Int, level: Int) {
  _ = write_bytes("sensor", "LEVEL {sequence} {level}", 0s)
}

// Sends a line to the console, and returns the reply.
pub fn ask(line: Str) -> Text { write_bytes("operator", "{line}\n", 2s).bytes().utf8_lossy() }

// Starts the controller again, with a new connection to its console.
pub fn restart(options: Str = three_pumps) {
  close("operator")
  start(options.words().map(word => "{word}"))
}

// Starts the controller again, as a process that a test can send signals to.
pub fn restart_in_terminal(options: Str = three_pumps) -> HostProcess {
  send_sigterm()
  start_command(options.replace("\n", " "), has_terminal: true)
}

pub fn shows(text: Str) -> Bool { ask("status").contains(text) }

// Each pump's state, in order, such as "running ready resting".
pub fn states() -> Text {
  ask("status")
    .lines()
    .filter_map(line => (try line.strip_prefix("pump ")).words().get(2))
    .join(" ")
}

pub fn alarms() -> List<Text> {
  ask("status").lines().filter_map(line => "{try line.strip_prefix("alarm ")}")
}
