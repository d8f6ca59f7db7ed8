// What surrounds the controller in a scene: its options and runs, a sensor and an operator.
import unix
import server/scenarios {
  Checkpoint, CommandResult, HostProcess, power_loss, run_command, start_command, udp_connect_to,
  wait, write_bytes,
}
import /src/main
import ./fake_panels

// ## Options

// The --start and --stop of the lead, and then of each lag.
const stages = [(1000, 400), (1500, 700), (2000, 1100), (2200, 1200)]

// The ways in which one scene's command line differs from another's.
pub data Options {
  pumps: Int = 3,
  min_off: Duration = 10s,
  sensor_timeout: Duration? = none,
  confirm_time: Duration? = none,
  misnamed_panel: Int? = none,  // the pump whose panel is given by a name that doesn't exist
}

pub const confirming: Options = Options { confirm_time: 3s }

pub fn Options.command_line(self) -> Text {
  var line = "--sensors 127.0.0.1:7000 --console 8090 --data data --high-alarm 2500"
  line.add(" --min-off {@min_off}")
  if @sensor_timeout is some(time) { line.add(" --sensor-timeout {time}") }
  if @confirm_time is some(time) { line.add(" --confirm-time {time}") }
  for i, stage in stages[..@pumps] {
    host = if @misnamed_panel == i + 1 { "panel.invalid" } else { "127.0.0.1" }
    line.add(" --panel {host}:{9001 + i} --start {stage.0} --stop {stage.1}")
  }

  line
}

// ## Scenes

// Begins the scene with a new controller whose console has just come up.
pub fn run(options: Options = Options {}, scene: fn()) {
  run_on_machine(options, is_supervised: false, () => {
    restart(options)
    scene()
  })
}

// Sets up the sensor and the panels. `simulate` needs a supervised controller, which is started at
// once and again after each crash. It would delay any other as it does the test's own tasks. But a
// supervised one can't be sent signals, so other scenes start their own.
pub fn run_on_machine(options: Options = Options {}, is_supervised: Bool = false, scene: fn()) {
  scenarios.run(
    main.main,
    autostart: is_supervised,
    settings: options.command_line().words().list(),
    beside: fake_panels.run_panels,
    () => {
      udp_connect_to("sensor", 7000)
      scene()
    },
  )
}

// Begins the scene with every pump rested.
pub fn with_rested_pumps(options: Options = Options {}, scene: fn()) {
  run(options, () => {
    wait(12s)
    expect states() == "ready ready ready"
    scene()
  })
}

// Begins the scene with the controller down, and every pump's rest saved.
pub fn with_saved_rest(options: Options = Options {}, scene: fn()) {
  with_rested_pumps(options, () => {
    shut_down()
    scene()
  })
}

// ## Ending and starting the controller

pub shared port Runs = RunList { add, all }

pub data RunList { processes: List<HostProcess> = [] }

pub fn RunList.add(edit self, process: HostProcess) { @processes.push(process) }

pub fn RunList.all(self) -> List<HostProcess> { @processes }

// The run that was started last.
pub fn controller() -> HostProcess { Runs.all().last() else panic("one has been started") }

pub type Ending = signal | crash | power_cut

pub fn end(ending: Ending) {
  match ending {
    :signal => shut_down()
    :crash => controller().signal(:kill)
    :power_cut => power_loss()
  }

  expect controller().wait_for_exit(1s) is not none
}

// Sends a signal, after which the controller has to exit with 0 within the limit.
pub fn shut_down(signal: unix.SignalKind = :term, limit: Duration = 30s) {
  controller().signal(signal)
  expect controller().wait_for_exit(limit) == 0
}

// Starts the controller, and lets no time pass.
pub fn launch(options: Options = Options {}, has_terminal: Bool = false) {
  Runs.add(start_command(options.command_line(), has_terminal: has_terminal))
}

// Shuts the controller down if it's running, starts it, and waits for its console.
pub fn restart(options: Options = Options {}) {
  if Runs.all().last() is some(process) and process.exit_code() is none { shut_down() }
  launch(options)
  deadline = Clock.monotonic() + 10s
  while not controller().stdout().contains("console on") {
    expect Clock.monotonic() < deadline
    wait(20ms)
  }
}

// For a start that's expected to fail.
pub fn try_to_start(options: Options = Options {}) -> CommandResult {
  run_command(options.command_line())
}

// ## The sensor

// Sends a datagram, and gives the controller a tenth of a second to act on it.
pub fn send_datagram(bytes: [u8]) {
  expect write_bytes("sensor", bytes, 100ms).bytes().is_empty()
}

pub fn report(sequence: Int, level: Int) { send_datagram("LEVEL {sequence} {level}") }

// Unlike `report`, this lets no time pass.
pub fn send_report(sequence: Int, level: Int) {
  _ = write_bytes("sensor", "LEVEL {sequence} {level}", 0s)
}

// ## The operator

// The name of the connection that `ask` uses, which is new for each run.
pub fn operator() -> Text { "operator of run {Runs.all().size}" }

// Sends a line to the console, and returns the reply.
pub fn ask(line: Str) -> Text { write_bytes(operator(), "{line}\n", 2s).bytes().utf8_lossy() }

pub fn shows(text: Str) -> Bool { ask("status").contains(text) }

// Each pump's state, in order, such as "running ready resting".
pub fn states() -> Text {
  ask("status")
    .lines()
    .filter_map(line => (try line.strip_prefix("pump ")).words().get(2))
    .join(" ")
}

pub fn alarms() -> List<Text> {
  ask("status").lines().filter_map(line => "{try line.strip_prefix("alarm ")}")
}

// The lines that have this text, of all that any run has logged.
pub fn logged(text: Str) -> List<Text> {
  Checkpoint {}.log_lines().filter(line => line.contains(text))
}
