// The operators' console, which answers one command on each line.
import net
import tasks
import server/listener
import ./controller { Status }
import ./output
import ./roster { Pump, Roster }
import ./station { Station }

const max_line_size = 256

pub const options: listener.Options = listener.Options {
  max_connections: 64,
  files_per_connection: 0,
  idle_timeout: 10m,
  shutdown_timeout: 4s,
  limits: tasks.Limits { cpu: :per_slice(10s), memory: 1 << 20 },
}

type Command =
  | status
  | set_out_for_service(number: Int, is_out: Bool)
  | clear(number: Int)
  | reset_sequence

fn parse_command(line: [u8]) -> Command? {
  match (try line.utf8()).words().list() {
    ["status"] => :status
    ["out", number] => :set_out_for_service(try number.parse_digits(10), true)
    ["in", number] => :set_out_for_service(try number.parse_digits(10), false)
    ["clear", number] => :clear(try number.parse_digits(10))
    ["reset-sequence"] => :reset_sequence
    else => none
  }
}

pub fn handle_connection(edit connection: listener.Connection) {
  loop {
    connection.mark_idle()
    line = connection.read_line(max_line_size)

    // A bad line closes the connection, since the client may be speaking some other protocol.
    command = parse_command(line) else return connection.send("error unknown command\n")
    reply = run_command(command) catch _ { "error shutting down" }
    connection.send("{reply}\n")
  }
}

fn run_command(command: Command) -> Text {
  // **Rule 9.**
  claim if succeeds and command is :set_out_for_service(number, true) and result == "ok" {
    any controller.submit(event) returned status {
      event is :set_out_for_service(pump, true) and pump == number - 1 and status.was_sent[pump]
    }
  }

  match command {
    :status => "{describe_status(controller.status())}ok"
    :set_out_for_service(number, is_out) => {
      pump = controller.status().station.roster.find(number) else return "error no such pump"
      status = controller.submit(:set_out_for_service(pump, is_out))
      output.log(
        if is_out { "pump {number} is out for service" } else { "pump {number} is in service" }
      )
      is_unreachable = not status.was_sent[pump] or status.unreachable.has(pump)
      confirmation(status.is_saved, is_out and is_unreachable)
    }
    :clear(number) => {
      pump = controller.status().station.roster.find(number) else return "error no such pump"
      confirmation(controller.submit(:clear(pump)).is_saved, false)
    }
    :reset_sequence => {
      status = controller.submit(:reset_sequence)
      output.log("the sequence number was reset")
      confirmation(status.is_saved, false)
    }
  }
}

table confirmation(is_saved: Bool, is_stop_in_doubt: Bool) -> Str {
  true  | false => "ok"
  false | false => "error done but not saved"
  true  | true  => "error done but panel unreachable"
  false | true  => "error done but not saved and panel unreachable"
}

pub fn send_goodbye(socket: net.Conn, reason: listener.EndReason) {
  match reason {
    :full => _ = Net.write(socket, "error too many connections\n")
    :too_long => _ = Net.write(socket, "error line too long\n")
    :draining | :idle | :stopped(_) | :closed | :aborted => {}
  }
}

fn describe_status(status: Status) -> Text {
  station = status.station
  level = if station.level() is some(known) { "{known}" } else { "unknown" }
  sequence = if station.last_sequence is some(last) { "{last}" } else { "none" }
  var lines = "level {level}\nsequence {sequence}\ncalled-for {station.pumps_called_for()}\n"
  for pump in 0..station.roster.pump_count { lines.add("{describe_pump(station, pump)}\n") }

  if station.is_at_high_alarm() { lines.add("alarm high-level\n") }
  if station.level() is none { lines.add("alarm no-level\n") }
  if not status.is_saved { lines.add("alarm not-saved\n") }
  for pump in status.unreachable { lines.add("alarm no-panel {roster.number(pump)}\n") }

  for pump in 0..station.roster.pump_count {
    if station.roster.fault(pump) is some(fault) {
      lines.add("alarm {fault.name} {roster.number(pump)}\n")
    }
  }

  for pump in 0..station.roster.pump_count {
    if station.is_still_running[pump] { lines.add("alarm still-running {roster.number(pump)}\n") }
  }

  lines
}

fn describe_pump(station: Station, pump: Pump) -> Text {
  role = describe_role(station.roster, pump)
  hours = format_hours(station.roster.records[pump].run_time)
  "pump {roster.number(pump)} {role} {describe_motor(station, pump)} {hours}"
}

fn describe_role(pumps: Roster, pump: Pump) -> Str {
  if pumps.records[pump].is_out_for_service { return "out" }
  if pumps.fault(pump) is some(fault) { return fault.name }
  if pumps.lead == pump { "lead" } else { "lag" }
}

fn describe_motor(station: Station, pump: Pump) -> Str {
  if station.motors.chosen.has(pump) { return "running" }
  if station.motors.is_rested(pump, station.now) { "ready" } else { "resting" }
}

fn format_hours(time: Duration) -> Text {
  seconds = time.seconds()
  "{seconds / 3600}:{(seconds / 60 % 60).zero_pad(2)}:{(seconds % 60).zero_pad(2)}"
}

expect format_hours(0s) == "0:00:00"
expect format_hours(1234h + 5m + 6.9s) == "1234:05:06"
