// The controller of a sewage lift station. README.md describes its options and protocols.
import cli
import cores
import error
import net
import settings
import sockets
import system
import tasks
import server/listener
import server/mailbox
import ./console
import ./controller { Controller, Reports, Requests }
import ./links { Links }
import ./motors { Motors }
import ./output { Output, QueuedLog }
import ./panels { Panels }
import ./sensors
import ./set_points { Level, SetPoints, Stage }
import ./station { Settings, Station }
import ./storage { Storage }

const program_name: Literal = "alternator"

// Starts and stops the pumps of a lift station, and keeps their run hours even. Give --panel,
// --start and --stop once for each pump. Levels are in millimeters.
data Options {
  sensors: net.Address,            // the UDP address that level reports are sent to
  console: net.Port,               // the TCP port for operators, on this machine only
  data: cli.File,                  // the folder that keeps the hours and roles
  panel: List<settings.Peer>,      // the UDP address of pump 1's panel, then pump 2's, and so on
  start: List<Level>,              // the level that starts the lead, then the first lag, and so on
  stop: List<Level>,               // the levels that stop them, in the same order
  high_alarm: Level,               // the level that raises the alarm
  min_off: Duration,               // how long a pump has to stay off, such as 2m
  sensor_timeout: Duration = 30s,  // how long pumps may run on without a new report
  confirm_time: Duration?,         // fail a pump after this long with no RUNNING reply, 3s or more
}
  where start.size == panel.size and stop.size == panel.size,
    "give --panel, --start and --stop once for each pump",
    min_off > 0s, "--min-off has to be above 0",
    sensor_timeout > 0s, "--sensor-timeout has to be above 0",
    (confirm_time else 3s) >= 3s, "--confirm-time has to be at least 3s"

Options is cli.Cli

spec fn follows_options(chosen: Settings, options: Options) -> Bool {
  chosen.min_off == options.min_off
    and chosen.sensor_timeout == options.sensor_timeout
    and chosen.confirm_time == options.confirm_time
    and chosen.set_points.high_alarm == options.high_alarm
    and chosen.set_points.stages.size == options.panel.size
    and every i, stage in chosen.set_points.stages {
      stage.start == options.start[i] and stage.stop == options.stop[i]
    }
}

// The station runs on the settings that were given on the command line.
claim before Station.new(chosen, _, _) {
  any cli.read<Options>(_, _, _, _, _) returned options { follows_options(chosen, options) }
}

// There's no way around the claims on these functions, to command a pump, or begin or end a rest.
claim never uses Udp.write except [Panels.send]
claim never uses Panels.send except [Controller.send_commands]
claim never uses Station.note_stop_sent except [Controller.send_commands]
claim never uses Motors.note_stop_sent except [Station.note_stop_sent]
claim never uses Station.note_starts_tried except [Controller.send_commands]
claim never uses Motors.note_starts_tried except [Station.note_starts_tried]
claim never uses Controller.send_commands except [Controller.handle, Controller.shut_down]
claim never uses Station.handle except [Controller.handle, Controller.shut_down]
claim never uses Station.new except [Controller.load]
claim never uses storage.save_final except [Controller.shut_down]
claim never uses Udp.send
claim never uses Udp.reply

fn station_settings(options: Options) -> Settings {
  claim if succeeds { follows_options(result, options) }

  stages = List.filled_by(options.panel.size, i => Stage {
    start: options.start[i],
    stop: options.stop[i],
  })

  set_points = SetPoints.new(stages, options.high_alarm) catch invalid {
    fail cli.invalid(program_name, invalid.message)
  }

  Settings {
    set_points,
    min_off: options.min_off,
    sensor_timeout: options.sensor_timeout,
    confirm_time: options.confirm_time,
  }
}

// The listener shuts down when it's told of SIGTERM, so this tells it of SIGHUP in the same way.
data TermOrHangUp { hang_ups: read sockets.SignalQueue }

TermOrHangUp is net.Signal {
  fn wait_for_term(self) -> Signal.wait_for_term {
    (term, hang_up) = tasks.race(() => Signal.wait_for_term(), () => @hang_ups.next())
    if hang_up is none { term } else { :stop }
  }
}

// SIGTERM and SIGINT kill the program until something has waited for them. After that they're
// remembered, so the listener hears of one that came before it was ready.
fn catch_stop_signals() {
  _ = Signal.wait_for_term()
  _ = tasks.sleep(forever)
}

// Returns true after a signal to stop, and false if it couldn't listen or was canceled.
fn serve_console(port: net.Port) -> Bool {
  with Log = QueuedLog {} {
    has_listened = listener.serve(
      "127.0.0.1",
      port,
      console.options,
      number => output.print("console on 127.0.0.1:{number}"),
      connection => console.handle_connection(edit connection),
      console.send_goodbye,
    )
    has_listened and listener.is_stopping()
  }
}

fn run_station(options: Options, chosen: Settings) {
  // **Rule 5.** A call that reaches a disk can block this whole thread, and the pumps with it. The
  // log and the output may be files too.
  claim never uses files
  claim never uses Console
  claim never uses Log except [listener.serve]

  // The panels' sockets have to outlast the controller, for its last stops.
  with Links = links.new() {
    tasks.cancel_when(
      () => control_pumps(options, chosen),
      () => panels.keep_connected(options.panel, controller.repeat_commands),
    )
  }
}

fn control_pumps(options: Options, chosen: Settings) {
  // **Rule 8.** Nothing here waits for a panel's lookup, or can fail with it.
  claim never uses Udp.connect

  // **Rule 12.** Loading cancels the saved rest, so however the run ends, it saves it
  // again.
  claim after Controller.load(_) returned _ { Controller.shut_down called }

  // Loading comes first, since it waits until no other controller is using the data.
  var owner = Controller.load(chosen)
  socket = net.listen_udp(options.sensors.host, options.sensors.port) catch e {
    owner.shut_down()
    fail e
  }

  (_, was_told_to_stop, _) = tasks.race(
    () => owner.run(),
    () => serve_console(options.console),
    () => sensors.receive_reports(socket),
  )
  if not was_told_to_stop {
    fail error.other("the console or the sensors' socket failed")
  }
}

fn run_thread(thread: Int, options: Options, chosen: Settings) {
  // If the station fails, that cancels the other two, which still have their last writes to make.
  if thread == 1 { return as_cleanup(() => storage.serve(options.data.path())) }
  if thread == 2 { return as_cleanup(output.write_lines) }
  run_station(options, chosen) catch e {
    end_other_threads()
    fail e
  }

  end_other_threads()
}

fn end_other_threads() {
  Storage.close()
  output.close()
}

// The exit code is 2 for a bad option, 3 if the data is in use, 4 if it's damaged, and 1 for any
// other failure.
fn main() {
  system.private_file_modes()
  options = cli.read<Options>(program_name)
  chosen = station_settings(options)
  with Storage = mailbox.new(),
      Requests = mailbox.new(),
      Reports = controller.new_report_queue(),
      Output = output.new() {
    sockets.receive_signals([:hup], hang_ups => {
      tasks.cancel_when(() => {
        with Signal = TermOrHangUp { hang_ups } {
          cores.each(3, thread => run_thread(thread, options, chosen))
        }
      }, catch_stop_signals)
    })
  }
}
