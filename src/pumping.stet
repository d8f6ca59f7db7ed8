// One run of the station: the controller, the console, the sensors and the panels, on one thread.
import error
import net
import tasks
import server/listener
import ./command_line { Options }
import ./console
import ./controller { Controller }
import ./links { Links }
import ./output { QueuedLog }
import ./panels
import ./sensors
import ./station { Settings }

pub fn run(options: Options, settings: Settings) {
  // **Rule 5.** A call that reaches a disk can block this whole thread, and the pumps with it. The
  // log and the output may be files too.
  claim never uses files
  claim never uses Console
  claim never uses Log except [listener.serve]

  // The panels' sockets have to outlast the controller, for its last stops.
  with Links = links.new() {
    tasks.cancel_when(
      () => control_pumps(options, settings),
      () => panels.keep_connected(options.panel, controller.repeat_commands),
    )
  }
}

fn control_pumps(options: Options, settings: Settings) {
  // **Rule 8.** Nothing here waits for a panel's lookup, or can fail with it.
  claim never uses Udp.connect

  // **Rule 12.** Loading cancels the saved rest, so however the run ends, it saves it again.
  claim after Controller.load(_) returned _ { Controller.shut_down called }

  // Loading comes first, since it waits until no other controller is using the data.
  var owner = Controller.load(settings)
  socket = net.listen_udp(options.sensors.host, options.sensors.port) catch e {
    owner.shut_down()
    fail e
  }

  (_, was_told_to_stop, _) = tasks.race(
    () => owner.run(),
    () => serve_console(options.console),
    () => sensors.receive_reports(socket),
  )
  if not was_told_to_stop {
    fail error.other("the console or the sensors' socket failed")
  }
}

// Returns true after a signal to stop, and false if it couldn't listen or was canceled.
fn serve_console(port: net.Port) -> Bool {
  with Log = QueuedLog {} {
    has_listened = listener.serve(
      "127.0.0.1",
      port,
      console.options,
      number => output.print("console on 127.0.0.1:{number}"),
      connection => console.handle_connection(edit connection),
      console.send_goodbye,
    )
    has_listened and listener.is_stopping()
  }
}
