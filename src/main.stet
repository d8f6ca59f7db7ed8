// The controller of a sewage lift station. README.md describes its options and protocols.
import cli
import net
import settings
import system
import tasks
import server/listener
import ./console
import ./roster { PumpCount, Roster }

// Starts and stops the pumps of a lift station, and keeps their run hours even.
data Options {
  console: net.Port,           // the TCP port for operators, on this machine only
  panel: List<settings.Peer>,  // where a pump's commands go, once for each pump in order
}

Options is cli.Cli

// The exit code is 2 for a bad option, and 1 for any other failure.
fn main() {
  system.private_file_modes()
  options = cli.read<Options>("alternator")
  pump_count = PumpCount.of(options.panel.size)
    else fail cli.invalid("alternator", "give --panel once for each of two to four pumps")
  pumps = Roster.new(pump_count)
  has_listened = listener.serve(
    "127.0.0.1",
    options.console,
    console.options,
    port => Console.line("console on 127.0.0.1:{port}"),
    connection => console.handle_connection(edit connection, pumps),
    console.send_goodbye,
  )
  if not has_listened { tasks.quit(1) }
}
