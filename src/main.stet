// The controller of a sewage lift station. README.md describes its options and protocols.
import cli
import cores
import system
import server/mailbox
import ./command_line { Options, follows_options }
import ./controller { Controller, Reports, Requests }
import ./motors { Motors }
import ./output { Output }
import ./panels { Panels }
import ./pumping
import ./signals
import ./station { Settings, Station }
import ./storage { Storage }

// The station runs on the settings that were given on the command line.
claim before Station.new(settings, _, _) {
  any cli.read<Options>(_, _, _, _, _) returned options { follows_options(settings, options) }
}

// There's no way around the claims on these functions, to command a pump, or begin or end a rest.
claim never uses Udp.write except [Panels.send]
claim never uses Panels.send except [Controller.send_commands]
claim never uses Station.note_stop_sent except [Controller.send_commands]
claim never uses Motors.note_stop_sent except [Station.note_stop_sent]
claim never uses Station.note_starts_tried except [Controller.send_commands]
claim never uses Motors.note_starts_tried except [Station.note_starts_tried]
claim never uses Controller.send_commands except [Controller.handle, Controller.shut_down]
claim never uses Station.handle except [Controller.handle, Controller.shut_down]
claim never uses Station.new except [Controller.load]
claim never uses storage.save_final except [Controller.shut_down]
claim never uses Udp.send
claim never uses Udp.reply

// A write to a disk that has hung blocks its whole thread, so the pumps share theirs with none.
type Thread = pumping | storage | output

// The exit code is 2 for a bad option, 3 if the data is in use, 4 if it's damaged, and 1 for any
// other failure.
fn main() {
  system.private_file_modes()
  options = cli.read<Options>(command_line.program_name)
  settings = command_line.station_settings(options)
  signals.catch_stops(stop_signals => {
    with Signal = stop_signals,
        Storage = mailbox.new(),
        Requests = mailbox.new(),
        Reports = controller.new_report_queue(),
        Output = output.new() {
      cores.each(Thread.all.size, i => run_thread(Thread.all[i], options, settings))
    }
  })
}

fn run_thread(thread: Thread, options: Options, settings: Settings) {
  match thread {
    :pumping => {
      pumping.run(options, settings) catch e {
        end_other_threads()
        fail e
      }

      end_other_threads()
    }

    // If the pumping fails, that cancels these two, which still have their last writes to make.
    :storage => as_cleanup(() => storage.serve(options.data.path()))
    :output => as_cleanup(output.write_lines)
  }
}

fn end_other_threads() {
  Storage.close()
  output.close()
}
