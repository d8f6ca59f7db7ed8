// Receives level reports. Each is one datagram, such as `LEVEL 1041 1250`, and gets no reply.
import net
import ./controller
import ./datagrams { max_datagram_size }
import ./station { Report }

const max_report_size = 256

fn parse_report(datagram: [u8]) -> Report? {
  if datagram.size > max_report_size { return none }
  ["LEVEL", sequence, level] = (try datagram.utf8()).words().list()[..] else return none
  Report { sequence: try sequence.to_u64(), level: try level.to_int() }
}

// Runs until it's canceled or the socket fails. It ignores a datagram that isn't a report.
pub fn receive_reports(socket: net.Socket) {
  loop {
    var datagram = List<u8>()
    match Udp.receive(socket, edit datagram, max_datagram_size) {
      :ok(_, _) => {}
      :refused | :timed_out => continue
      :closed | :canceled | :malformed => return
    }

    report = parse_report(datagram) else continue
    if not controller.queue_report(report) { return }
  }
}

test "every report reads back" (report: Report) {
  expect parse_report("LEVEL {report.sequence} {report.level}{each("", "\n", "\r\n")}") == report
}

test "anything else isn't a report" {
  text = each(
    "",
    "LEVEL 1",
    "LEVEL 1 2 3",
    "level 1 2",
    "LEVEL -1 2",
    "LEVEL 1 2.5",
    "LEVEL 18446744073709551616 2",
    "LEVEL 1 9223372036854775808",
  )
  expect parse_report(text) is none
  expect parse_report([0xff, 0xfe]) is none
}
