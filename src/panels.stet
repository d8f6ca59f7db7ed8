// Sends commands to the pumps' panels. Each is one datagram, such as `START 2 5f0c81e7 1041`.
import codec
import error
import net
import settings
import tasks
import ./roster { Pump }

// A socket that's backed up mustn't hold up the other pumps.
const send_limit = 100ms

pub table Order | word: Str {
  start         | "START"
  stop          | "STOP"
}

pub type Panels {
  sockets: List<net.Socket>,

  // Together these let a panel ignore a command that a later one overtook. The session is new at
  // each start, so the count doesn't have to be saved.
  session: Text,
  count: Int = 0,
}

pub fn Panels.connect(addresses: [settings.Peer]) -> Panels {
  var sockets = List<net.Socket>()
  for i, address in addresses {
    :ok(socket) = Udp.connect(address.host, address.port)
      else fail error.other("there's no route to the panel of pump {i + 1}")
    sockets.push(socket)
  }

  Panels { sockets, session: codec.hex(Random.bytes(4)) }
}

// Returns whether the command left this machine.
pub fn Panels.send(edit self, pump: Pump, order: Order) -> Bool {
  claim result == Udp.write returned :sent
  claim @count == old @count + 1 and @session == old @session
  claim before Udp.write(_, datagram) {
    spec word = if order is :start { "START" } else { "STOP" }
    datagram == "{word} {pump + 1} {old @session} {old @count + 1}\n".bytes
  }

  @count += 1
  command = "{order.word} {roster.number(pump)} {@session} {@count}\n"
  tasks.limit_waits(send_limit, () => {
    match Udp.write(@sockets[pump], command) {
      :sent => true

      // That's news of an earlier datagram that bounced, which came in place of sending this one.
      :refused => Udp.write(@sockets[pump], command) is :sent
      else => false
    }
  })
}
