// Sends commands to the pumps' panels. Each is one datagram, such as `START 2 5f0c81e7 1041`.
import codec
import error
import net
import settings
import tasks
import ./links { Links }
import ./output
import ./roster { Pump, max_pumps }

// A socket that's backed up mustn't hold up the other pumps.
const send_limit = 100ms

// No datagram is larger. If Stet had to drop one, it would write to the log from this thread.
pub const max_datagram_size = 65_535

pub table Order | word: Str {
  start         | "START"
  stop          | "STOP"
}

pub type Panels {
  sockets: List<net.Socket>,

  // Together these let a panel ignore a command that a later one overtook. The session is new at
  // each start, so the count doesn't have to be saved.
  session: Text,
  count: Int = 0,

  pub readonly is_unsent: [Bool; max_pumps] = [false; max_pumps],  // of each pump's latest command
  alarmed: List<Pump> = [],  // those that the log last gave as unreachable
}

pub fn Panels.connect(addresses: [settings.Peer]) -> Panels {
  var sockets = List<net.Socket>()
  for i, address in addresses {
    :ok(socket) = Udp.connect(address.host, address.port)
      else fail error.other("there's no route to the panel of pump {i + 1}")
    sockets.push(socket)
  }

  Panels { sockets, session: codec.hex(Random.bytes(4)) }
}

// Returns whether the command left this machine.
pub fn Panels.send(edit self, pump: Pump, order: Order) -> Bool {
  claim result == Udp.write returned :sent
  claim every other in 0..max_pumps {
    @is_unsent[other] == if other == pump { not result } else { (old @is_unsent)[other] }
  }

  claim @count == old @count + 1 and @session == old @session
  claim before Udp.write(_, datagram) {
    spec word = if order is :start { "START" } else { "STOP" }
    datagram == "{word} {pump + 1} {old @session} {old @count + 1}\n".bytes
  }

  @count += 1
  command = "{order.word} {roster.number(pump)} {@session} {@count}\n"
  has_left = tasks.limit_waits(send_limit, () => write(pump, @sockets[pump], command))
  if not has_left { note_failure(pump) }
  @is_unsent[pump] = not has_left
  has_left
}

fn write(pump: Pump, socket: net.Socket, command: Str) -> Bool {
  var answer = Udp.write(socket, command)

  // That's news of an earlier datagram that bounced, which came in place of sending this one.
  if answer is :refused {
    note_failure(pump)
    answer = Udp.write(socket, command)
  }

  // If it has bounced already, an operator who is waiting for this stop has to be told.
  var ignored = List<u8>()
  if Udp.receive_now(socket, edit ignored, max_datagram_size) is :refused { note_failure(pump) }
  answer is :sent
}

fn note_failure(pump: Pump) { Links.note_failure(pump, Clock.monotonic()) }

pub fn Panels.socket_ids(self) -> List<net.SocketId> { @sockets.map(socket => socket.id()) }

// Notes each bounce as it arrives, until it's canceled or the socket fails. Panels send no replies.
pub fn watch_for_bounces(pump: Pump, socket: net.Socket) {
  loop {
    var ignored = List<u8>()
    match Udp.receive(socket, edit ignored, max_datagram_size) {
      :ok(_, _) | :timed_out => {}
      :refused => note_failure(pump)
      :closed | :canceled | :malformed => return
    }
  }
}

// Returns the pumps whose panels are unreachable, in order, and logs what has changed.
pub fn Panels.check_alarms(edit self) -> List<Pump> {
  now = Clock.monotonic()
  var unreachable = List<Pump>()
  for pump in 0..max_pumps {
    number = roster.number(pump)
    if Links.is_unreachable(pump, now) {
      unreachable.push(pump)
      if not @alarmed.has(pump) {
        output.log("alarm: the panel of pump {number} is unreachable")
      }
    } else if @alarmed.has(pump) {
      output.log("the panel of pump {number} is no longer unreachable")
    }
  }

  @alarmed = unreachable
  unreachable
}
