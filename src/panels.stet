// Sends commands to the pumps' panels, and receives their replies. Each command is one datagram,
// such as `START 2 5f0c81e7 1041`.
import codec
import net
import settings
import tasks
import ./datagrams { max_datagram_size }
import ./links { Links }
import ./replies
import ./roster { Pump }

// A socket that's backed up mustn't hold up the other pumps.
const send_limit = 100ms

// A name takes a moment to look up. Without this, every start would raise an alarm.
const first_lookup_time = 1s

const lookup_retry_interval = 2s

pub table Order | word: Str {
  start         | "START"
  stop          | "STOP"
}

pub type Panels {
  started_at: MonotonicTime,

  // Together these let a panel ignore a command that a later one overtook. The session is new at
  // each start, so the count doesn't have to be saved.
  session: Text,
  count: Int = 0,
}

pub fn Panels.new() -> Panels {
  Panels { session: codec.hex(Random.bytes(4)), started_at: Clock.monotonic() }
}

// Returns whether the command left this machine.
pub fn Panels.send(edit self, pump: Pump, order: Order) -> Bool {
  claim result == Udp.write returned :sent
  claim @count == old @count + 1 and @session == old @session
  claim before Udp.write(_, datagram) {
    spec word = if order is :start { "START" } else { "STOP" }
    datagram == "{word} {pump + 1} {old @session} {old @count + 1}\n".bytes
  }

  @count += 1
  command = "{order.word} {roster.number(pump)} {@session} {@count}\n"
  socket = Links.socket(pump) else {
    if Clock.monotonic() - @started_at >= first_lookup_time { note_failure(pump) }
    return false
  }

  // The reply may be back before the write returns.
  Links.note_command(pump, order is :start, @session, @count)

  // A write that a shutdown cut short would look like the panel's failure.
  has_left = tasks.uncanceled(send_limit, () => write(pump, socket, command))
  if not has_left { note_failure(pump) }
  has_left
}

fn write(pump: Pump, socket: net.Socket, command: Str) -> Bool {
  var answer = Udp.write(socket, command)

  // That's news of an earlier datagram that bounced, which came in place of sending this one.
  if answer is :refused {
    note_failure(pump)
    answer = Udp.write(socket, command)
  }

  // If it has bounced already, an operator who is waiting for this stop has to be told.
  var datagram = List<u8>()
  match Udp.receive_now(socket, edit datagram, max_datagram_size) {
    :ok(_, _) => note_datagram(pump, datagram)
    :refused => note_failure(pump)
    else => {}
  }

  answer is :sent
}

// A panel's socket is connected, so it hears from nobody else.
fn note_datagram(pump: Pump, datagram: [u8]) {
  message = replies.parse(datagram) else return
  Links.offer(pump, message, Clock.monotonic())
}

fn note_failure(pump: Pump) { Links.note_failure(pump, Clock.monotonic()) }

// Keeps a socket open to each panel until it's canceled. Each has a task of its own, so that
// nothing else waits for its lookup.
pub fn keep_connected(addresses: [settings.Peer], on_connected: concurrent fn()) {
  tasks.each_index(addresses.size, pump => keep_one_connected(pump, addresses[pump], on_connected))
}

fn keep_one_connected(pump: Pump, address: settings.Peer, on_connected: fn()) {
  loop {
    if Udp.connect(address.host, address.port) is :ok(socket) {
      Links.set_socket(pump, socket.id())
      on_connected()
      listen(pump, socket)
      Links.set_socket(pump, none)
    }

    note_failure(pump)
    if tasks.sleep(lookup_retry_interval) is not :woke { return }
  }
}

// Notes each reply or bounce as it arrives, until it's canceled or the socket fails.
fn listen(pump: Pump, socket: net.Socket) {
  loop {
    var datagram = List<u8>()
    match Udp.receive(socket, edit datagram, max_datagram_size) {
      :ok(_, _) => note_datagram(pump, datagram)
      :timed_out => {}
      :refused => note_failure(pump)
      :closed | :canceled | :malformed => return
    }
  }
}
