// The way to each panel, which the controller shares with the task that keeps it open.
must not panic

import net
import tasks
import ./replies { Exchange, Message, Reply }
import ./roster { Pump, max_pumps }

// A panel is unreachable until this long after its last failure.
const recovery_time = 5s

const reply_accepted = tasks.Notify.new()

pub shared port Links = LinkTable {
  set_socket,
  socket,
  note_failure,
  is_unreachable,
  note_command,
  offer,
  has_replies,
  has_every_answer,
  take_replies,
}

pub type LinkTable {
  sockets: [net.SocketId?; max_pumps] = [none; max_pumps],
  failed_at: [MonotonicTime?; max_pumps] = [none; max_pumps],
  exchanges: [Exchange; max_pumps] = [Exchange.new(); max_pumps],

  // In the order that they arrived. Only accepted replies wait, so a flood from one panel takes no
  // room, and can't crowd out another's.
  waiting: List<Reply> = [],
}

pub fn new() -> LinkTable { LinkTable {} }

pub fn LinkTable.set_socket(edit self, pump: Pump, socket: net.SocketId?) {
  @sockets[pump] = socket
}

pub fn LinkTable.socket(self, pump: Pump) -> net.SocketId? { @sockets[pump] }

pub fn LinkTable.note_failure(edit self, pump: Pump, now: MonotonicTime) { @failed_at[pump] = now }

pub fn LinkTable.is_unreachable(self, pump: Pump, now: MonotonicTime) -> Bool {
  @failed_at[pump] is some(time) and now - time < recovery_time
}

pub fn LinkTable.note_command(edit self, pump: Pump, is_start: Bool, session: Str, count: Int) {
  @exchanges[pump].note_command(is_start, session, count)
}

pub fn LinkTable.offer(edit self, pump: Pump, message: Message, now: MonotonicTime) {
  reply = @exchanges[pump].accept(pump, message, now) else return
  @waiting.push(reply)
  reply_accepted.wake_all()
}

pub fn LinkTable.has_replies(self) -> Bool { not @waiting.is_empty() }

// Whether each panel has answered its latest command. No more replies can then be accepted.
pub fn LinkTable.has_every_answer(self) -> Bool {
  @exchanges.all(exchange => exchange.last_accepted == exchange.last_sent)
}

pub fn LinkTable.take_replies(edit self) -> List<Reply> { replace(edit @waiting, []) }

// The pumps whose panels are unreachable, in order.
pub fn unreachable_pumps() -> List<Pump> {
  now = Clock.monotonic()
  var unreachable = List<Pump>()
  for pump in 0..max_pumps {
    if Links.is_unreachable(pump, now) { unreachable.push(pump) }
  }

  unreachable
}

// Returns false if it's canceled.
pub fn wait_for_reply() -> Bool { reply_accepted.wait_until(() => Links.has_replies()) }

pub fn wait_for_every_answer(timeout: Duration) {
  _ = reply_accepted.wait_until(timeout, () => Links.has_every_answer())
}
