// The way to each panel, which the controller shares with the task that keeps it open.
must not panic

import net
import ./roster { Pump, max_pumps }

// A panel is unreachable until this long after its last failure.
const recovery_time = 5s

pub shared port Links = LinkTable { set_socket, socket, note_failure, is_unreachable }

pub type LinkTable {
  sockets: [net.SocketId?; max_pumps] = [none; max_pumps],
  failed_at: [MonotonicTime?; max_pumps] = [none; max_pumps],
}

pub fn new() -> LinkTable { LinkTable {} }

pub fn LinkTable.set_socket(edit self, pump: Pump, socket: net.SocketId?) {
  @sockets[pump] = socket
}

pub fn LinkTable.socket(self, pump: Pump) -> net.SocketId? { @sockets[pump] }

pub fn LinkTable.note_failure(edit self, pump: Pump, now: MonotonicTime) { @failed_at[pump] = now }

pub fn LinkTable.is_unreachable(self, pump: Pump, now: MonotonicTime) -> Bool {
  @failed_at[pump] is some(time) and now - time < recovery_time
}
