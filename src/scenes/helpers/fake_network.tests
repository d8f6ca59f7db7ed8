// The controller's way out to the network, which a test can break for some of its commands.
import net
import tasks
import /src/datagrams { max_datagram_size }

pub shared port Network = FakeNetwork {
  fail_next,
  take_failure,
  delay_writes,
  write_delay,
  delay_bounces,
  bounce_delay,
  stall_receivers,
  receiver_stall,
  note_failure,
  last_failure,
  set_lookup,
  lookup,
}

// How an attempt to open a panel's socket ends, and how long that takes.
pub data Lookup { end: LookupEnd = :found, time: Duration = 0s }
pub type LookupEnd = found | refused(net.NotConnected) | denied | too_many

pub data FakeNetwork {
  prefix: Text = "",
  answer: Udp.write = :sent,
  count: Int = 0,
  write_time: Duration = 0s,
  round_trip: Duration = 0s,
  stall: Duration = 0s,
  failed_at: MonotonicTime = MonotonicTime.distant_past(),
  lookups: Map<Int, Lookup> = Map(),
}

pub fn FakeNetwork.fail_next(edit self, count: Int, prefix: Str, answer: Udp.write) {
  self = FakeNetwork { ..self, prefix, answer, count }
}

pub fn FakeNetwork.take_failure(edit self, datagram: [u8]) -> Udp.write? {
  if @count == 0 or not datagram.starts_with(@prefix) { return none }
  @count -= 1
  @answer
}

// Has each command wait for room in its socket.
pub fn FakeNetwork.delay_writes(edit self, time: Duration) { @write_time = time }

pub fn FakeNetwork.write_delay(self) -> Duration { @write_time }

// On the simulated network, as within one machine, a datagram bounces the moment that it's sent.
pub fn FakeNetwork.delay_bounces(edit self, time: Duration) { @round_trip = time }

pub fn FakeNetwork.bounce_delay(self) -> Duration { @round_trip }

// Leaves datagrams waiting in their sockets, as a busy thread would.
pub fn FakeNetwork.stall_receivers(edit self, time: Duration) { @stall = time }

pub fn FakeNetwork.receiver_stall(self) -> Duration { @stall }

pub fn FakeNetwork.note_failure(edit self, now: MonotonicTime) { @failed_at = now }

// When the controller was last told that a command had bounced, or couldn't be sent.
pub fn FakeNetwork.last_failure(self) -> MonotonicTime { @failed_at }

pub fn FakeNetwork.set_lookup(edit self, pump: Int, lookup: Lookup) {
  @lookups[9000 + pump] = lookup
}

pub fn FakeNetwork.lookup(self, port: Int) -> Lookup { @lookups.get(port) else Lookup {} }

pub data BreakableUdp {}

pub BreakableUdp is Udp {
  forward listen, send, reply, reply_all, close
  forward connect_public, write_all, send_public

  fn connect(self, host: net.Host, port: net.Port) -> Udp.connect {
    lookup = Network.lookup(Int(port))
    if lookup.time > 0s and tasks.sleep(lookup.time) is not :woke { return :timed_out }
    match lookup.end {
      :found => Udp.connect(host, port)
      :refused(reason) => :refused(reason)
      :denied => :denied
      :too_many => :too_many
    }
  }

  fn write(self, socket: net.Socket, bytes: [u8]) -> Udp.write {
    if Network.write_delay() > 0s and tasks.sleep(Network.write_delay()) is not :woke {
      return :canceled
    }

    answer = Network.take_failure(bytes) else return Udp.write(socket, bytes)
    if answer is :timed_out { _ = tasks.sleep(10s) }
    if answer is not :sent { Network.note_failure(Clock.monotonic()) }
    answer
  }

  fn receive(self, socket: net.Socket, edit into: List<u8>, max_bytes: Int) -> Udp.receive {
    is_controller = max_bytes == max_datagram_size  // The simulated panels come here too.
    if is_controller and Network.receiver_stall() > 0s { _ = tasks.sleep(Network.receiver_stall()) }
    answer = Udp.receive(socket, edit into, max_bytes)
    if answer is :refused {
      _ = tasks.sleep(Network.bounce_delay())
      Network.note_failure(Clock.monotonic())
    }

    answer
  }

  fn receive_now(self, socket: net.Socket, edit into: List<u8>, max_bytes: Int) -> Udp.receive_now {
    if Network.bounce_delay() > 0s { return :empty }
    answer = Udp.receive_now(socket, edit into, max_bytes)
    if answer is :refused { Network.note_failure(Clock.monotonic()) }
    answer
  }
}
