// Which of a panel's datagrams to believe. Each is one reply, such as `RUNNING 2 5f0c81e7 1041`.
import ./roster { Pump }

pub type State = running | stopped | tripped

// What a datagram says, before it's believed.
pub data Message { state: State, number: Int, session: Text, count: Int }

// A message that has been accepted.
pub data Reply {
  pump: Pump,
  state: State,
  answers_start: Bool,  // of the run that was under way when it arrived
  arrived_at: MonotonicTime,
}

pub fn parse(datagram: [u8]) -> Message? {
  [word, number, session, count] = (try datagram.utf8()).words().list()[..] else return none
  state: State = match word {
    "RUNNING" => :running
    "STOPPED" => :stopped
    "TRIPPED" => :tripped
    else => return none
  }

  Message { state, number: try number.parse_digits(10), session, count: try count.parse_digits(10) }
}

// What has passed between the controller and one panel.
pub type Exchange {
  pub readonly session: Text = "",
  pub readonly last_sent: Int = 0,
  pub readonly last_accepted: Int = 0,

  // The count of the first START since the last STOP.
  pub readonly first_start: Int? = none,
}

pub fn Exchange.new() -> Exchange { Exchange {} }

pub fn Exchange.note_command(edit self, is_start: Bool, session: Str, count: Int) {
  claim @session == session and @last_sent == count and @last_accepted == old @last_accepted
  claim if is_start { @first_start == (old @first_start else count) } else { @first_start is none }

  @session = session
  @last_sent = count
  if not is_start { @first_start = none }
  if is_start and @first_start is none { @first_start = count }
}

// `pump` is the one whose panel the message came from.
pub fn Exchange.accept(edit self, pump: Pump, message: Message, now: MonotonicTime) -> Reply? {
  claim (result is not none)
    == (message.number == pump + 1
      and message.session == old @session
      and old @last_accepted < message.count <= old @last_sent)
  claim if result is some(reply) {
    reply.pump == pump
      and reply.state == message.state
      and reply.arrived_at == now
      and reply.answers_start == (@first_start is some(first) and message.count >= first)
      and identical(self, Exchange { ..old self, last_accepted: message.count })
  } else {
    identical(self, old self)
  }

  if message.number != roster.number(pump) or message.session != @session { return none }
  if message.count <= @last_accepted or message.count > @last_sent { return none }
  @last_accepted = message.count
  answers_start = @first_start is some(first) and first <= message.count
  Reply { pump, state: message.state, answers_start, arrived_at: now }
}
