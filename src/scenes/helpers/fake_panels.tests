// The panels in a scene, which act as README.md says that they should.
import net
import tasks
import server/scenarios { wait }

pub shared port Site = FakePanels {
  receive,
  check_silence,
  replies_to,
  set_condition,
  reply_next,
  set_lateness,
  lateness,
  note_sent,
  set_deaf,
  set_listening,
  is_listening,
  running,
  changes,
  heard,
  shortest_rest,
  allow_pumps,
  most_pumps_allowed,
  told_to_run,
}

// The three commands that are sent together, one to each panel.
data Round { session: Text, number: Int }

// A clogged pump never moves water, and a stuck one always does. A mute panel's replies are lost.
pub type Condition = sound | clogged | stuck | mute

data Panel {
  condition: Condition = :sound,
  next_replies: List<Text> = [],
  lateness: Duration = 0s,
  is_running: Bool = false,
  session: Text = "",
  previous_session: Text = "",
  count: Int = 0,
  heard_at: MonotonicTime = MonotonicTime.distant_past(),  // from the current session
  round: Round? = none,
  stopped_at: MonotonicTime? = none,
  held_until: MonotonicTime = MonotonicTime.distant_past(),
}

pub data Heard { number: Int, word: Text, session: Text, count: Int, at: MonotonicTime }

pub data FakePanels {
  min_off: Duration = 10s,
  max_silence: Duration = 5s,
  do_reply: Bool = false,
  by_number: Map<Int, Panel> = Map(),
  log: List<Text> = [],
  commands: List<Heard> = [],
  is_deaf: Bool = false,
  not_listening: Set<Int> = Set(),
  rests: List<Duration> = [],
  stop_sent_at: Map<Text, MonotonicTime> = Map(),
  newest_round: Round? = none,
  pump_limit: Int = 0,
  heard_since_limit: Set<Int> = Set(),
}

pub fn FakePanels.receive(edit self, number: Int, command: Str, now: MonotonicTime) {
  if @is_deaf { return }
  [word, pump, session, digits] = command.words().list()[..] else panic("a command has four words")
  count = digits.to_int() else panic("a command ends with its count")
  expect pump == "{number}" and (word == "START" or word == "STOP")
  @commands.push(Heard { number, word, session, count, at: now })

  _ = @check_silence(number, now)
  edit panel = @by_number.get_or_insert(number, Panel {})
  if session != panel.previous_session { panel.heard_at = now }
  if session == panel.session and count <= panel.count { return }
  if session == panel.previous_session {
    if word == "STOP" { @stop_unasked(number, now) }
    return
  }

  if session != panel.session {
    panel.previous_session = replace(edit panel.session, session)
  }

  panel.count = count
  round = Round { session, number: (count - 1) / 3 }
  panel.round = round
  is_behind =
    @newest_round is some(newest) and newest.session == session and newest.number > round.number
  if not is_behind { @newest_round = round }
  @heard_since_limit.add(number)
  if panel.is_running == (word == "START") or now < panel.held_until { return }
  panel.is_running = not panel.is_running
  if not panel.is_running { panel.stopped_at = @stop_sent_at.get(pump) else now }
  if panel.is_running and panel.stopped_at is some(time) { @rests.push(now - time) }
  @log.push("{word} {number}")
}

// The controller doesn't know of this stop, so the panel keeps the off-time.
fn FakePanels.stop_unasked(edit self, number: Int, now: MonotonicTime) {
  edit panel = @by_number.get_or_insert(number, Panel {})
  if not panel.is_running { return }
  panel = Panel { ..panel, is_running: false, stopped_at: now, held_until: now + @min_off }
  @log.push("STOP {number}")
}

// Gives up on a session that has fallen silent. Returns how long to wait before checking again.
pub fn FakePanels.check_silence(edit self, number: Int, now: MonotonicTime) -> Duration {
  edit panel = @by_number.get_or_insert(number, Panel {})
  if panel.session == "" { return forever }
  silence = now - panel.heard_at
  if silence < @max_silence { return @max_silence - silence }
  panel = Panel { ..panel, session: "", previous_session: "" }
  @stop_unasked(number, now)
  forever
}

// What a panel sends back, once it has received this command.
pub fn FakePanels.replies_to(edit self, number: Int, command: Str) -> List<Text> {
  if @is_deaf or not @do_reply { return [] }
  [_, pump, session, count] = command.words().list()[..] else panic("a command has four words")
  edit panel = @by_number.get_or_insert(number, Panel {})
  if not panel.next_replies.is_empty() {
    texts = replace(edit panel.next_replies, [])
    return texts.map(text => text.replace("SESSION", session).replace("COUNT", count))
  }

  is_moving = match panel.condition {
    :sound => panel.is_running
    :clogged => false
    :stuck => true
    :mute => return []
  }

  ["{if is_moving { "RUNNING" } else { "STOPPED" }} {pump} {session} {count}"]
}

pub fn FakePanels.set_condition(edit self, number: Int, condition: Condition) {
  @by_number.get_or_insert(number, Panel {}).condition = condition
}

// These are sent in place of the panel's next reply. SESSION and COUNT stand for the command's.
pub fn FakePanels.reply_next(edit self, number: Int, texts: List<Text>) {
  @by_number.get_or_insert(number, Panel {}).next_replies = texts
}

// The panel says nothing until no command has come for this long. Then it answers the latest, and
// is prompt again.
pub fn FakePanels.set_lateness(edit self, number: Int, time: Duration) {
  @by_number.get_or_insert(number, Panel {}).lateness = time
}

pub fn FakePanels.lateness(self, number: Int) -> Duration {
  @by_number.get(number)?.lateness else 0s
}

// Has the panel reply TRIPPED once, this long after the last of a series of commands.
pub fn trip_late(number: Int, lateness: Duration) {
  Site.set_lateness(number, lateness)
  Site.reply_next(number, ["TRIPPED {number} SESSION COUNT"])
}

// Has the panel reply TRIPPED once, and waits for the tick that it answers.
pub fn trip(number: Int) {
  Site.reply_next(number, ["TRIPPED {number} SESSION COUNT"])
  wait(1100ms)
}

// If a test calls this, a rest counts from when its first stop was sent. The controller can't tell
// that the network lost or delayed that stop.
pub fn FakePanels.note_sent(edit self, command: Str, now: MonotonicTime) {
  [word, pump, ..] = command.words().list()[..] else panic("a command has four words")
  if word == "START" { _ = @stop_sent_at.swap_remove(pump) }
  if word == "STOP" and not @stop_sent_at.has(pump) { @stop_sent_at[pump] = now }
}

pub fn FakePanels.set_deaf(edit self, is_deaf: Bool) { @is_deaf = is_deaf }

const listening_changed = tasks.Notify.new()

// Commands bounce from a panel that isn't listening, where a deaf one only loses them.
pub fn FakePanels.set_listening(edit self, number: Int, is_listening: Bool) {
  if is_listening { _ = @not_listening.swap_remove(number) } else { _ = @not_listening.add(number) }
  listening_changed.wake_all()
}

pub fn FakePanels.is_listening(self, number: Int) -> Bool { not @not_listening.has(number) }

pub fn FakePanels.running(self) -> List<Int> {
  @by_number.keys().filter(number => @by_number.get(number)?.is_running == true).sorted()
}

// The commands that started or stopped a pump.
pub fn FakePanels.changes(self) -> List<Text> { @log }

// Every command that has reached this panel.
pub fn FakePanels.heard(self, number: Int) -> List<Heard> {
  @commands.filter(command => command.number == number)
}

pub fn was_told_to_start(pump: Int) -> Bool {
  Site.heard(pump).any(command => command.word == "START")
}

// The least time that any pump has been off between a stop and a start.
pub fn FakePanels.shortest_rest(self) -> Duration { @rests.min() else forever }

// A test keeps here how many pumps the level calls for, so that `always` can read it.
pub fn FakePanels.allow_pumps(edit self, count: Int) {
  if count < @pump_limit { @heard_since_limit = Set() }
  @pump_limit = count
}

// The pumps that the newest round of commands told to run, if it came after the limit fell. A panel
// that's behind may have a stop that was lost or is still on its way, which no controller could
// prevent.
pub fn FakePanels.told_to_run(self) -> List<Int> {
  @running().filter(number => {
    round = @by_number.get(number)?.round
    @heard_since_limit.has(number) and round == @newest_round
  })
}

pub fn FakePanels.most_pumps_allowed(self) -> Int { @pump_limit }

pub fn run_panels() { _ = tasks.map([1, 2, 3, 4], number => run_panel(number)) }

fn run_panel(number: Int) {
  while listening_changed.wait_until(() => Site.is_listening(number)) and not tasks.is_canceled() {
    tasks.cancel_when(
      () => take_commands(number),
      () => {
        _ = listening_changed.wait_until(() => not Site.is_listening(number))
      },
    )
  }
}

fn take_commands(number: Int) {
  port = net.Port.of(9000 + number) else panic("that's a port")
  :ok(socket) = Udp.listen("127.0.0.1", port) else panic("the port is free")
  var unanswered: (net.Peer, Text)? = none
  loop {
    var datagram = List<u8>()
    var patience = Site.check_silence(number, Clock.monotonic())
    if unanswered is not none { patience = Site.lateness(number) }
    match tasks.limit_waits(patience, () => Udp.receive(socket, edit datagram, 256)) {
      :ok(_, sender) => {
        Site.receive(number, datagram.utf8_lossy(), Clock.monotonic())
        unanswered = (sender, datagram.utf8_lossy())
      }
      :timed_out if not tasks.is_canceled() => if unanswered is not none {
        Site.set_lateness(number, 0s)
      }
      else => return
    }

    if Site.lateness(number) == 0s and unanswered.take() is some((sender, command)) {
      for reply in Site.replies_to(number, command) { _ = Udp.reply(socket, sender, reply) }
    }
  }
}
