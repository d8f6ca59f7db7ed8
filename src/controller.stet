// The task that owns the station. It takes replies, reports, operators' requests and ticks in
// order.
import queue
import tasks
import server/mailbox
import ./alarm_log { AlarmLog }
import ./links { Links }
import ./motors { Motors }
import ./output
import ./panels { Panels }
import ./roster { Pump, max_pumps }
import ./station { Event, Memory, Report, Settings, Station }
import ./storage

const tick_interval = 1s
const final_stop_count = 3
const final_stop_interval = 100ms
const final_answer_limit = 1s

const max_waiting_reports = 256

// This is more than the console and the controller's own tasks can have waiting.
const max_batch_size = 100

type Request = handle(Event) | status

// For each pump, whether a command to its panel has just left this machine.
pub type Sent = [Bool; max_pumps]

const none_sent: Sent = [false; max_pumps]

pub data Status {
  station: Station,
  is_saved: Bool,
  unreachable: List<Pump>,  // in order
  was_sent: Sent,           // as this request was handled
}

pub locked port Requests = mailbox.Mailbox<Request, Status>

// Returns once the controller has acted on the event. Like `status`, it fails at a shutdown.
pub fn submit(event: Event) -> Status { mailbox.call(Requests, :handle(event)) }

// Has the panels told now, and not at the next tick.
pub fn repeat_commands() {
  _ = submit(:tick) catch _ { return }
}

pub fn status() -> Status { mailbox.call(Requests, :status, is_read_only: true) }

// Reports have a queue of their own, since the sensors' task can't wait for each to be saved. The
// next would grow old in the socket meanwhile.
pub locked port Reports = queue.Queue<Report> { handle }

pub fn new_report_queue() -> queue.Queue<Report> { queue.Queue<Report>.new(max_waiting_reports) }

fn waiting_reports(take request: queue.Request<Report>) -> queue.Response<Report> {
  Reports.handle(request)
}

// Only waits if the queue is full. Returns false if it's canceled.
pub fn queue_report(report: Report) -> Bool { queue.put(waiting_reports, report) }

pub type Controller {
  station: Station,
  panels: Panels,
  alarms: AlarmLog,
  saved: Memory?,  // what's on the disk, or none if the last save failed
}

pub fn Controller.load(settings: Settings) -> Controller {
  // **Rule 7.**
  claim before Station.new(_, memory, _) { storage.load returned memory }

  saved = storage.load()
  station = Station.new(settings, saved, Clock.monotonic())
  Controller {
    alarms: AlarmLog.new(station),
    station,
    panels: Panels.new(),
    saved: saved.without_rests(),  // Loading them has canceled them on the disk.
  }
}

// Runs until it's canceled, and then stops the pumps.
pub fn Controller.run(edit self) {
  tasks.cancel_when(
    () => mailbox.serve_batches(Requests, max_batch_size, requests => {
      List.filled(requests.size, @answer(requests))
    }),
    () => {
      _ = tasks.race(send_ticks, announce_reports, announce_replies)
    },
  )
  as_cleanup(() => @shut_down())
}

// Whether the task that's in `run` has been canceled, as it is once a signal has closed the
// console. A cancel also cuts short any save, which is then no fault of the disk's.
fn is_told_to_shut_down() -> Bool { tasks.is_canceled() }

fn send_ticks() {
  loop {
    _ = submit(:tick) catch _ { return }
    if tasks.sleep(tick_interval) is not :woke { return }
  }
}

// Any request makes the controller take the reports and replies that are waiting.
fn announce_reports() {
  while queue.wait_for_item(waiting_reports) {
    _ = status() catch _ { return }
  }
}

fn announce_replies() {
  while links.wait_for_reply() {
    _ = status() catch _ { return }
  }
}

// All the events that were waiting share one save, so that none pile up behind a slow disk. The
// replies go first, so that a tick doesn't fail a pump whose reply has arrived.
fn Controller.answer(edit self, requests: [Request]) -> Status {
  // **Rule 7.** A caller is only told that its event was saved if it was.
  claim if requests.any(request => request is :handle(event) and event is not :reply(_))
      and result.is_saved {
    @saved == result.station.memory()
  }

  // **Rule 9.** A caller who takes a pump out is told whether its command has just been sent.
  claim every pump in 0..result.station.roster.pump_count {
    if requests.has(:handle(:set_out_for_service(pump, true))) and result.was_sent[pump] {
      Panels.send(pump: pump) returned true
    }
  }

  events = Links.take_replies().map(reply => Event.reply(reply))
    + queue.drain(waiting_reports).map(report => Event.report(report))
    + requests.filter_map(request => if request is :handle(event) { event } else { none })
  was_sent = if events.is_empty() { none_sent } else { @handle(events) }

  // Commands change alarms too. A START ends `still-running`, and any of them may bounce.
  unreachable = links.unreachable_pumps()
  @alarms.note_station(@station)
  @alarms.note_panels(unreachable)
  Status { station: @station, is_saved: @saved is not none, unreachable, was_sent }
}

// Applies the events, saves what they changed, and then tells the panels.
fn Controller.handle(edit self, events: [Event]) -> Sent {
  // **Rule 1.** Off-times are measured on the steady clock.
  claim before Station.handle(_, _, now) { Clock.monotonic returned now }

  // **Rules 1 and 12.** A pump's rest ends when its START is tried, and at no other time.
  claim every pump in 0..max_pumps {
    if Panels.send(pump: pump, order: :start) called {
      @station.motors.phases[pump] is :started(_)
    } else {
      keeps_rest((old @station).motors, @station.motors, pump)
    }
  }

  // **Rule 7.** A change is saved before the panels are told, unless saving has failed.
  claim before Controller.send_commands(controller) {
    controller.saved is none or controller.saved == controller.station.memory()
  }

  claim if old @saved is not none and @saved is none { storage.save failed _ }
  claim if events.any(event => event is not :report(_) | :reply(_)) { Controller.save called }

  // **Rules 7 and 11.** So is a failure or a trip that changes no command.
  claim @saved is none
    or @saved == @station.memory()
    or @station.roster.faults() == (old @station).roster.faults()

  // A confirm time begins once the pump's first START has been tried, whether or not it left.
  claim if Controller.send_commands called {
    every pump in @station.motors.chosen { @station.motors.phases[pump] is :started(_) }
  }

  // **Rules 4 and 5.** However many events there are, the pumps wait for the disk only once.
  claim storage.save.calls.size <= 1

  // **Rules 4, 5 and 6.** The panels are told of every change, and again at every tick, until a
  // shutdown takes over.
  claim before Station.handle(_, handled, _) {
    handled == events[Station.handle.calls.size] and not Panels.send called
  }

  claim Station.handle.calls.size == events.size
  claim if events.has(:tick) or @station.motors.chosen != (old @station).motors.chosen {
    Controller.send_commands called or is_told_to_shut_down returned true
  }

  // **Rule 9.**
  claim were_sent(result)

  // **Rule 10.** That holds even if the pumps were stopped by different events.
  claim before Controller.send_commands(controller) {
    motors.reverses_told(controller.station.motors.stop_order, (old @station).motors)
  }

  motors_before = @station.motors
  faults_before = @station.roster.faults()
  for event in events {
    // A pump that has run can't start again until its stop is sent, so it keeps its place.
    invariant motors.reverses_told(@station.motors.stop_order, motors_before)
    invariant every pump in 0..max_pumps {
      @station.motors.phases[pump].rest_began_at() == motors_before.phases[pump].rest_began_at()
    }

    @apply(event)
  }

  has_new_choice = not @station.motors.has_same_choice(motors_before)
  has_changed = has_new_choice or @station.roster.faults() != faults_before
  if is_save_due(events, has_changed, is_disk_failing: @saved is none) { @save() }

  // A shutdown is about to stop every pump, so none is started now.
  if is_told_to_shut_down() { return none_sent }
  if has_new_choice or events.any(repeats_commands) { @send_commands() } else { none_sent }
}

fn is_save_due(events: [Event], has_changed: Bool, is_disk_failing: Bool) -> Bool {
  if is_disk_failing { return events.any(retries_failing_disk) }

  // Most replies change nothing but the hours, which can wait for the next tick.
  has_changed or events.any(event => event is not :reply(_))
}

// Reports and replies don't wait for a disk that's known to be failing.
fn retries_failing_disk(event: Event) -> Bool { event is not :report(_) | :reply(_) }

// Datagrams get lost, so every tick repeats the commands. So does taking a pump out, to find
// whether its stop can be sent.
fn repeats_commands(event: Event) -> Bool { event is :tick | :set_out_for_service(_, true) }

spec fn keeps_rest(before: Motors, after: Motors, pump: Pump) -> Bool {
  began_at = before.phases[pump].rest_began_at() else return true
  after.phases[pump].rest_began_at() == began_at
}

// An alarm may begin and end among events that are handled together, and is still logged.
fn Controller.apply(edit self, event: Event) {
  @station.handle(event, Clock.monotonic())
  @alarms.note_station(@station)
}

pub fn Controller.shut_down(edit self) {
  // **Rule 4.** Every pump is told to stop.
  claim before Panels.send(_, _, order) { order is :stop }
  claim Controller.send_commands called

  // **Rule 10.**
  claim before Controller.send_commands(controller) {
    motors.reverses(controller.station.motors.stop_order, (old @station).motors.chosen)
  }

  // **Rule 12.**
  claim every pump in 0..max_pumps { keeps_rest((old @station).motors, @station.motors, pump) }

  // **Rules 1 and 12.** Each pump's rest is saved as it stands, and no command follows that.
  claim storage.save_final called
  claim before storage.save_final(memory) { Station.final_memory returned memory }
  claim before Station.final_memory(_, now, _) { Clock.monotonic returned now }
  claim before Controller.send_commands(_) { not Station.final_memory called }

  // If the controller never ran, the panels' tasks are still waiting for it.
  Requests.close()
  @apply(:shut_down)

  // There will be no more ticks to repeat them.
  for _ in 0..final_stop_count {
    _ = @send_commands()
    _ = tasks.sleep(final_stop_interval)
  }

  // **Rule 11.** A panel may only say once that its pump has tripped.
  if @station.settings.confirm_time is not none { links.wait_for_every_answer(final_answer_limit) }
  for reply in Links.take_replies() { @apply(:reply(reply)) }

  unreachable = links.unreachable_pumps()
  @alarms.note_panels(unreachable)
  memory = @station.final_memory(Clock.monotonic(), unreachable)

  // The ordinary save comes first, so that the last hours and any late trip are kept even if the
  // final one fails. That would then only lose the rest.
  @save()
  storage.save_final(memory) catch e { output.log("the pumps' rest couldn't be saved: {e}") }
}

// A failure only raises an alarm, since the well keeps filling whether or not the disk works.
fn Controller.save(edit self) {
  // **Rule 7.** Memory only counts as saved once the storage has said so.
  claim @saved is none or @saved == @station.memory()
  claim @saved is none or @saved == old @saved or storage.save(@station.memory()) returned _

  memory = @station.memory()
  if @saved == memory { return }
  storage.save(memory) catch e {
    if @saved is not none and not is_told_to_shut_down() { alarm_log.note_save_failure(e) }
    @saved = none
    return
  }

  @saved = memory
}

// The stops go first, so that a pump's replacement doesn't start while it's still running.
fn Controller.send_commands(edit self) -> Sent {
  // **Rules 1, 4 and 6.** A panel is only told what the station has decided, and the stops go
  // first.
  claim before Panels.send(_, pump, order) {
    (order is :start) == (old @station).motors.chosen.has(pump)
  }

  claim before Panels.send(_, _, order) { order is :start or not Panels.send(order: :start) called }

  // **Rule 10.** No pump is told to stop after one that started before it.
  claim before Panels.send(_, pump, order) {
    order is :start or every other in 0..max_pumps {
      if motors.is_ahead((old @station).motors.stop_order, pump, other) {
        not Panels.send(pump: other) called
      }
    }
  }

  // **Rules 4, 5, 6 and 8.** No panel is left out.
  claim every pump in 0..@station.roster.pump_count { Panels.send(pump: pump) called }

  // **Rule 9.**
  claim were_sent(result)

  // **Rule 1.** An off-time begins only once the stop has left, by the clock as it's read after
  // that.
  claim before Station.note_stop_sent(_, pump, time) {
    last Panels.send(_, pump, :stop) returned true
      and after Panels.send returned _ { Clock.monotonic returned time }
  }

  // **Rule 12.** Just the chosen pumps have a START tried, which ends their rest. No stop
  // disturbs one.
  claim every pump in 0..max_pumps {
    Panels.send(pump: pump, order: :start) called == @station.motors.chosen.has(pump)
  }

  claim every pump in 0..max_pumps {
    if @station.motors.chosen.has(pump) {
      @station.motors.phases[pump] is :started(_)
    } else {
      keeps_rest((old @station).motors, @station.motors, pump)
    }
  }

  claim before Station.note_starts_tried(_, _) {
    every pump in (old @station).motors.chosen { Panels.send(pump: pump, order: :start) called }
  }

  // **Rule 5.** An off-time does begin once the stop has left.
  claim rests_after_each_stop(@station.motors)

  var was_sent = none_sent
  chosen = @station.motors.chosen
  stop_order = @station.motors.stop_order
  for i, pump in stop_order {
    // So far, just the unchosen pumps ahead of this one have had a command.
    invariant every done in 0..@station.roster.pump_count {
      Panels.send(pump: done) called
        == (motors.place(stop_order, done) < i and not chosen.has(done))
    }

    // Sending to one panel doesn't change what's known of another.
    invariant were_sent(was_sent) and rests_after_each_stop(@station.motors)

    if pump >= @station.roster.pump_count or chosen.has(pump) { continue }
    was_sent[pump] = @panels.send(pump, :stop)
    if was_sent[pump] { @station.note_stop_sent(pump, Clock.monotonic()) }
  }

  for i, pump in chosen {
    // Each panel has had its command, unless it's owed a START that's still to come.
    invariant every done in 0..@station.roster.pump_count {
      if not chosen.has(done) or chosen[..i].has(done) { Panels.send(pump: done) called }
    }

    // Nor does a start change what's known of the stops.
    invariant were_sent(was_sent) and rests_after_each_stop(@station.motors)

    was_sent[pump] = @panels.send(pump, :start)
  }

  @station.note_starts_tried(Clock.monotonic())
  was_sent
}

spec fn were_sent(sent: Sent) -> Bool {
  every pump in 0..max_pumps { not sent[pump] or Panels.send(pump: pump) returned true }
}

spec fn rests_after_each_stop(after: Motors) -> Bool {
  every pump in 0..max_pumps {
    if Panels.send(pump: pump, order: :stop) returned true { after.phases[pump] is :resting(_) }
  }
}
