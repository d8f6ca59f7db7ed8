// The task that owns the station. It takes reports, operators' requests and ticks one at a time.
import tasks
import server/mailbox
import ./panels { Panels }
import ./station { Event, Settings, Station }

const tick_interval = 1s

type Request = handle(Event) | status

pub data Status { station: Station }

pub shared port Requests = mailbox.Mailbox<Request, Status>

// Returns once the controller has acted on the event. Like `status`, it fails at a shutdown.
pub fn submit(event: Event) -> Status { mailbox.call(Requests, :handle(event)) }

pub fn status() -> Status { mailbox.call(Requests, :status, is_read_only: true) }

pub type Controller { station: Station, panels: Panels }

pub fn Controller.new(settings: Settings, take panels: Panels) -> Controller {
  Controller { station: Station.new(settings, Clock.monotonic()), panels }
}

// Runs until it's canceled.
pub fn Controller.run(edit self) {
  tasks.cancel_when(() => mailbox.serve(Requests, request => @answer(request)), send_ticks)
}

fn send_ticks() {
  loop {
    _ = submit(:tick) catch _ { return }
    if tasks.sleep(tick_interval) is not :woke { return }
  }
}

fn Controller.answer(edit self, request: Request) -> Status {
  match request {
    :handle(event) => @handle(event)
    :status => {}
  }

  Status { station: @station }
}

fn Controller.handle(edit self, event: Event) {
  was_running = @station.motors.running
  @station.handle(event, Clock.monotonic())

  // Datagrams get lost, so every tick repeats the commands.
  if event is :tick or @station.motors.running != was_running { @send_commands() }
}

// The stops go first, so that a pump's replacement doesn't start while it's still running.
fn Controller.send_commands(edit self) {
  running = @station.motors.running
  for pump in 0..@station.roster.pump_count {
    if not running.has(pump) and @panels.send(pump, :stop) {
      @station.note_stop_sent(pump, Clock.monotonic())
    }
  }

  for pump in running { _ = @panels.send(pump, :start) }
}
