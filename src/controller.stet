// The task that owns the station. It takes reports, operators' requests and ticks one at a time.
import tasks
import server/mailbox
import ./station { Event, Settings, Station }

const tick_interval = 1s

type Request = handle(Event) | status

pub data Status { station: Station }

pub shared port Requests = mailbox.Mailbox<Request, Status>

// Returns once the controller has acted on the event. Like `status`, it fails at a shutdown.
pub fn submit(event: Event) -> Status { mailbox.call(Requests, :handle(event)) }

pub fn status() -> Status { mailbox.call(Requests, :status, is_read_only: true) }

type Controller { station: Station }

// Runs until it's canceled.
pub fn run(settings: Settings) {
  var controller = Controller { station: Station.new(settings, Clock.monotonic()) }
  tasks.cancel_when(
    () => mailbox.serve(Requests, request => controller.answer(request)),
    send_ticks,
  )
}

fn send_ticks() {
  loop {
    _ = submit(:tick) catch _ { return }
    if tasks.sleep(tick_interval) is not :woke { return }
  }
}

fn Controller.answer(edit self, request: Request) -> Status {
  match request {
    :handle(event) => @station.handle(event, Clock.monotonic())
    :status => {}
  }

  Status { station: @station }
}
