// Makes SIGTERM, SIGINT and SIGHUP all ask for a shutdown, however soon after a start they come.
import net
import sockets
import tasks

// The listener shuts down when it's told of SIGTERM or SIGINT, so this tells it of SIGHUP in the
// same way.
pub data StopSignals { hang_ups: read sockets.SignalQueue }

pub StopSignals is net.Signal {
  fn wait_for_term(self) -> Signal.wait_for_term {
    (term, hang_up) = tasks.race(() => Signal.wait_for_term(), () => @hang_ups.next())
    if hang_up is none { term } else { :stop }
  }
}

// None of the three kills the program while `run` is running. To hear of them, it provides Signal
// with its argument.
pub fn catch_stops<E>(run: concurrent fn(StopSignals) fails E) {
  sockets.receive_signals([:hup], hang_ups => {
    tasks.cancel_when(() => run(StopSignals { hang_ups }), keep_waiting_for_term)
  })
}

// SIGTERM and SIGINT kill the program until something has waited for them. After that they're
// remembered, so the listener hears of one that came before it was ready.
fn keep_waiting_for_term() {
  _ = Signal.wait_for_term()
  _ = tasks.sleep(forever)
}
