// What the panels' replies have shown of each pump. None of it is saved.
must not panic

import ./motors { Motors }
import ./replies { Reply }
import ./roster { Pump, Record, Roster, max_pumps }

pub type Watch {
  // What each pump's confirm time is counted from. It's none while the pump is told to stop, and
  // until its first START has been tried.
  pub readonly counted_from: [MonotonicTime?; max_pumps] = [none; max_pumps],

  pub readonly is_still_running: [Bool; max_pumps] = [false; max_pumps],
}

pub fn Watch.new() -> Watch { Watch {} }

fn Watch.is_overdue(self, pump: Pump, confirm_time: Duration, now: MonotonicTime) -> Bool {
  @counted_from[pump] is some(time) and now - time >= confirm_time
}

pub fn Watch.fail_overdue(self, edit roster: Roster, confirm_time: Duration, now: MonotonicTime) {
  claim roster.pump_count == (old roster).pump_count
  claim every pump in 0..max_pumps {
    spec was = (old roster).records[pump]
    roster.records[pump]
      == if @is_overdue(pump, confirm_time, now) { Record { ..was, fault: :failed } } else { was }
  }

  // **Rule 3,** even if several fail at once.
  claim roster.lead == (old roster).lead or roster.is_lead_fair()
  claim if (old roster).lead is some(lead) and roster.is_available(lead) { roster.lead == lead }

  for pump in 0..max_pumps {
    if @is_overdue(pump, confirm_time, now) { roster.set_fault(pump, :failed) }
  }
}

// Whether a reply shows that water is moving in the run that's still under way.
pub fn Watch.is_confirmed_by(self, reply: Reply) -> Bool {
  reply.state is :running and reply.answers_start and @counted_from[reply.pump] is not none
}

pub fn Watch.hear(edit self, reply: Reply, motors: Motors, confirm_time: Duration) {
  if @is_confirmed_by(reply) { @restart(reply.pump, reply.arrived_at) }
  @is_still_running[reply.pump] = reply.state is :running
    and motors.stopped_at[reply.pump] is some(time)
    and reply.arrived_at - time >= confirm_time
}

// A reply that had to wait its turn never makes the confirm time end sooner.
pub fn Watch.restart(edit self, pump: Pump, time: MonotonicTime) {
  if @counted_from[pump] is some(earlier) and earlier < time { @counted_from[pump] = time }
}

// Forgets the runs that have ended.
pub fn Watch.follow(edit self, running: [Pump]) {
  for pump in 0..max_pumps {
    if not running.has(pump) { @counted_from[pump] = none }
  }
}

pub fn Watch.note_starts_tried(edit self, running: [Pump], now: MonotonicTime) {
  for pump in 0..max_pumps {
    if running.has(pump) { @is_still_running[pump] = false }
    if running.has(pump) and @counted_from[pump] is none { @counted_from[pump] = now }
  }
}
