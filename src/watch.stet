// What the panels' replies, or the lack of them, show of each pump.
must not panic

import ./motors { Motors }
import ./replies { Reply }
import ./roster { Pump, Record, Roster, max_pumps }

fn is_overdue(motors: Motors, pump: Pump, confirm_time: Duration, now: MonotonicTime) -> Bool {
  motors.phases[pump] is :started(confirm_from) and now - confirm_from >= confirm_time
}

pub fn fail_overdue(
  edit roster: Roster,
  motors: Motors,
  confirm_time: Duration,
  now: MonotonicTime,
) {
  claim roster.pump_count == (old roster).pump_count
  claim every pump in 0..max_pumps {
    spec was = (old roster).records[pump]
    roster.records[pump]
      == if is_overdue(motors, pump, confirm_time, now) {
        Record { ..was, fault: :failed }
      } else {
        was
      }
  }

  // **Rule 3,** even if several fail at once.
  claim roster.lead == (old roster).lead or roster.is_lead_fair()
  claim if (old roster).lead is some(lead) and roster.is_available(lead) { roster.lead == lead }

  for pump in 0..max_pumps {
    if is_overdue(motors, pump, confirm_time, now) { roster.set_fault(pump, :failed) }
  }
}

// Whether a reply shows that water is moving in the run that's still under way.
pub fn shows_water_moving(reply: Reply, motors: Motors) -> Bool {
  reply.state is :running and reply.answers_start and motors.phases[reply.pump] is :started(_)
}

// Whether a reply shows that a pump is running a confirm time or more into its rest.
pub fn shows_still_running(reply: Reply, motors: Motors, confirm_time: Duration) -> Bool {
  reply.state is :running
    and motors.phases[reply.pump] is :resting(since) | :owed_start(since)
    and reply.arrived_at - since >= confirm_time
}
