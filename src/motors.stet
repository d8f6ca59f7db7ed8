// Which pumps are told to run, and how long the others have rested.
must not panic

import ./roster { Pump, Roster, max_pumps }
import ./set_points { Demand }

pub type Motors {
  pub readonly min_off: Duration,

  // In the order that they started.
  pub readonly running: List<Pump> = [],

  // When each pump's panel was told to stop. It's none while the pump runs, and until its stop has
  // been sent. Nothing is known about the time before the controller started, so at first every
  // pump is waiting for a stop.
  pub readonly stopped_at: [MonotonicTime?; max_pumps] = [none; max_pumps],
}
  claim every pump in @running { @stopped_at[pump] is none }
  claim every pump in @running { @running.count(other => other == pump) == 1 }

pub fn Motors.new(min_off: Duration) -> Motors {
  claim result.running.is_empty() and every pump in 0..max_pumps { result.stopped_at[pump] is none }

  Motors { min_off }
}

pub fn Motors.is_rested(self, pump: Pump, now: MonotonicTime) -> Bool {
  claim if @stopped_at[pump] is some(time) {
    result == (now - time >= @min_off)
  } else {
    not result
  }

  @stopped_at[pump] is some(time) and now - time >= @min_off
}

// Of the pumps that were running and are still available, the first `wanted` run on, and keep their
// places ahead of any that start. So taking one pump out never stops another.
pub spec fn stops_in_reverse_order(
  before: [Pump],
  after: [Pump],
  wanted: Int,
  roster: Roster,
) -> Bool {
  available = before.filter(pump => roster.is_available(pump))
  every i in 0..min(wanted, available.size) { i < after.size and after[i] == available[i] }
}

// Each pump that starts goes ahead of those that start after it, and of any that could have started
// and didn't.
pub spec fn starts_in_turn(
  before: Motors,
  after: Motors,
  roster: Roster,
  now: MonotonicTime,
) -> Bool {
  every i, pump in after.running {
    before.running.has(pump) or every other in 0..max_pumps {
      if roster.is_available(other) and before.is_rested(other, now) {
        after.running[..=i].has(other) or roster.starts_before(pump, other)
      }
    }
  }
}

// Stops and starts pumps, to run as near to `wanted` as their service and off-times allow.
pub fn Motors.follow(edit self, wanted: Demand, roster: Roster, now: MonotonicTime) {
  // **Rule 1.** A pump starts only if it has been off for long enough, and that time isn't moved.
  claim every pump in @running {
    (old @running).has(pump) or ((old @stopped_at)[pump] is some(time) and now - time >= @min_off)
  }

  claim every pump in 0..max_pumps {
    @running.has(pump) or @stopped_at[pump] == (old @stopped_at)[pump]
  }

  claim @min_off == old @min_off

  // **Rules 4, 5 and 6.**
  claim @running.size <= wanted
  claim @running.size == wanted
    or every pump in 0..max_pumps { not (roster.is_available(pump) and @is_rested(pump, now)) }
  claim every pump in @running { roster.is_available(pump) }

  claim starts_in_turn(old self, self, roster, now)
  claim stops_in_reverse_order(old @running, @running, wanted, roster)

  @running.retain(pump => roster.is_available(pump))
  @running.truncate(wanted)

  while @running.size < wanted {
    is_rested = [@is_rested(0, now), @is_rested(1, now), @is_rested(2, now), @is_rested(3, now)]
    pump = roster.next_to_start(is_rested) else return
    @stopped_at[pump] = none
    @running.push(pump)
  }
}

// Begins a pump's off-time, unless the stop that was sent only repeats an earlier one.
pub fn Motors.note_stop_sent(edit self, pump: Pump, now: MonotonicTime) {
  claim @running == old @running and @min_off == old @min_off
  claim every other in 0..max_pumps {
    spec was = (old @stopped_at)[other]
    spec is_new_stop = other == pump and was is none and not @running.has(pump)
    @stopped_at[other] == if is_new_stop { now } else { was }
  }

  if @stopped_at[pump] is none and not @running.has(pump) { @stopped_at[pump] = now }
}
