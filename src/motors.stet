// Which pumps are told to run, and how long the others have rested.
must not panic

import ./roster { Pump, Roster, max_pumps }
import ./set_points { Demand }

// Every pump, with the last to start first.
pub type StopOrder = [Pump; max_pumps] where every pump in 0..max_pumps { it.has(pump) }

pub const by_number: StopOrder = [0, 1, 2, 3]

pub spec fn place(order: StopOrder, pump: Pump) -> Int {
  if order[0] == pump { 0 } else if order[1] == pump { 1 } else if order[2] == pump { 2 } else { 3 }
}

pub spec fn is_ahead(order: StopOrder, pump: Pump, other: Pump) -> Bool {
  place(order, pump) < place(order, other)
}

// Each of `started` is told to stop ahead of those that started before it.
pub spec fn reverses(order: StopOrder, started: [Pump]) -> Bool {
  every i, pump in started {
    every j in 0..i { is_ahead(order, pump, started[j]) }
  }
}

fn move_to_front(order: StopOrder, pump: Pump) -> StopOrder {
  claim every other in 0..max_pumps {
    spec was = place(order, other)
    place(result, other)
      == if other == pump { 0 } else if is_ahead(order, other, pump) { was + 1 } else { was }
  }

  var moved: [Pump; max_pumps] = order
  for i in reverse 1..max_pumps {
    if moved[i] == pump { moved.swap(i - 1, i) }
  }

  moved
}

pub type Motors {
  pub readonly min_off: Duration,

  // In the order that they started.
  pub readonly running: List<Pump> = [],

  // A pump keeps its place here once it's no longer running, since its stop has yet to be sent.
  pub readonly stop_order: StopOrder,

  // When each pump's panel was told to stop. It's none while the pump runs, and until its stop has
  // been sent. Nothing is known about the time before the controller started, so at first every
  // pump is waiting for a stop.
  pub readonly stopped_at: [MonotonicTime?; max_pumps] = [none; max_pumps],
}
  claim every pump in @running { @stopped_at[pump] is none }
  claim every pump in @running { @running.count(other => other == pump) == 1 }

  // **Rule 10.**
  claim reverses(@stop_order, @running)

pub fn Motors.new(min_off: Duration, stop_order: StopOrder = by_number) -> Motors {
  claim result.running.is_empty() and every pump in 0..max_pumps { result.stopped_at[pump] is none }

  Motors { min_off, stop_order }
}

pub fn Motors.is_rested(self, pump: Pump, now: MonotonicTime) -> Bool {
  claim if @stopped_at[pump] is some(time) {
    result == (now - time >= @min_off)
  } else {
    not result
  }

  @stopped_at[pump] is some(time) and now - time >= @min_off
}

// Of the pumps that were running and are still available, the first `wanted` run on, and keep their
// places ahead of any that start. So taking one pump out never stops another.
pub spec fn stops_in_reverse_order(
  before: [Pump],
  after: [Pump],
  wanted: Int,
  roster: Roster,
) -> Bool {
  was = before.filter(pump => roster.is_available(pump))
  now = after.filter(pump => roster.is_available(pump))
  every i in 0..min(wanted, was.size) { i < now.size and now[i] == was[i] }
}

// A failed pump only runs if every available pump is running too, or has yet to rest.
pub spec fn runs_failed_pumps_last(motors: Motors, roster: Roster, now: MonotonicTime) -> Bool {
  every pump in motors.running {
    roster.is_available(pump) or every other in 0..max_pumps {
      not (roster.is_available(other) and motors.is_rested(other, now))
    }
  }
}

// No pump that may still run stops while a failed one starts. Nor does it stop while a failed one
// runs on, unless it has failed too, and started later.
pub spec fn stops_failed_pumps_first(before: Motors, after: Motors, roster: Roster) -> Bool {
  every stopped in before.running {
    after.running.has(stopped) or not roster.may_run(stopped) or every pump in after.running {
      roster.is_available(pump)
        or (before.running.has(pump)
          and not roster.is_available(stopped)
          and is_ahead(before.stop_order, stopped, pump))
    }
  }
}

// Only a start changes the order in which pumps are told to stop, and only for that pump.
pub spec fn keeps_stop_order(before: Motors, after: Motors) -> Bool {
  every pump in 0..max_pumps {
    every other in 0..max_pumps {
      (after.running.has(other) and not before.running.has(other))
        or not is_ahead(before.stop_order, pump, other)
        or is_ahead(after.stop_order, pump, other)
    }
  }
}

// Each pump that starts goes ahead of those that start after it, and of any that could have started
// and didn't.
pub spec fn starts_in_turn(
  before: Motors,
  after: Motors,
  roster: Roster,
  now: MonotonicTime,
) -> Bool {
  every i, pump in after.running {
    before.running.has(pump) or every other in 0..max_pumps {
      if roster.may_run(other) and before.is_rested(other, now) {
        after.running[..=i].has(other) or roster.starts_before(pump, other)
      }
    }
  }
}

// Stops and starts pumps, to run as near to `wanted` as their service, trips and off-times allow.
pub fn Motors.follow(edit self, wanted: Demand, roster: Roster, now: MonotonicTime) {
  // **Rule 1.** A pump starts only if it has been off for long enough, and that time isn't moved.
  claim every pump in @running {
    (old @running).has(pump) or ((old @stopped_at)[pump] is some(time) and now - time >= @min_off)
  }

  claim every pump in 0..max_pumps {
    @running.has(pump) or @stopped_at[pump] == (old @stopped_at)[pump]
  }

  claim @min_off == old @min_off

  // **Rules 4, 5, 6 and 11.**
  claim @running.size <= wanted
  claim @running.size == wanted
    or every pump in 0..max_pumps { not (roster.may_run(pump) and @is_rested(pump, now)) }
  claim every pump in @running { roster.may_run(pump) }

  claim runs_failed_pumps_last(self, roster, now)
  claim stops_failed_pumps_first(old self, self, roster)

  claim starts_in_turn(old self, self, roster, now)
  claim stops_in_reverse_order(old @running, @running, wanted, roster)
  claim keeps_stop_order(old self, self)

  @running.retain(pump => roster.may_run(pump))
  while @running.size > wanted {
    _ = @running.remove(find_last_failed(@running, roster) else @running.size - 1)
  }

  loop {
    is_rested = [@is_rested(0, now), @is_rested(1, now), @is_rested(2, now), @is_rested(3, now)]
    pump = roster.next_to_start(is_rested) else return
    if @running.size == wanted {
      // A failed pump gives way, but only to an available one.
      if not roster.is_available(pump) { return }
      _ = @running.remove(find_last_failed(@running, roster) else return)
    }

    @stopped_at[pump] = none
    @running.push(pump)
    @stop_order = move_to_front(@stop_order, pump)
  }
}

fn find_last_failed(running: [Pump], roster: Roster) -> Size? {
  running.find_last_where(pump => roster.fault(pump) == :failed)
}

// Begins a pump's off-time, unless the stop that was sent only repeats an earlier one.
pub fn Motors.note_stop_sent(edit self, pump: Pump, now: MonotonicTime) {
  claim @running == old @running and @min_off == old @min_off and @stop_order == old @stop_order
  claim every other in 0..max_pumps {
    spec was = (old @stopped_at)[other]
    spec is_new_stop = other == pump and was is none and not @running.has(pump)
    @stopped_at[other] == if is_new_stop { now } else { was }
  }

  if @stopped_at[pump] is none and not @running.has(pump) { @stopped_at[pump] = now }
}
