// Which pumps are told to run, and how long the others have rested.
must not panic

import ./roster { Pump, Roster, max_pumps }
import ./set_points { Demand }

// Every pump, with the last to start first.
pub type StopOrder = [Pump; max_pumps] where every pump in 0..max_pumps { it.has(pump) }

pub const by_number: StopOrder = [0, 1, 2, 3]

// How long each pump is known to have rested. That's 0 if nothing is known.
pub type Rests = [Duration; max_pumps]

pub const no_rests: Rests = [0s; max_pumps]

pub spec fn place(order: StopOrder, pump: Pump) -> Int {
  if order[0] == pump { 0 } else if order[1] == pump { 1 } else if order[2] == pump { 2 } else { 3 }
}

pub spec fn is_ahead(order: StopOrder, pump: Pump, other: Pump) -> Bool {
  place(order, pump) < place(order, other)
}

// Each of `started` is told to stop ahead of those that started before it.
pub spec fn reverses(order: StopOrder, started: [Pump]) -> Bool {
  every i, pump in started {
    every j in 0..i { is_ahead(order, pump, started[j]) }
  }
}

// The same, of the pumps that had been told to start.
pub spec fn reverses_told(order: StopOrder, before: Motors) -> Bool {
  every i, pump in before.running {
    every j in 0..i {
      if before.stopped_at[pump] is none and before.stopped_at[before.running[j]] is none {
        is_ahead(order, pump, before.running[j])
      }
    }
  }
}

fn move_to_front(order: StopOrder, pump: Pump) -> StopOrder {
  claim every other in 0..max_pumps {
    spec was = place(order, other)
    place(result, other)
      == if other == pump { 0 } else if is_ahead(order, other, pump) { was + 1 } else { was }
  }

  var moved: [Pump; max_pumps] = order
  for i in reverse 1..max_pumps {
    if moved[i] == pump { moved.swap(i - 1, i) }
  }

  moved
}

pub type Motors {
  pub readonly min_off: Duration,

  // In the order that they started.
  pub readonly running: List<Pump> = [],

  // A pump keeps its place here once it's no longer running, since its stop has yet to be sent.
  pub readonly stop_order: StopOrder,

  // When each pump's panel was told to stop, set back by any rest that it carried. It's none from
  // when a START is tried until a stop has been sent, so a start that's called off before then
  // costs no rest. At first every pump is waiting for a stop.
  pub readonly stopped_at: [MonotonicTime?; max_pumps] = [none; max_pumps],

  // The rest that each pump had before the controller started. Its first stop uses that up.
  pub readonly carried: Rests,
}
  claim every pump in @running { @running.count(other => other == pump) == 1 }

  // **Rule 1.** Rest from before a run never counts toward the off-time after it.
  claim every pump in 0..max_pumps {
    if @running.has(pump) or @stopped_at[pump] is not none { @carried[pump] == 0s }
  }

  // **Rule 10.**
  claim reverses(@stop_order, @running)

pub fn Motors.new(
  min_off: Duration,
  stop_order: StopOrder = by_number,
  carried: Rests = no_rests,
) -> Motors {
  claim result.running.is_empty() and every pump in 0..max_pumps { result.stopped_at[pump] is none }

  Motors { min_off, stop_order, carried }
}

// A pump that's still waiting for a stop has what it carried, which is none if it has run since.
pub fn Motors.rests(self, now: MonotonicTime) -> Rests {
  claim every pump in 0..max_pumps {
    result[pump] == if @stopped_at[pump] is some(time) { now - time } else { @carried[pump] }
  }

  var rests = @carried
  for pump in 0..max_pumps {
    if @stopped_at[pump] is some(time) { rests[pump] = now - time }
  }

  rests
}

// The running pumps whose first START has been tried.
pub fn Motors.told_to_run(self) -> List<Pump> {
  claim every pump in 0..max_pumps {
    result.has(pump) == (@running.has(pump) and @stopped_at[pump] is none)
  }

  @running.filter(pump => @stopped_at[pump] is none)
}

// Whether it's idle, and has been for an off-time.
pub fn Motors.is_rested(self, pump: Pump, now: MonotonicTime) -> Bool {
  claim if @stopped_at[pump] is some(time) and not @running.has(pump) {
    result == (now - time >= @min_off)
  } else {
    not result
  }

  not @running.has(pump) and @stopped_at[pump] is some(time) and now - time >= @min_off
}

// A failed pump stops before an available one, and otherwise the last to start stops first.
spec fn stops_before(order: StopOrder, roster: Roster, pump: Pump, other: Pump) -> Bool {
  if roster.is_available(pump) != roster.is_available(other) { return roster.is_available(other) }
  is_ahead(order, pump, other)
}

// A pump that may still run only stops if every place is filled, each by a pump that stops after
// it, or by an available one that it has given way to. So taking one pump out never stops another,
// and failed pumps never replace one another.
pub spec fn stops_in_turn(before: Motors, after: Motors, wanted: Int, roster: Roster) -> Bool {
  every stopped in 0..max_pumps {
    if before.running.has(stopped) and not after.running.has(stopped) and roster.may_run(stopped) {
      after.running.size >= wanted and every pump in 0..max_pumps {
        if after.running.has(pump) {
          if before.running.has(pump) {
            stops_before(before.stop_order, roster, stopped, pump)
          } else {
            roster.is_available(pump) and not roster.is_available(stopped)
          }
        }
      }
    }
  }
}

// A failed pump only runs if every available pump is running too, or has yet to rest.
pub spec fn runs_failed_pumps_last(motors: Motors, roster: Roster, now: MonotonicTime) -> Bool {
  every pump in motors.running {
    roster.is_available(pump) or every other in 0..max_pumps {
      not (roster.is_available(other) and motors.is_rested(other, now))
    }
  }
}

pub spec fn has_started(before: Motors, after: Motors, pump: Pump) -> Bool {
  after.running.has(pump) and not before.running.has(pump)
}

// Only a start changes the order in which pumps are told to stop, and only for that pump, which
// goes ahead of all that didn't start.
pub spec fn keeps_stop_order(before: Motors, after: Motors) -> Bool {
  every pump in 0..max_pumps {
    every other in 0..max_pumps {
      has_started(before, after, other)
        or not (has_started(before, after, pump) or is_ahead(before.stop_order, pump, other))
        or is_ahead(after.stop_order, pump, other)
    }
  }
}

// Each pump that starts comes before any other that could have started, unless that one started
// just before it.
pub spec fn starts_in_turn(
  before: Motors,
  after: Motors,
  roster: Roster,
  now: MonotonicTime,
) -> Bool {
  every pump in 0..max_pumps {
    not has_started(before, after, pump) or every other in 0..max_pumps {
      if other != pump and roster.may_run(other) and before.is_rested(other, now) {
        roster.starts_before(pump, other)
          or (after.running.has(other) and is_ahead(after.stop_order, pump, other))
      }
    }
  }
}

// Stops and starts pumps, to run as near to `wanted` as their service, trips and off-times allow.
pub fn Motors.follow(edit self, wanted: Demand, roster: Roster, now: MonotonicTime) {
  // **Rule 1.** A pump starts only if it has been off for long enough, and that time isn't moved.
  claim every pump in @running {
    (old @running).has(pump) or ((old @stopped_at)[pump] is some(time) and now - time >= @min_off)
  }

  claim @stopped_at == old @stopped_at and @min_off == old @min_off and @carried == old @carried

  // **Rules 4, 5, 6 and 11.**
  claim @running.size <= wanted
  claim @running.size == wanted
    or every pump in 0..max_pumps { not (roster.may_run(pump) and @is_rested(pump, now)) }
  claim every pump in @running { roster.may_run(pump) }

  claim runs_failed_pumps_last(self, roster, now)
  claim starts_in_turn(old self, self, roster, now)
  claim stops_in_turn(old self, self, wanted, roster)
  claim keeps_stop_order(old self, self)

  @running.retain(pump => roster.may_run(pump))
  while @running.size > wanted {
    invariant @stopped_at == old @stopped_at and @stop_order == old @stop_order
    invariant @min_off == old @min_off and @carried == old @carried
    invariant every pump in 0..max_pumps {
      if @running.has(pump) { (old @running).has(pump) and roster.may_run(pump) }
    }

    invariant stops_in_turn(old self, self, wanted, roster)

    _ = @stop_next(roster)
  }

  loop {
    invariant @stopped_at == old @stopped_at and @running.size <= wanted
    invariant @min_off == old @min_off and @carried == old @carried
    invariant every pump in 0..max_pumps {
      if @running.has(pump) {
        roster.may_run(pump) and ((old @running).has(pump) or (old self).is_rested(pump, now))
      }
    }

    invariant starts_in_turn(old self, self, roster, now)
    invariant stops_in_turn(old self, self, wanted, roster)
    invariant keeps_stop_order(old self, self)

    is_rested = [@is_rested(0, now), @is_rested(1, now), @is_rested(2, now), @is_rested(3, now)]
    pump = roster.next_to_start(is_rested) else return
    if @running.size == wanted {
      // A failed pump gives way, but only to an available one.
      if not roster.is_available(pump) { return }
      if @running.all(other => roster.is_available(other)) { return }
      _ = @stop_next(roster)
    }

    @start(pump)
  }
}

// Returns the pump that it stopped.
fn Motors.stop_next(edit self, roster: Roster) -> Pump {
  require not @running.is_empty()
  claim (old @running).has(result) and @running.size == (old @running).size - 1
  claim every pump in 0..max_pumps {
    @running.has(pump) == ((old @running).has(pump) and pump != result)
  }

  claim every pump in 0..max_pumps {
    if @running.has(pump) { stops_before(@stop_order, roster, result, pump) }
  }

  claim identical(self, Motors { ..old self, running: @running })

  last_failed = @running.find_last_where(pump => not roster.is_available(pump))
  @running.remove(last_failed else @running.size - 1)
}

fn Motors.start(edit self, pump: Pump) {
  require @stopped_at[pump] is not none and not @running.has(pump)
  claim every other in 0..max_pumps {
    @running.has(other) == (other == pump or (old @running).has(other))
  }

  claim every first in 0..max_pumps {
    every second in 0..max_pumps {
      is_ahead(@stop_order, first, second)
        == (second != pump and (first == pump or is_ahead(old @stop_order, first, second)))
    }
  }

  @running.push(pump)
  @stop_order = move_to_front(@stop_order, pump)
}

// Ends the rest of each pump that's running.
pub fn Motors.note_starts_tried(edit self) {
  claim identical(self, Motors { ..old self, stopped_at: @stopped_at })
  claim every pump in 0..max_pumps {
    @stopped_at[pump] == if @running.has(pump) { none } else { (old @stopped_at)[pump] }
  }

  for pump in 0..max_pumps {
    if @running.has(pump) { @stopped_at[pump] = none }
  }
}

// Begins or resumes a pump's off-time, unless the stop that was sent only repeats an earlier one.
pub fn Motors.note_stop_sent(edit self, pump: Pump, now: MonotonicTime) {
  claim @running == old @running and @min_off == old @min_off and @stop_order == old @stop_order
  claim every other in 0..max_pumps {
    spec was = (old @stopped_at)[other]
    spec is_new_stop = other == pump and was is none and not @running.has(pump)
    @stopped_at[other] == if is_new_stop { now - (old @carried)[pump] } else { was }
      and @carried[other] == if is_new_stop { 0s } else { (old @carried)[other] }
  }

  if @stopped_at[pump] is none and not @running.has(pump) {
    @stopped_at[pump] = now - @carried[pump]
    @carried[pump] = 0s
  }
}
