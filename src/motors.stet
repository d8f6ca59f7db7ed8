// Which pumps are chosen to run, what each has been told, and how long the others have rested.
must not panic

import ./roster { Pump, Roster, max_pumps }
import ./set_points { Demand }

// Every pump, with the last to start first.
pub type StopOrder = [Pump; max_pumps] where every pump in 0..max_pumps { it.has(pump) }

pub const by_number: StopOrder = [0, 1, 2, 3]

// How long each pump is known to have rested. That's 0 if nothing is known.
pub type Rests = [Duration; max_pumps]

pub const no_rests: Rests = [0s; max_pumps]

pub spec fn place(order: StopOrder, pump: Pump) -> Int {
  if order[0] == pump { 0 } else if order[1] == pump { 1 } else if order[2] == pump { 2 } else { 3 }
}

pub spec fn is_ahead(order: StopOrder, pump: Pump, other: Pump) -> Bool {
  place(order, pump) < place(order, other)
}

// Each of `started` is told to stop ahead of those that started before it.
pub spec fn reverses(order: StopOrder, started: [Pump]) -> Bool {
  every i, pump in started {
    every j in 0..i { is_ahead(order, pump, started[j]) }
  }
}

// The same, of the pumps that had been told to start.
pub spec fn reverses_told(order: StopOrder, before: Motors) -> Bool {
  every i, pump in before.chosen {
    every j in 0..i {
      if before.phases[pump] is :started(_) and before.phases[before.chosen[j]] is :started(_) {
        is_ahead(order, pump, before.chosen[j])
      }
    }
  }
}

fn move_to_front(order: StopOrder, pump: Pump) -> StopOrder {
  claim every other in 0..max_pumps {
    spec was = place(order, other)
    place(result, other)
      == if other == pump { 0 } else if is_ahead(order, other, pump) { was + 1 } else { was }
  }

  var moved: [Pump; max_pumps] = order
  for i in reverse 1..max_pumps {
    if moved[i] == pump { moved.swap(i - 1, i) }
  }

  moved
}

// Choosing a pump, or letting it go, is only a decision. The pump is then owed a command, and it's
// that command which ends or begins its rest.
pub type Phase =
  | owed_first_stop(carried_rest: Duration)  // Each pump begins here, with its rest from last run.
  | resting(since: MonotonicTime)  // when its stop was sent, set back by any carried rest
  | owed_start(resting_since: MonotonicTime)  // If it's let go now, it goes on resting.
  | started(confirm_from: MonotonicTime)  // A START has been tried, even if it couldn't be sent.
  | owed_stop  // It was let go after a START.

pub spec fn Phase.rest_began_at(self) -> MonotonicTime? {
  if self is :resting(time) | :owed_start(time) { time } else { none }
}

pub spec fn Phase.unused_carried_rest(self) -> Duration {
  if self is :owed_first_stop(rest) { rest } else { 0s }
}

pub spec fn Phase.confirm_began_at(self) -> MonotonicTime? {
  if self is :started(time) { time } else { none }
}

// All that a decision may do to a phase.
spec fn Phase.after_choice(self, is_chosen: Bool) -> Phase {
  if @rest_began_at() is some(time) {
    return if is_chosen { :owed_start(time) } else { :resting(time) }
  }

  if self is :started(_) and not is_chosen { :owed_stop } else { self }
}

// A stop that's owed begins an off-time, less the rest that the pump carried. No other does.
pub spec fn Phase.is_after_stop(self, before: Phase, now: MonotonicTime) -> Bool {
  if before is :owed_first_stop(_) | :owed_stop {
    self is :resting(since) and since == now - before.unused_carried_rest()
  } else {
    self == before
  }
}

pub type Motors {
  pub readonly min_off: Duration,

  // The pumps that should be running, in the order that they were chosen.
  pub readonly chosen: List<Pump> = [],

  // A pump keeps its place here once it's let go, since its stop has yet to be sent.
  pub readonly stop_order: StopOrder,

  pub readonly phases: [Phase; max_pumps],
}
  claim every pump in @chosen { @chosen.count(other => other == pump) == 1 }
  claim every pump in 0..max_pumps {
    @chosen.has(pump) == (@phases[pump] is :owed_start(_) | :started(_))
  }

  // **Rule 10.**
  claim reverses(@stop_order, @chosen)

pub fn Motors.new(
  min_off: Duration,
  stop_order: StopOrder = by_number,
  carried: Rests = no_rests,
) -> Motors {
  claim result.chosen.is_empty() and result.min_off == min_off and result.stop_order == stop_order
  claim every pump in 0..max_pumps { result.phases[pump] == :owed_first_stop(carried[pump]) }

  var phases = [Phase.owed_stop; max_pumps]
  for pump in 0..max_pumps { phases[pump] = :owed_first_stop(carried[pump]) }

  Motors { min_off, stop_order, phases }
}

pub fn Motors.rests(self, now: MonotonicTime) -> Rests {
  claim every pump in 0..max_pumps {
    spec phase = @phases[pump]
    result[pump]
      == if phase.rest_began_at() is some(time) { now - time } else { phase.unused_carried_rest() }
  }

  var rests = no_rests
  for pump in 0..max_pumps {
    rests[pump] = match @phases[pump] {
      :owed_first_stop(carried_rest) => carried_rest
      :resting(since) | :owed_start(since) => now - since
      :started(_) | :owed_stop => 0s
    }
  }

  rests
}

pub fn Motors.started(self) -> List<Pump> {
  claim every pump in 0..max_pumps { result.has(pump) == (@phases[pump] is :started(_)) }

  @chosen.filter(pump => @phases[pump] is :started(_))
}

// Whether it's idle, and has been for an off-time.
pub fn Motors.is_rested(self, pump: Pump, now: MonotonicTime) -> Bool {
  claim if @phases[pump].rest_began_at() is some(time) and not @chosen.has(pump) {
    result == (now - time >= @min_off)
  } else {
    not result
  }

  @phases[pump] is :resting(since) and now - since >= @min_off
}

// A pump that's chosen and let go again changes the order of stops, so it counts as a change.
pub fn Motors.has_same_choice(self, other: Motors) -> Bool {
  @chosen == other.chosen and @stop_order == other.stop_order
}

// No pump's rest has been moved or forgotten, and none has been told anything.
spec fn only_chooses(before: Motors, after: Motors) -> Bool {
  after.min_off == before.min_off and every pump in 0..max_pumps {
    after.phases[pump] == before.phases[pump].after_choice(after.chosen.has(pump))
  }
}

// A failed pump stops before an available one, and otherwise the last to start stops first.
spec fn stops_before(order: StopOrder, roster: Roster, pump: Pump, other: Pump) -> Bool {
  if roster.is_available(pump) != roster.is_available(other) { return roster.is_available(other) }
  is_ahead(order, pump, other)
}

// A pump that may still run only stops if every place is filled, each by a pump that stops after
// it, or by an available one that it has given way to. So taking one pump out never stops another,
// and failed pumps never replace one another.
pub spec fn stops_in_turn(before: Motors, after: Motors, wanted: Int, roster: Roster) -> Bool {
  every stopped in 0..max_pumps {
    if before.chosen.has(stopped) and not after.chosen.has(stopped) and roster.may_run(stopped) {
      after.chosen.size >= wanted and every pump in 0..max_pumps {
        if after.chosen.has(pump) {
          if before.chosen.has(pump) {
            stops_before(before.stop_order, roster, stopped, pump)
          } else {
            roster.is_available(pump) and not roster.is_available(stopped)
          }
        }
      }
    }
  }
}

// A failed pump only runs if every available pump is running too, or has yet to rest.
pub spec fn runs_failed_pumps_last(motors: Motors, roster: Roster, now: MonotonicTime) -> Bool {
  every pump in motors.chosen {
    roster.is_available(pump) or every other in 0..max_pumps {
      not (roster.is_available(other) and motors.is_rested(other, now))
    }
  }
}

pub spec fn is_newly_chosen(before: Motors, after: Motors, pump: Pump) -> Bool {
  after.chosen.has(pump) and not before.chosen.has(pump)
}

// Only a start changes the order in which pumps are told to stop, and only for that pump, which
// goes ahead of all that didn't start.
pub spec fn keeps_stop_order(before: Motors, after: Motors) -> Bool {
  every pump in 0..max_pumps {
    every other in 0..max_pumps {
      is_newly_chosen(before, after, other)
        or not (is_newly_chosen(before, after, pump) or is_ahead(before.stop_order, pump, other))
        or is_ahead(after.stop_order, pump, other)
    }
  }
}

// Each pump that starts comes before any other that could have started, unless that one started
// just before it.
pub spec fn starts_in_turn(
  before: Motors,
  after: Motors,
  roster: Roster,
  now: MonotonicTime,
) -> Bool {
  every pump in 0..max_pumps {
    not is_newly_chosen(before, after, pump) or every other in 0..max_pumps {
      if other != pump and roster.may_run(other) and before.is_rested(other, now) {
        roster.starts_before(pump, other)
          or (after.chosen.has(other) and is_ahead(after.stop_order, pump, other))
      }
    }
  }
}

// Chooses pumps and lets them go, to run as near to `wanted` as their service, trips and off-times
// allow.
pub fn Motors.follow(edit self, wanted: Demand, roster: Roster, now: MonotonicTime) {
  // **Rule 1.** A pump starts only if it has been off for long enough, and that time isn't moved.
  claim every pump in @chosen {
    (old @chosen).has(pump) or ((old @phases)[pump] is :resting(since) and now - since >= @min_off)
  }

  claim only_chooses(old self, self)

  // **Rules 4, 5, 6 and 11.**
  claim @chosen.size <= wanted
  claim @chosen.size == wanted
    or every pump in 0..max_pumps { not (roster.may_run(pump) and @is_rested(pump, now)) }
  claim every pump in @chosen { roster.may_run(pump) }

  claim runs_failed_pumps_last(self, roster, now)
  claim starts_in_turn(old self, self, roster, now)
  claim stops_in_turn(old self, self, wanted, roster)
  claim keeps_stop_order(old self, self)

  @let_go_unfit(roster)
  while @chosen.size > wanted {
    invariant every pump in 0..max_pumps {
      if @chosen.has(pump) { (old @chosen).has(pump) and roster.may_run(pump) }
    }

    _ = @let_go_next(roster)
  }

  loop {
    invariant only_chooses(old self, self) and @chosen.size <= wanted
    invariant every pump in 0..max_pumps {
      if @chosen.has(pump) {
        roster.may_run(pump) and ((old @chosen).has(pump) or (old self).is_rested(pump, now))
      }
    }

    invariant starts_in_turn(old self, self, roster, now)
    invariant stops_in_turn(old self, self, wanted, roster)
    invariant keeps_stop_order(old self, self)

    is_rested = [@is_rested(0, now), @is_rested(1, now), @is_rested(2, now), @is_rested(3, now)]
    pump = roster.next_to_start(is_rested) else return
    if @chosen.size == wanted {
      // A failed pump gives way, but only to an available one.
      if not roster.is_available(pump) { return }
      if @chosen.all(other => roster.is_available(other)) { return }
      failed = @let_go_next(roster)

      // A failed pump that was already running is swapped for one that was already rested.
      prove not roster.is_available(failed)
      prove not (old @chosen).has(pump)
      prove (old self).is_rested(pump, now)
      prove (old @chosen).has(failed)
      prove every other in 0..max_pumps {
        if @chosen.has(other) and (old @chosen).has(other) {
          stops_before(old @stop_order, roster, failed, other)
        }
      }
    }

    @choose(pump)
  }
}

fn Phase.let_go(self) -> Phase {
  match self {
    :owed_start(since) => :resting(since)
    :started(_) => :owed_stop
    :owed_first_stop(_) | :resting(_) | :owed_stop => self
  }
}

// Lets go of the pumps that are out for service or tripped.
fn Motors.let_go_unfit(edit self, roster: Roster) {
  claim only_chooses(old self, self) and @stop_order == old @stop_order
  claim every pump in 0..max_pumps {
    @chosen.has(pump) == ((old @chosen).has(pump) and roster.may_run(pump))
  }

  @chosen.retain(pump => roster.may_run(pump))
  for pump in 0..max_pumps {
    if not roster.may_run(pump) { @phases[pump] = @phases[pump].let_go() }
  }
}

// Returns the pump that it let go.
fn Motors.let_go_next(edit self, roster: Roster) -> Pump {
  require not @chosen.is_empty()
  claim (old @chosen).has(result) and @chosen.size == (old @chosen).size - 1
  claim every pump in 0..max_pumps {
    @chosen.has(pump) == ((old @chosen).has(pump) and pump != result)
  }

  claim every pump in 0..max_pumps {
    if @chosen.has(pump) { stops_before(@stop_order, roster, result, pump) }
  }

  claim only_chooses(old self, self) and @stop_order == old @stop_order

  last_failed = @chosen.find_last_where(pump => not roster.is_available(pump))
  pump = @chosen.remove(last_failed else @chosen.size - 1)
  @phases[pump] = @phases[pump].let_go()
  pump
}

fn Motors.choose(edit self, pump: Pump) {
  require @phases[pump] is :resting(_)
  claim only_chooses(old self, self) and @chosen.size == (old @chosen).size + 1
  claim every other in 0..max_pumps {
    @chosen.has(other) == (other == pump or (old @chosen).has(other))
  }

  claim every first in 0..max_pumps {
    every second in 0..max_pumps {
      is_ahead(@stop_order, first, second)
        == (second != pump and (first == pump or is_ahead(old @stop_order, first, second)))
    }
  }

  @chosen.push(pump)
  @stop_order = move_to_front(@stop_order, pump)
  if @phases[pump] is :resting(since) { @phases[pump] = :owed_start(since) }
}

// Ends the rest of each pump that was owed a START, and begins its confirm time.
pub fn Motors.note_starts_tried(edit self, now: MonotonicTime) {
  claim identical(self, Motors { ..old self, phases: @phases })
  claim every pump in 0..max_pumps {
    spec was = (old @phases)[pump]
    @phases[pump] == if was is :owed_start(_) { :started(now) } else { was }
  }

  for pump in 0..max_pumps {
    if @phases[pump] is :owed_start(_) { @phases[pump] = :started(now) }
  }
}

// Begins or resumes a pump's off-time, unless the stop that was sent only repeats an earlier one.
pub fn Motors.note_stop_sent(edit self, pump: Pump, now: MonotonicTime) {
  claim identical(self, Motors { ..old self, phases: @phases })
  claim every other in 0..max_pumps {
    spec was = (old @phases)[other]
    if other == pump { @phases[other].is_after_stop(was, now) } else { @phases[other] == was }
  }

  match @phases[pump] {
    :owed_first_stop(carried_rest) => @phases[pump] = :resting(now - carried_rest)
    :owed_stop => @phases[pump] = :resting(now)
    :resting(_) | :owed_start(_) | :started(_) => {}
  }
}

// A reply that had to wait its turn never makes the confirm time end sooner.
pub fn Motors.restart_confirm_time(edit self, pump: Pump, time: MonotonicTime) {
  if @phases[pump] is :started(earlier) and earlier < time { @phases[pump] = :started(time) }
}
