// The station's pumps, with their hours, roles and faults.
must not panic

import bytes { Bytes }

pub const max_pumps = 4

pub type PumpCount = Int where 2 <= it <= max_pumps

// A pump's position, from 0. Operators and panels know it by its `number`.
pub type Pump = Int where 0 <= it < max_pumps

pub fn number(pump: Pump) -> Int { pump + 1 }

// A failed pump wasn't heard to move water, and a tripped one's panel said that it had tripped.
pub type Fault = failed | tripped

pub data Record { run_time: Duration = 0s, is_out_for_service: Bool = false, fault: Fault? = none }

fn Record.is_available(self) -> Bool { not @is_out_for_service and @fault is none }

fn Record.is_last_resort(self) -> Bool { not @is_out_for_service and @fault == :failed }

pub type Roster {
  pub readonly pump_count: PumpCount,
  pub readonly records: [Record; max_pumps] = [Record {}; max_pumps],
  pub readonly lead: Pump? = 0,
}
  // The lead is an available pump, and there is one whenever any pump is available.
  claim if @lead is some(lead) { lead < @pump_count and @records[lead].is_available() }
  claim if @lead is none {
    every pump in 0..@pump_count { not @records[pump].is_available() }
  }
  claim every method {
    if @lead != old @lead { @is_lead_fair() }
  }

pub Roster is Bytes

// **Rule 3.** No available pump has fewer hours than the lead, or as few and a lower number.
pub spec fn Roster.is_lead_fair(self) -> Bool {
  lead = @lead else return true
  every other in 0..@pump_count {
    not @is_available(other)
      or @records[lead].run_time < @records[other].run_time
      or (@records[lead].run_time == @records[other].run_time and lead <= other)
  }
}

// The lead starts before any lag, and any lag before a failed pump. Lags start by fewest hours and
// then by lowest number, and so do failed pumps.
pub spec fn Roster.starts_before(self, pump: Pump, other: Pump) -> Bool {
  if @is_available(pump) != @is_available(other) { return @is_available(pump) }
  if @lead == pump { return true }
  if @lead == other { return false }
  @records[pump].run_time < @records[other].run_time
    or (@records[pump].run_time == @records[other].run_time and pump < other)
}

pub fn Roster.new(pump_count: PumpCount) -> Roster {
  claim result.is_lead_fair()

  Roster { pump_count }
}

// A pump that's removed keeps its record, so that a mistake in the options doesn't lose its hours.
pub fn Roster.set_pump_count(edit self, pump_count: PumpCount) {
  claim @pump_count == pump_count and @records == old @records
  claim if old @lead is some(lead) and lead < pump_count { @lead == lead }

  @pump_count = pump_count
  if @lead is some(lead) and lead < pump_count { return }
  @lead = least_run(@records, pump_count)
}

// Returns the pump with this number, if the station has one.
pub fn Roster.find(self, pump_number: Int) -> Pump? {
  if 1 <= pump_number <= @pump_count { pump_number - 1 } else { none }
}

pub fn Roster.is_available(self, pump: Pump) -> Bool {
  claim result
    == (pump < @pump_count and not @records[pump].is_out_for_service and @fault(pump) is none)

  pump < @pump_count and @records[pump].is_available()
}

// Whether it's available, or at least a last resort.
pub fn Roster.may_run(self, pump: Pump) -> Bool {
  claim result
    == (pump < @pump_count and not @records[pump].is_out_for_service and @fault(pump) != :tripped)

  @is_available(pump) or (pump < @pump_count and @records[pump].is_last_resort())
}

pub fn Roster.fault(self, pump: Pump) -> Fault? { @records[pump].fault }

pub fn Roster.faults(self) -> [Fault?; max_pumps] { [@fault(0), @fault(1), @fault(2), @fault(3)] }

pub fn Roster.add_run_time(edit self, running: [Pump], time: Duration) {
  claim @lead == old @lead and @pump_count == old @pump_count
  claim every pump in 0..max_pumps {
    spec was = (old @records)[pump]
    @records[pump]
      == if running.has(pump) { Record { ..was, run_time: was.run_time + time } } else { was }
  }

  for pump in 0..max_pumps {
    if running.has(pump) { @records[pump].run_time += time }
  }
}

pub fn Roster.pass_lead(edit self) {
  claim @is_lead_fair()

  @lead = least_run(@records, @pump_count)
}

// The lead only passes if it has to, so a pump that returns waits for the end of the next cycle.
pub fn Roster.set_out_for_service(edit self, pump: Pump, is_out: Bool) {
  @records[pump].is_out_for_service = is_out
  if @lead is none or (is_out and @lead == pump) { @lead = least_run(@records, @pump_count) }
}

// The lead passes just as when a pump is taken out or put back.
pub fn Roster.set_fault(edit self, pump: Pump, fault: Fault?) {
  claim @pump_count == old @pump_count
  claim every other in 0..max_pumps {
    spec was = (old @records)[other]
    @records[other] == if other == pump { Record { ..was, fault } } else { was }
  }

  claim if old @lead is some(lead) and @is_available(lead) {
    @lead == lead
  } else {
    @is_lead_fair()
  }

  @records[pump].fault = fault
  if @lead is none or (fault is not none and @lead == pump) {
    @lead = least_run(@records, @pump_count)
  }
}

// Returns the pump to start next, of those that may run and are rested. That's the lead if it can
// be, and otherwise the available one with the fewest hours, or failing that, the failed one.
pub fn Roster.next_to_start(self, is_rested: [Bool; max_pumps]) -> Pump? {
  claim if result is some(pump) { @may_run(pump) and is_rested[pump] }
  claim if result is none {
    every pump in 0..max_pumps { not (@may_run(pump) and is_rested[pump]) }
  }

  claim if @lead is some(lead) and is_rested[lead] { result == lead }
  claim if result is some(pump) {
    every other in 0..max_pumps {
      if other != pump and @may_run(other) and is_rested[other] { @starts_before(pump, other) }
    }
  }

  if @lead is some(lead) and is_rested[lead] { return lead }
  least_run(@records, @pump_count, among: is_rested)
    else least_run(@records, @pump_count, among: is_rested, fault: :failed)
}

// Of the pumps in service that have just this fault, or none, returns the one with the fewest
// hours, and of several, the first.
fn least_run(
  records: [Record; max_pumps],
  pump_count: PumpCount,
  among: [Bool; max_pumps] = [true; max_pumps],
  fault: Fault? = none,
) -> Pump? {
  var best: Pump? = none
  for pump in 0..pump_count {
    if records[pump].is_out_for_service or records[pump].fault != fault { continue }
    if not among[pump] { continue }
    if best is some(rival) and records[rival].run_time <= records[pump].run_time { continue }
    best = pump
  }

  best
}
