// The whole state of a station, and what each event does to it. Nothing here waits or uses a port.
import bytes { Bytes }
import ./motors { Motors, Rests, StopOrder }
import ./replies { Reply }
import ./roster { Fault, Pump, Roster, max_pumps }
import ./set_points { Demand, Level, SetPoints }
import ./watch

pub data Settings {
  set_points: SetPoints,
  min_off: Duration,
  sensor_timeout: Duration,
  confirm_time: Duration? = none,  // none if replies are ignored
} where sensor_timeout > 0s

pub data Report { sequence: u64, level: Level }

pub type Event =
  | report(Report)
  | reply(Reply)
  | tick  // Only time has passed.
  | set_out_for_service(Pump, Bool)
  | clear(Pump)     // An operator ends its failure or trip.
  | reset_sequence  // An operator says that the sensors have begun to count again.
  | shut_down       // Nobody will be watching the level, so no pump can be left running.

// What's known of the level. The sensors' silence is counted from `since`.
pub type Reading =
  | awaited(since: MonotonicTime)  // The station has just started, and has accepted no report yet.
  | known(level: Level, since: MonotonicTime)
  | lost       // The silence has outlasted the sensor timeout.
  | unwatched  // The controller is shutting down, which is no fault of the sensors.

// What outlasts a restart. The level doesn't, since anything may have happened while the controller
// was down. The demand does, so that a cycle goes on where it left off. So does the order of stops,
// since a crash leaves the pumps for the next controller to stop.
pub data Memory {
  roster: Roster = Roster.new(max_pumps),
  last_sequence: u64? = none,
  demand: Demand = 0,
  stop_order: StopOrder = motors.by_number,

  // Only a shutdown saves these. At any other time, a pump may yet start with nothing more saved.
  rests: Rests = motors.no_rests,
}

pub Memory is Bytes { is_saved = true }

pub fn Memory.without_rests(self) -> Memory { Memory { ..self, rests: motors.no_rests } }

pub type Station {
  pub readonly settings: Settings,
  pub readonly roster: Roster,
  pub readonly motors: Motors,
  pub readonly is_still_running: [Bool; max_pumps] = [false; max_pumps],  // against its command
  pub readonly now: MonotonicTime,  // the time of the latest event
  pub readonly last_sequence: u64? = none,
  pub readonly reading: Reading,
  pub readonly demand: Demand = 0,  // what the latest level called for
}
  claim @motors.min_off == @settings.min_off

  // **Rule 4.** No more pumps are chosen than the level calls for. Whatever came before, that's no
  // more than the stages whose stop points it's above, and no fewer than those that it has reached.
  claim @motors.chosen.size <= if @reading is :known(_, _) { @demand } else { 0 }
  claim if @reading is :known(level, _) {
    every i, stage in @settings.set_points.stages {
      if i < @demand { level > stage.stop } else { level < stage.start }
    }
  }
  claim if @reading is :known(_, _) { @demand <= @settings.set_points.stages.size }
  claim if @reading is :awaited(since) | :known(_, since) {
    @now - since <= @settings.sensor_timeout
  }

  // **Rules 6 and 11.**
  claim every pump in @motors.chosen {
    not @roster.records[pump].is_out_for_service and @roster.fault(pump) != :tripped
  }

  // Nor is a pump chosen that has no panel.
  claim every pump in @motors.chosen { pump < @settings.set_points.stages.size }
  claim @roster.pump_count == @settings.set_points.stages.size

  // A pump that has been told to start isn't running against its command.
  claim every pump in 0..max_pumps {
    if @motors.phases[pump] is :started(_) { not @is_still_running[pump] }
  }

  // **Rule 1.**
  claim every method {
    every pump in @motors.chosen {
      (old @motors).chosen.has(pump)
        or ((old @motors).phases[pump] is :resting(since) and @now - since >= @settings.min_off)
    }
  }

  claim every method { motors.starts_in_turn(old @motors, @motors, @roster, @now) }
  claim every method {
    motors.stops_in_turn(old @motors, @motors, @pumps_called_for(), @roster)
  }

  // **Rule 10.**
  claim every method { motors.keeps_stop_order(old @motors, @motors) }

  claim every method { @settings == old @settings }

  // **Rule 3.**
  claim every method {
    if @roster.lead != (old @roster).lead { @roster.is_lead_fair() }
  }

pub fn Station.new(settings: Settings, memory: Memory, now: MonotonicTime) -> Station {
  // **Rules 7 and 11.**
  claim if memory.roster.pump_count == settings.set_points.stages.size {
    result.memory() == memory.without_rests()
  }

  claim result.settings == settings and result.reading == :awaited(now)

  // **Rules 1 and 12.** Each pump carries its rest, but isn't rested until its stop has been sent.
  claim result.motors.chosen.is_empty()
  claim every pump in 0..max_pumps {
    result.motors.phases[pump] == :owed_first_stop(memory.rests[pump])
  }

  var roster = memory.roster
  roster.set_pump_count(settings.set_points.pump_count())
  Station {
    settings,
    roster,
    motors: Motors.new(settings.min_off, memory.stop_order, memory.rests),
    now,
    reading: :awaited(now),
    last_sequence: memory.last_sequence,
    demand: memory.demand,
  }
}

pub fn Station.handle(edit self, event: Event, now: MonotonicTime) {
  require now >= @now

  // **Rule 2.** A report that isn't newer changes nothing, and any other is accepted.
  spec is_stale =
    event is :report(sent) and old @last_sequence is some(last) and sent.sequence <= last

  claim if is_stale { identical(self, old self) } else { @now == now }
  claim if event is :report(sent) and not is_stale {
    @last_sequence == sent.sequence and @reading == :known(sent.level, now)
  }

  claim if event is not :report(_) | :reset_sequence { @last_sequence == old @last_sequence }

  claim if event is :reset_sequence { @last_sequence is none }

  // **Rule 4.** Only a report changes what's called for, and it does so by the set points.
  claim if event is :report(sent) and not is_stale {
    @demand == @settings.set_points.demand(sent.level, before: old @demand)
  } else {
    @demand == old @demand
  }

  // A level stands until it's too old, or the controller shuts down.
  claim if event is not :report(_) {
    spec is_too_old =
      old @reading is :awaited(since) | :known(_, since) and now - since > @settings.sensor_timeout
    @reading
      == if event is :shut_down { :unwatched } else if is_too_old { :lost } else { old @reading }
  }

  // **Rule 3.** The lead passes at the end of every cycle, and otherwise only if it's unavailable.
  claim if old @demand > 0 and @demand == 0 {
    @roster.is_lead_fair()
  } else if (old @roster).lead is some(lead) and @roster.is_available(lead) {
    @roster.lead == lead
  }

  // A pump's hours grow by just the time that it has been told to run.
  claim is_stale or every pump in 0..max_pumps {
    spec gained = if (old @motors).phases[pump] is :started(_) { now - old @now } else { 0s }
    @roster.records[pump].run_time == (old @roster).records[pump].run_time + gained
  }

  // **Rule 6.** A pump is in service until it's taken out, and again once it's put back.
  claim every pump in 0..@roster.pump_count {
    if event is :set_out_for_service(named, is_out) and named == pump {
      @roster.records[pump].is_out_for_service == is_out
    } else {
      @roster.records[pump].is_out_for_service == (old @roster).records[pump].is_out_for_service
    }
  }

  // **Rule 11.** Nothing else ends a trip.
  claim every pump in 0..max_pumps {
    if (old @roster).fault(pump) == :tripped and event != :clear(pump) {
      @roster.fault(pump) == :tripped and not @motors.chosen.has(pump)
    }
  }

  claim every pump in 0..max_pumps {
    @roster.fault(pump) == fault_after(old self, event, pump, now)
  }

  claim every pump in 0..max_pumps {
    not @motors.chosen.has(pump)
      or @motors.phases[pump].confirm_began_at() == confirm_start_after(old self, event, pump, now)
  }

  claim every pump in 0..max_pumps {
    @is_still_running[pump] == is_heard_running_late(old self, event, pump)
  }

  // **Rules 1 and 12.** No event moves the time of a stop, or forgets it, or changes the rest that
  // a pump has carried.
  claim every pump in 0..max_pumps {
    spec was = (old @motors).phases[pump]
    @motors.phases[pump].rest_began_at() == was.rest_began_at()
      and @motors.phases[pump].unused_carried_rest() == was.unused_carried_rest()
  }

  // **Rule 5.** Fewer pumps are chosen than are called for only if no other can start.
  claim is_stale
    or @motors.chosen.size == @pumps_called_for()
    or every pump in 0..max_pumps { not (@roster.may_run(pump) and @motors.is_rested(pump, now)) }

  claim is_stale or motors.runs_failed_pumps_last(@motors, @roster, now)

  if event is :report(report) and @last_sequence is some(last) and report.sequence <= last {
    return
  }

  @roster.add_run_time(@motors.started(), now - @now)
  @now = now
  if @reading is :awaited(since) | :known(_, since) and now - since > @settings.sensor_timeout {
    @reading = :lost
  }

  match event {
    :report(report) => {
      demand = @settings.set_points.demand(report.level, before: @demand)
      if @demand > 0 and demand == 0 { @roster.pass_lead() }
      @demand = demand
      @reading = :known(report.level, now)
      @last_sequence = report.sequence
    }
    :reply(reply) => if @settings.confirm_time is some(confirm_time) {
      if reply.state is :tripped { @roster.set_fault(reply.pump, :tripped) }
      if watch.shows_water_moving(reply, @motors) {
        @roster.set_fault(reply.pump, none)
        @motors.restart_confirm_time(reply.pump, reply.arrived_at)
      }

      @is_still_running[reply.pump] = watch.shows_still_running(reply, @motors, confirm_time)
    }

    // At any other event, a reply that would spare the pump might be next in line.
    :tick => if @settings.confirm_time is some(confirm_time) {
      watch.fail_overdue(edit @roster, @motors, confirm_time, now)
    }
    :set_out_for_service(pump, is_out) => @roster.set_out_for_service(pump, is_out)
    :clear(pump) => if @roster.fault(pump) is not none {
      @roster.set_fault(pump, none)
      @motors.restart_confirm_time(pump, now)
    }
    :reset_sequence => @last_sequence = none
    :shut_down => @reading = :unwatched
  }

  @motors.follow(if @reading is :known(_, _) { @demand } else { 0 }, @roster, now)
}

// Ends the rest of each pump that has just been told to start, and begins its confirm time.
pub fn Station.note_starts_tried(edit self, now: MonotonicTime) {
  // **Rules 1 and 12.**
  claim every pump in 0..max_pumps {
    spec was = (old @motors).phases[pump]
    @motors.phases[pump] == if was is :owed_start(_) { :started(now) } else { was }
  }

  claim every pump in 0..max_pumps {
    @is_still_running[pump] == ((old @is_still_running)[pump] and not @motors.chosen.has(pump))
  }

  claim @motors.chosen == (old @motors).chosen
  claim identical(self, Station {
    ..old self,
    motors: @motors,
    is_still_running: @is_still_running,
  })

  @motors.note_starts_tried(now)
  for pump in 0..max_pumps {
    if @motors.chosen.has(pump) { @is_still_running[pump] = false }
  }
}

pub fn Station.note_stop_sent(edit self, pump: Pump, now: MonotonicTime) {
  // **Rule 1.** An off-time can only begin now, less the rest that the pump carried.
  claim every other in 0..max_pumps {
    spec phase = @motors.phases[other]
    spec was = (old @motors).phases[other]
    if other == pump { phase.is_after_stop(was, now) } else { phase == was }
  }

  // **Rule 5.** It does begin, unless the pump is chosen.
  claim @motors.chosen.has(pump) or @motors.phases[pump] is :resting(_)

  claim @motors.chosen == (old @motors).chosen
  claim identical(self, Station { ..old self, motors: @motors })

  @motors.note_stop_sent(pump, now)
}

pub fn Station.memory(self) -> Memory {
  // **Rule 1.** A crash leaves no rest to carry.
  claim every rest in result.rests { rest == 0s }

  Memory {
    roster: @roster,
    last_sequence: @last_sequence,
    demand: @demand,
    stop_order: @motors.stop_order,
    rests: motors.no_rests,
  }
}

// What to save once no pump can start again. A pump that has had no stop only keeps what it carried
// if the run was just too short for one, and not if its panel is unreachable or was left out.
pub fn Station.final_memory(self, now: MonotonicTime, unreachable: [Pump]) -> Memory {
  var rests = @motors.rests(now)
  for pump in 0..max_pumps {
    is_cut_off = pump >= @roster.pump_count or unreachable.has(pump)
    if is_cut_off and @motors.phases[pump] is :owed_first_stop(_) { rests[pump] = 0s }
  }

  Memory { ..@memory(), rests }
}

// How many pumps should be running.
pub fn Station.pumps_called_for(self) -> Demand {
  if @reading is :known(_, _) { @demand } else { 0 }
}

pub fn Station.level(self) -> Level? {
  if @reading is :known(level, _) { level } else { none }
}

pub fn Station.is_at_high_alarm(self) -> Bool {
  @level() is some(level) and level >= @settings.set_points.high_alarm
}

// ## Terms for the claims of `handle`

// The event's reply, if it's from this pump's panel and replies aren't ignored.
spec fn reply_from(before: Station, event: Event, pump: Pump) -> Reply? {
  :reply(reply) = event else return none
  if reply.pump == pump and before.settings.confirm_time is not none { reply } else { none }
}

spec fn confirms_run(before: Station, reply: Reply) -> Bool {
  reply.state is :running
    and reply.answers_start
    and before.motors.phases[reply.pump] is :started(_)
}

spec fn fault_after(before: Station, event: Event, pump: Pump, now: MonotonicTime) -> Fault? {
  if event == :clear(pump) { return none }
  if reply_from(before, event, pump) is some(reply) {
    if reply.state is :tripped { return :tripped }
    if confirms_run(before, reply) { return none }
  }

  is_overdue = before.settings.confirm_time is some(confirm_time)
    and before.motors.phases[pump] is :started(time)
    and now - time >= confirm_time
  if event is :tick and is_overdue { :failed } else { before.roster.fault(pump) }
}

// Only a RUNNING of this run, or the clearing of a failure, gives a pump that's running more time.
spec fn confirm_start_after(
  before: Station,
  event: Event,
  pump: Pump,
  now: MonotonicTime,
) -> MonotonicTime? {
  time = try before.motors.phases[pump].confirm_began_at()
  if event == :clear(pump) and before.roster.fault(pump) is not none { return max(time, now) }
  reply = reply_from(before, event, pump) else return time
  if confirms_run(before, reply) { max(time, reply.arrived_at) } else { time }
}

// Whether the pump's latest reply was a RUNNING that came a confirm time into its off-time.
spec fn is_heard_running_late(before: Station, event: Event, pump: Pump) -> Bool {
  reply = reply_from(before, event, pump) else return before.is_still_running[pump]
  reply.state is :running
    and before.settings.confirm_time is some(confirm_time)
    and before.motors.phases[pump].rest_began_at() is some(time)
    and reply.arrived_at - time >= confirm_time
}
