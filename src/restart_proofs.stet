// What a station keeps when it's saved and then rebuilt. Nothing here is part of the program.
import ./motors { Motors }
import ./roster { Pump }
import ./station { Memory, Settings, Station }

// **Rules 7 and 11,** from any state, and even if the restart changes the set points or the number
// of pumps. Writing the memory to the disk and reading it back are only tested.
pub proof fn restart_keeps_hours_and_roles(
  before: Station,
  shut_down_at: MonotonicTime?,
  unreachable: [Pump],
  settings: Settings,
  now: MonotonicTime,
) {
  spec memory = if shut_down_at is some(time) {
    before.final_memory(time, unreachable)
  } else {
    before.memory()
  }

  spec after = Station.new(settings, memory, now)
  claim after.roster.records == before.roster.records
  claim after.last_sequence == before.last_sequence and after.demand == before.demand

  // **Rule 10.**
  claim motors.reverses(after.motors.stop_order, before.motors.chosen)

  // **Rule 3.** The lead only passes if its panel was left out, or there was no lead.
  claim if before.roster.lead is some(lead) and lead < settings.set_points.stages.size {
    after.roster.lead == lead
  } else {
    after.roster.is_lead_fair()
  }
}

// The motors of a station that has just been started, once it has sent one stop.
fn after_first_stop(
  settings: Settings,
  memory: Memory,
  pump: Pump,
  sent_at: MonotonicTime,
) -> Motors {
  var station = Station.new(settings, memory, sent_at)
  station.note_stop_sent(pump, sent_at)
  station.motors
}

// **Rules 1 and 12.** A pump's rest goes on from just where the shutdown left it, whatever its
// role and however long the controller was down. So it's rested as soon as the two parts make an
// off-time, and no sooner, and the next shutdown saves their sum.
pub proof fn restart_keeps_rest(
  before: Station,
  shut_down_at: MonotonicTime,
  unreachable: [Pump],
  settings: Settings,
  pump: Pump,
  sent_at: MonotonicTime,
  now: MonotonicTime,
) {
  spec had = if before.motors.phases[pump].rest_began_at() is some(time) {
    shut_down_at - time
  } else if pump < before.roster.pump_count and not unreachable.has(pump) {
    before.motors.phases[pump].unused_carried_rest()
  } else {
    0s
  }

  // The clock's range is some 18,000 years each way.
  require 0s <= had <= sent_at - MonotonicTime.distant_past()

  spec memory = before.final_memory(shut_down_at, unreachable)
  spec after = after_first_stop(settings, memory, pump, sent_at)
  claim after.is_rested(pump, now) == (had + (now - sent_at) >= settings.min_off)
  claim after.rests(now)[pump] == had + (now - sent_at)
}
