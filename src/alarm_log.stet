// Writes the log's lines on alarms. It remembers which it has told of, so each is logged once.
import error
import ./output
import ./roster { Fault, Pump, max_pumps }
import ./station { Station }

data StationAlarms {
  has_lost_level: Bool,
  is_level_high: Bool,
  faults: [Fault?; max_pumps],
  is_still_running: [Bool; max_pumps],
}

fn alarms_of(station: Station) -> StationAlarms {
  StationAlarms {
    has_lost_level: station.reading is :lost,
    is_level_high: station.is_at_high_alarm(),
    faults: station.roster.faults(),
    is_still_running: station.is_still_running,
  }
}

pub type AlarmLog { station_alarms: StationAlarms, unreachable: List<Pump> = [] }

// The failures and trips that a station starts with were logged by an earlier run.
pub fn AlarmLog.new(station: Station) -> AlarmLog {
  AlarmLog { station_alarms: alarms_of(station) }
}

pub fn AlarmLog.note_station(edit self, station: Station) {
  after = alarms_of(station)
  if after == @station_alarms { return }
  before = replace(edit @station_alarms, after)
  if after.has_lost_level and not before.has_lost_level {
    output.log("alarm: the sensors have sent no new report, so the pumps are stopped")
  }

  if after.is_level_high and not before.is_level_high { output.log("alarm: high level") }

  for pump in 0..max_pumps {
    number = roster.number(pump)
    if before.faults[pump] != after.faults[pump] {
      if before.faults[pump] is some(fault) {
        output.log("pump {number} is no longer {fault.name}")
      }

      if after.faults[pump] is some(fault) { output.log("alarm: pump {number} has {fault.name}") }
    }

    match (before.is_still_running[pump], after.is_still_running[pump]) {
      (false, true) => output.log("alarm: pump {number} is still running")
      (true, false) => output.log("pump {number} is no longer running against its command")
      else => {}
    }
  }
}

pub fn AlarmLog.note_panels(edit self, unreachable: [Pump]) {
  if unreachable == @unreachable { return }
  for pump in 0..max_pumps {
    number = roster.number(pump)
    match (@unreachable.has(pump), unreachable.has(pump)) {
      (false, true) => output.log("alarm: the panel of pump {number} is unreachable")
      (true, false) => output.log("the panel of pump {number} is no longer unreachable")
      else => {}
    }
  }

  @unreachable = unreachable
}

// For the first of a series of saves that fail.
pub fn note_save_failure(reason: error.Error) {
  output.log("alarm: hours and roles aren't being saved: {reason}")
}
