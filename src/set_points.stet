// How many pumps a level calls for.
must not panic

import ./roster { PumpCount, max_pumps }

// In millimeters. A sensor that has drifted may read below 0.
pub type Level = Int

// A number of pumps to run.
pub type Demand = Int where 0 <= it <= max_pumps

// A stage calls for one pump, from when the level reaches `start` until it has fallen to `stop`.
// The first stage is the lead's, and the others are the lags'.
pub data Stage { start: Level, stop: Level }

pub type SetPoints { pub readonly stages: List<Stage>, pub readonly high_alarm: Level }
  where 2 <= stages.size <= max_pumps
  claim every stage in @stages { stage.stop < stage.start <= @high_alarm }
  claim every i in 1..@stages.size {
    @stages[i - 1].start < @stages[i].start and @stages[i - 1].stop <= @stages[i].stop
  }

pub table Invalid      | message: LogLine {
  stage_count          | "a station has two to four pumps"
  stop_not_below_start | "each --stop has to be below its --start"
  out_of_order         | "each --start has to be above the last, and no --stop below the last"
  low_alarm            | "--high-alarm can't be below a --start"
}

pub fn SetPoints.new(take stages: List<Stage>, high_alarm: Level) -> SetPoints fails Invalid {
  claim if succeeds {
    result.stages == old stages and result.high_alarm == high_alarm
  }

  if not (2 <= stages.size <= max_pumps) { fail :stage_count }
  if stages.any(stage => stage.stop >= stage.start) { fail :stop_not_below_start }
  if stages.any(stage => stage.start > high_alarm) { fail :low_alarm }
  for i in 1..stages.size {
    if stages[i].start <= stages[i - 1].start or stages[i].stop < stages[i - 1].stop {
      fail :out_of_order
    }
  }

  SetPoints { stages, high_alarm }
}

pub fn SetPoints.pump_count(self) -> PumpCount { @stages.size }

// Returns how many pumps `level` calls for, if the level before it called for `before`.
pub fn SetPoints.demand(self, level: Level, before: Demand) -> Demand {
  claim result <= @stages.size
  claim every i, stage in @stages {
    (i < result) == (level >= stage.start or (i < before and level > stage.stop))
  }

  // A well that has been pumped down calls for no pump, and one at the alarm calls for them all.
  claim if level <= @stages[0].stop { result == 0 }
  claim if level >= @high_alarm { result == @stages.size }

  for i, stage in @stages {
    is_on = if i < before { level > stage.stop } else { level >= stage.start }
    if not is_on { return i }
  }

  @stages.size
}
