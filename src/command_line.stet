// The program's options, and the settings that they give the station.
import cli
import net
import settings
import ./set_points { Level, SetPoints, Stage }
import ./station { Settings }

pub const program_name: Literal = "alternator"

// Starts and stops the pumps of a lift station, and keeps their run hours even. Give --panel,
// --start and --stop once for each pump. Levels are in millimeters.
pub data Options {
  sensors: net.Address,            // the UDP address that level reports are sent to
  console: net.Port,               // the TCP port for operators, on this machine only
  data: cli.File,                  // the folder that keeps the hours and roles
  panel: List<settings.Peer>,      // the UDP address of pump 1's panel, then pump 2's, and so on
  start: List<Level>,              // the level that starts the lead, then the first lag, and so on
  stop: List<Level>,               // the levels that stop them, in the same order
  high_alarm: Level,               // the level that raises the alarm
  min_off: Duration,               // how long a pump has to stay off, such as 2m
  sensor_timeout: Duration = 30s,  // how long pumps may run on without a new report
  confirm_time: Duration?,         // fail a pump after this long with no RUNNING reply, 3s or more
}
  where start.size == panel.size and stop.size == panel.size,
    "give --panel, --start and --stop once for each pump",
    min_off > 0s, "--min-off has to be above 0",
    sensor_timeout > 0s, "--sensor-timeout has to be above 0",
    (confirm_time else 3s) >= 3s, "--confirm-time has to be at least 3s"

pub Options is cli.Cli

pub spec fn follows_options(given: Settings, options: Options) -> Bool {
  given.min_off == options.min_off
    and given.sensor_timeout == options.sensor_timeout
    and given.confirm_time == options.confirm_time
    and given.set_points.high_alarm == options.high_alarm
    and given.set_points.stages.size == options.panel.size
    and every i, stage in given.set_points.stages {
      stage.start == options.start[i] and stage.stop == options.stop[i]
    }
}

pub fn station_settings(options: Options) -> Settings {
  claim if succeeds { follows_options(result, options) }

  stages = List.filled_by(options.panel.size, i => Stage {
    start: options.start[i],
    stop: options.stop[i],
  })

  set_points = SetPoints.new(stages, options.high_alarm) catch invalid {
    fail cli.invalid(program_name, invalid.message)
  }

  Settings {
    set_points,
    min_off: options.min_off,
    sensor_timeout: options.sensor_timeout,
    confirm_time: options.confirm_time,
  }
}
