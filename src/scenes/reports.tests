// The sensors' reports: which of them count, and what happens when they stop coming.
import server/scenarios { checkpoint, wait }
import ./helpers/fake_panels { FakePanels, Site }
import ./helpers/site { Options, RunList, Runs, ask, report, restart, send_datagram, shows }

with scenarios, Runs = RunList {}, Site = FakePanels {}

test "the console shows the newest report, and nothing else counts" {
  site.run(() => {
    report(5, 1600)
    report(5, 0)
    report(4, 0)
    send_datagram("LEVEL 6")
    send_datagram("LEVEL 6 0{" ".repeat(2000)}")
    expect shows("level 1600\nsequence 5\ncalled-for 2\n") and not shows("alarm")

    report(9, 2500)
    expect shows("level 2500\nsequence 9\ncalled-for 3\n") and shows("alarm high-level\n")
  })
}

test "the high alarm is logged once, as it begins" {
  site.run(() => {
    since = checkpoint()
    for i, level in [2400, 2500, 2600] { report(i, level) }

    expect since.log_lines().count(line => line.contains("alarm: high level")) == 1
  })
}

// ## Silence

test "a level stands for 30 seconds, or for as long as --sensor-timeout says" {
  (sensor_timeout, timeout) = each<(Duration?, Duration)>((none, 30s), (4s, 4s), (45s, 45s))
  site.run(Options { sensor_timeout }, () => {
    wait(12s)
    report(1, 1000)
    wait(timeout - 200ms)
    expect Site.running() == [1]
    wait(1200ms)
    expect Site.running().is_empty() and shows("alarm no-level\n")
  })
}

test "sensors that begin to count again raise an alarm, until an operator resets the sequence" {
  site.run(() => {
    wait(12s)
    since = checkpoint()
    report(500, 1000)
    for sequence in 0..5 {
      wait(5s)
      report(sequence, 1000)
      expect Site.running() == [1]
    }

    wait(6s)
    expect Site.running().is_empty() and shows("alarm no-level\n")
    expect since.was_logged("no new report")

    expect ask("reset-sequence") == "ok\n"
    report(5, 1000)
    expect Site.running() == [2] and not shows("alarm")
  })
}

const silence_alarm = "alarm: the sensors have sent no new report, so the pumps are stopped"

test "sensors that count from 1 after a restart raise an alarm in the log" {
  site.run(() => {
    report(500, 0)
    expect shows("sequence 500\n")
    restart()
    since = checkpoint()
    for sequence in 1..=8 {
      report(sequence, 2600)
      wait(5s)
    }

    expect since.log_lines() == [silence_alarm] and Site.changes().is_empty()
  })
}

type Beat = new_report | old_report | reset | nothing

test "each silence of the sensors is logged once, as it passes the timeout, even the first" {
  beats = List.filled_by(3, _ => each(Beat.all))
  site.run(Options { sensor_timeout: 2s }, () => {
    report(500, 0)
    expect shows("sequence 500\n")
    restart(Options { sensor_timeout: 2s })
    since = checkpoint()
    var silent_beats = 0, silences = 0, is_reset = false
    for i, beat in beats {
      if beat is :new_report { report(501 + i, 0) }
      if beat is :old_report and not is_reset { report(1, 0) }
      if beat is :reset { is_reset = ask("reset-sequence") == "ok\n" }

      // One beat is within the timeout, and two are a tick past it.
      wait(1600ms)
      silent_beats = if beat is :new_report { 1 } else { silent_beats + 1 }
      if silent_beats == 2 { silences += 1 }
      expect since.log_lines().count(line => line == silence_alarm) == silences
    }
  })
}
