// These tests run the real main on a simulated network, disk and clock.
import server/scenarios {
  becomes_true, checkpoint, close, consistently, move_clock, read_file, run_command, set_disk_fault,
  start_build, udp_listen_at, wait, write_bytes, write_file,
}
import /src/main
import ./helpers/fake_panels { FakePanels, Site }
import ./helpers/site {
  Ending, Options, RunList, Runs, ask, end, operator, report, restart, send_datagram, shows,
  shut_down, try_to_start,
}

with scenarios, Runs = RunList {}, Site = FakePanels {}

test "a new station has no hours, and pump 1 leads" {
  site.run(() => {
    expect ask("status") == """
      level unknown
      sequence none
      called-for 0
      pump 1 lead resting 0:00:00
      pump 2 lag resting 0:00:00
      pump 3 lag resting 0:00:00
      alarm no-level
      ok

      """
  })
}

test "the console shows the newest report, and nothing else counts" {
  site.run(() => {
    report(5, 1600)
    report(5, 0)
    report(4, 0)
    send_datagram("LEVEL 6")
    send_datagram("LEVEL 6 0{" ".repeat(2000)}")
    expect shows("level 1600\nsequence 5\ncalled-for 2\n") and not shows("alarm")

    report(9, 2500)
    expect shows("level 2500\nsequence 9\ncalled-for 3\n") and shows("alarm high-level\n")
  })
}

test "a cycle starts the pumps in order, stops them in reverse, and passes the lead" {
  site.run(() => {
    wait(12s)
    for i, level in [900, 1000, 1500, 2000, 1100, 700, 400] {
      report(i, level)
      wait(2s)
    }

    expect Site.changes() == ["START 1", "START 2", "START 3", "STOP 3", "STOP 2", "STOP 1"]
    expect shows("pump 1 lag resting 0:00:10\npump 2 lag resting 0:00:06\n")
    expect shows("pump 3 lead resting 0:00:02\n")

    wait(10s)
    expect shows("pump 3 lead ready")
    report(7, 1000)
    expect Site.running() == [3] and shows("pump 3 lead running")
  })
}

test "at the high alarm, pumps wait out their off-time and then start by themselves" {
  site.run(() => {
    wait(12s)
    report(1, 1500)
    report(2, 400)
    report(3, 3000)
    expect consistently(9500ms, () => Site.running() == [3])
    expect becomes_true(2s, () => Site.running() == [1, 2, 3])
  })
}

test "a command that's lost is made good within a second" {
  site.run(() => {
    wait(12s)
    for (sequence, level, running) in [(1, 1500, 2), (2, 400, 0)] {
      Site.set_deaf(true)
      report(sequence, level)
      expect Site.running().size != running
      Site.set_deaf(false)
      expect becomes_true(1100ms, () => Site.running().size == running)
    }
  })
}

test "a pump that's taken out for service stops, and is skipped until it's back" {
  site.run(() => {
    wait(12s)
    report(1, 1000)
    expect ask("out 1") == "ok\n"
    expect Site.changes() == ["START 1", "STOP 1", "START 2"]
    expect shows("pump 1 out resting") and shows("pump 2 lead running")

    report(2, 3000)
    expect consistently(15s, () => Site.running() == [2, 3])
    expect ask("in 1") == "ok\n"
    expect Site.running() == [1, 2, 3] and shows("pump 1 lag running")
  })
}

test "only the station's own pumps can be taken out" {
  site.run(() => {
    expect ask("out 0\nout 4\nin 99") == "error no such pump\n".repeat(3)
    expect not shows(" out ")
  })
}

test "sensors that begin to count again raise an alarm, until an operator resets the sequence" {
  site.run(() => {
    wait(12s)
    since = checkpoint()
    report(500, 1000)
    for sequence in 0..5 {
      wait(5s)
      report(sequence, 1000)
      expect Site.running() == [1]
    }

    wait(6s)
    expect Site.running().is_empty() and shows("alarm no-level\n")
    expect since.was_logged("no new report")

    expect ask("reset-sequence") == "ok\n"
    report(5, 1000)
    expect Site.running() == [2] and not shows("alarm")
  })
}

const silence_alarm = "alarm: the sensors have sent no new report, so the pumps are stopped"

test "sensors that count from 1 after a restart raise an alarm in the log" {
  site.run(() => {
    report(500, 0)
    expect shows("sequence 500\n")
    restart()
    since = checkpoint()
    for sequence in 1..=8 {
      report(sequence, 2600)
      wait(5s)
    }

    expect since.log_lines() == [silence_alarm] and Site.changes().is_empty()
  })
}

type Beat = new_report | old_report | reset | nothing

test "each silence of the sensors is logged once, as it passes the timeout, even the first" {
  beats = List.filled_by(3, _ => each(Beat.all))
  site.run(Options { sensor_timeout: 2s }, () => {
    report(500, 0)
    expect shows("sequence 500\n")
    restart(Options { sensor_timeout: 2s })
    since = checkpoint()
    var silent_beats = 0, silences = 0, is_reset = false
    for i, beat in beats {
      if beat is :new_report { report(501 + i, 0) }
      if beat is :old_report and not is_reset { report(1, 0) }
      if beat is :reset { is_reset = ask("reset-sequence") == "ok\n" }

      // One beat is within the timeout, and two are a tick past it.
      wait(1600ms)
      silent_beats = if beat is :new_report { 1 } else { silent_beats + 1 }
      if silent_beats == 2 { silences += 1 }
      expect since.log_lines().count(line => line == silence_alarm) == silences
    }
  })
}

test "a level stands for 30 seconds, or for as long as --sensor-timeout says" {
  (sensor_timeout, timeout) = each<(Duration?, Duration)>((none, 30s), (4s, 4s), (45s, 45s))
  site.run(Options { sensor_timeout }, () => {
    wait(12s)
    report(1, 1000)
    wait(timeout - 200ms)
    expect Site.running() == [1]
    wait(1200ms)
    expect Site.running().is_empty() and shows("alarm no-level\n")
  })
}

test "a pump rests for as long as --min-off says" {
  min_off = each(2s, 25s)
  site.run(Options { min_off }, () => {
    wait(min_off + 1s)
    report(1, 2000)
    report(2, 400)
    report(3, 2000)
    wait(min_off + 1s)
    expect Site.running() == [1, 2, 3] and min_off <= Site.shortest_rest() <= min_off + 1s
  })
}

test "a line that isn't a command closes the connection" {
  site.run(() => {
    reply = write_bytes("stranger", "hello\nstatus\n", 1s)
    expect reply.bytes() == "error unknown command\n" and reply.is_closed()
    expect ask("x".repeat(300)) == "error line too long\n"
  })
}

test "a datagram or a console line can have 256 bytes, and no more" {
  site.run(() => {
    send_datagram("LEVEL 1 10".pad_end(256))
    send_datagram("LEVEL 2 20".pad_end(257))
    expect ask("status".pad_end(256)).starts_with("level 10\nsequence 1\n")
    expect ask("status".pad_end(257)) == "error line too long\n"
  })
}

test "the console takes 64 operators, and turns the next away" {
  site.run(() => {
    for i in 0..64 {
      expect write_bytes("{i}", "status\n", 1s).bytes().ends_with("ok\n")
    }

    expect ask("status") == "error too many connections\n"
    close("0")
    wait(1s)
    expect shows("ok\n")
  })
}

test "the console closes a connection that's idle for ten minutes" {
  site.run(() => {
    expect shows("ok\n")
    wait(595s)
    expect not write_bytes(operator(), [], 1s).is_closed()
    wait(10s)
    expect write_bytes(operator(), [], 1s).is_closed()
  })
}

test "the high alarm is logged once, as it begins" {
  site.run(() => {
    since = checkpoint()
    for i, level in [2400, 2500, 2600] { report(i, level) }

    expect since.log_lines().count(line => line.contains("alarm: high level")) == 1
  })
}

// Starts the program with one of its usual options changed, and returns why it refused.
fn refusal(usual: Str, changed: Str) -> Text {
  result = run_command(Options {}.command_line().replace(usual, changed))
  expect result.exit_code == 2
  result.stderr
}

test "options that make no sense are refused" {
  scenarios.run(main.main, autostart: false, () => {
    two_more = " --panel 127.0.0.1:9004 --start 2100 --stop 1200".repeat(2)
    expect refusal("--stop 1100", "--stop 1100{two_more}").contains("two to four pumps")
    expect refusal(" --stop 1100", "").contains("once for each pump")
    expect refusal("--stop 400", "--stop 1000").contains("below its --start")
    for address in ["panel1", ":9001", "panel..1:9001", "127.0.0.1:0"] {
      expect refusal("127.0.0.1:9001", address).contains("HOST:PORT")
    }

    expect refusal("--min-off 10s", "--min-off 0s").contains("above 0")
    expect refusal("10s", "10s --sensor-timeout 0s").contains("above 0")
    expect refusal("10s", "10s --confirm-time 2999ms").contains("at least 3s")
  })
}

test "a second controller on the same data gives up, and sends no commands" {
  site.run(() => {
    wait(12s)
    report(1, 1000)
    expect try_to_start().exit_code == 3
    expect Site.changes() == ["START 1"]
  })
}

test "a controller that can't listen leaves its data fit for the next build" {
  site.run(() => {
    expect ask("out 1") == "ok\n"
    end(:crash)
    udp_listen_at("squatter", 7000)
    result = try_to_start()
    expect result.exit_code == 1 and not result.stderr.contains("snapshot")

    close("squatter")
    close(operator())
    start_build(1, [])
    expect shows("pump 1 out")
  })
}

test "a shutdown stops the pumps, and doesn't wait for an idle operator" {
  site.run(() => {
    wait(12s)
    report(1, 1500)
    expect shows("pump 2 lag running")
    shut_down(limit: 999ms)
    expect Site.running().is_empty()
  })
}

test "hours, roles and the sequence number survive a restart" {
  site.run(() => {
    wait(12s)
    report(1, 1000)
    wait(20s)
    report(2, 400)
    expect ask("out 2") == "ok\n"

    ending = each(Ending.all)
    end(ending)
    wait(1h)
    restart()
    report(2, 3000)
    idle = if ending is :signal { "ready" } else { "resting" }
    expect ask("status") == """
      level unknown
      sequence 2
      called-for 0
      pump 1 lag resting 0:00:20
      pump 2 out {idle} 0:00:00
      pump 3 lead {idle} 0:00:00
      alarm no-level
      ok

      """
  })
}

test "a restart stops a running pump for an off-time, and its cycle goes on" {
  site.run(() => {
    wait(12500ms)
    report(1, 1000)
    wait(5500ms)  // A crash loses the time since the last tick, which came after 5 s of running.
    expect shows("pump 1 lead running")
    ending = each(Ending.all)
    end(ending)
    restart()
    expect shows("pump 1 lead resting 0:00:05\n")

    // After a shutdown, the lags are known to be rested.
    report(2, 800)
    is_orderly = ending is :signal
    expect consistently(9s, () => "{Site.running()}" == if is_orderly { "[2]" } else { "[]" })
    expect becomes_true(3s, () => Site.running() == [if is_orderly { 2 } else { 1 }])
    report(3, 400)
    expect shows(if is_orderly { "pump 3 lead" } else { "pump 2 lead" })
  })
}

// Runs a cycle after which pumps 1, 2 and 3 have 9, 6 and 3 seconds, and pump 3 leads.
fn run_uneven_cycle() {
  wait(12s)
  for i, level in [1000, 1500, 2000] {
    report(i, level)
    wait(3s)
  }

  report(3, 400)
  expect shows("pump 1 lag resting 0:00:09\npump 2 lag resting 0:00:06\n")
  expect shows("pump 3 lead resting 0:00:03\n")
}

test "a lead whose panel is left out hands over, and has its hours when it's back" {
  site.run(() => {
    run_uneven_cycle()
    ending = each(Ending.all)
    end(ending)
    restart(Options { pumps: 2 })
    expect shows("pump 1 lag resting 0:00:09\npump 2 lead resting 0:00:06\nalarm no-level\n")
    expect ask("out 3") == "error no such pump\n"

    end(ending)
    restart()
    expect shows("pump 2 lead resting 0:00:06\npump 3 lag resting 0:00:03\n")
  })
}

test "a pump that's added has no hours, rests first, and leads after the next cycle" {
  site.run(() => {
    run_uneven_cycle()
    expect ask("out 1") == "ok\n"
    end(each(Ending.all))
    restart(Options { pumps: 4 })
    expect shows("pump 1 out resting 0:00:09\npump 2 lag resting 0:00:06\n")
    expect shows("pump 3 lead resting 0:00:03\npump 4 lag resting 0:00:00\n")

    report(4, 1500)
    expect consistently(9s, () => Site.running().is_empty())
    expect becomes_true(3s, () => Site.running() == [3, 4])
    report(5, 400)
    expect shows("pump 4 lead")
  })
}

test "a cycle that called for three pumps goes on with two, if a panel is left out" {
  site.run(() => {
    wait(12s)
    report(1, 2000)
    expect shows("called-for 3\n")
    restart(Options { pumps: 2 })
    wait(12s)
    expect shows("called-for 0\n") and Site.running().is_empty()
    report(2, 1200)
    expect shows("called-for 2\n") and Site.running() == [1, 2]
  })
}

test "a station whose pumps are all out gives the lead to one that's added" {
  site.run(() => {
    for pump in 1..=3 { expect ask("out {pump}") == "ok\n" }

    expect not shows("lead")
    restart(Options { pumps: 4 })
    report(1, 3000)
    expect becomes_true(12s, () => Site.running() == [4]) and shows("pump 4 lead running")
  })
}

test "pumping goes on while the disk fails, and the hours are saved once it's back" {
  site.run(() => {
    wait(12s)
    since = checkpoint()
    set_disk_fault(each(:full, :error, :slow(20s)))
    report(1, 1000)
    expect becomes_true(1s, () => Site.running() == [1])
    expect ask("out 3") == "error done but not saved\n"
    expect shows("alarm not-saved\n") and since.was_logged("aren't being saved")
    wait(10s)
    report(2, 400)
    expect becomes_true(1s, () => Site.running().is_empty())

    set_disk_fault(:ok)
    wait(1m)
    before = ask("status")
    expect not before.contains("not-saved") and not before.contains("pump 1 lag ready 0:00:00")
    end(:power_cut)
    restart()
    expect ask("status") == before.replace("ready", "resting")
  })
}

test "once the disk is known to be slow, reports don't wait for it" {
  site.run(() => {
    wait(12300ms)
    set_disk_fault(:slow(20s))
    report(1, 1000)
    wait(450ms)
    expect Site.running() == [1]

    // At half a second each, these would take ten seconds.
    for sequence in 2..22 { report(sequence, 1000) }

    report(22, 400)
    wait(500ms)
    expect Site.running().is_empty()
  })
}

test "an operator is told whether each command was saved" {
  site.run(() => {
    report(7, 0)
    command = each("out 2", "reset-sequence")
    set_disk_fault(:slow(1s))
    expect ask(command) == "error done but not saved\n"
    set_disk_fault(:ok)
    wait(3s)
    expect ask(command) == "ok\n"

    end(:power_cut)
    restart()
    expect shows(if command == "out 2" { "pump 2 out" } else { "sequence none\n" })
  })
}

test "a shutdown saves the hours since the last tick" {
  site.run(() => {
    wait(12500ms)
    report(1, 1000)
    wait(5100ms)
    expect shows("pump 1 lead running 0:00:04\n")
    shut_down()
    restart()
    expect shows("pump 1 lead resting 0:00:05\n")
  })
}

test "data that's damaged is refused, and isn't replaced" {
  site.run(() => {
    shut_down()
    files = ["data/state_machine.0", "data/state_machine.1"]
    junk = "junk\n".repeat(100)
    for file in files { write_file(file, junk) }

    expect try_to_start().exit_code == 4
    expect files.all(file => read_file(file) == junk)
  })
}

test "a controller that restarts on a full disk still pumps" {
  site.run(() => {
    expect ask("out 1") == "ok\n"
    end(:crash)
    set_disk_fault(:full)
    restart()
    wait(12s)
    report(1, 1000)
    expect Site.running() == [2] and shows("alarm not-saved\n")
  })
}

test "the date has no effect on hours or off-times" {
  site.run(() => {
    wait(12s)
    report(1, 2000)
    move_clock(each(-48h, 48h))
    wait(5s)
    report(2, 400)
    report(3, 3000)
    move_clock(96h)
    expect consistently(9s, () => Site.running().is_empty())
    expect shows("pump 1 lead resting 0:00:05\n")
  })
}
