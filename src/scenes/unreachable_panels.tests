// Commands that can't be sent or that bounce, and what the console and the log say of them.
import server/scenarios { becomes_true, checkpoint, consistently, set_disk_fault, wait }
import ./helpers/fake_network { BreakableUdp, FakeNetwork, Lookup, Network }
import ./helpers/fake_panels { FakePanels, Site }
import ./helpers/site { Options, RunList, Runs, alarms, ask, report, restart, shows, shut_down }

with scenarios,
  Runs = RunList {},
  Site = FakePanels {},
  Network = FakeNetwork {},
  Udp = BreakableUdp {}

test "a stop that can't be sent begins no off-time"
    with Site = FakePanels { max_silence: forever } {
  site.run(() => {
    wait(12s)
    report(1, 2000)
    Network.fail_next(1000, "STOP 1", each(:refused, :closed, :malformed))
    report(2, 400)
    wait(5s)
    expect Site.running() == [1]

    Network.fail_next(0, "", :sent)
    report(3, 3000)
    wait(12s)
    expect Site.running() == [1, 2, 3] and Site.shortest_rest() >= 10s
    expect Site.changes().count(change => change == "STOP 1") == 1
  })
}

test "a command goes out at once, even if an earlier one has bounced" {
  site.run(() => {
    wait(12300ms)
    Network.fail_next(1, "START 1", :refused)
    report(1, 1000)
    expect Site.running() == [1]
  })
}

test "a panel that can't be reached doesn't hold up the others" {
  site.run(() => {
    wait(12s)
    report(1, 1000)
    Network.fail_next(1000, "STOP 1", :closed)
    expect ask("out 1") == "error done but panel unreachable\n"
    expect Site.running() == [1, 2] and shows("pump 1 out resting")
  })
}

test "a socket that's backed up holds up the other pumps for only a tenth of a second" {
  site.run(() => {
    wait(12300ms)
    Network.fail_next(1, "STOP 3", :timed_out)
    report(1, 1000)
    wait(50ms)
    expect Site.running() == [1]
  })
}

// ## The alarm

test "a dead panel raises an alarm, and `out` says so" {
  site.run(() => {
    Site.set_listening(1, false)
    wait(12s)
    report(1, 1000)
    expect shows("pump 1 lead running") and shows("alarm no-panel 1\nok\n")
    expect ask("out 1") == "error done but panel unreachable\n"
    expect shows("pump 1 out") and shows("alarm no-panel 1\nok\n")
  })
}

type Trouble = bounces | send_fails(Udp.write)

fn each_trouble() -> Trouble {
  each(
    Trouble.bounces,
    :send_fails(:refused),
    :send_fails(:closed),
    :send_fails(:malformed),
    :send_fails(:timed_out),
  )
}

fn cut_off(pump: Int, command: Str, trouble: Trouble) {
  match trouble {
    :bounces => Site.set_listening(pump, false)
    :send_fails(answer) => Network.fail_next(1000, "{command} {pump}", answer)
  }
}

fn mend(pump: Int) {
  Site.set_listening(pump, true)
  Network.fail_next(0, "", :sent)
}

test "however a stop fails, `out` takes effect and doesn't answer ok" {
  trouble = each_trouble()
  pump = each(1, 2, 3)  // These are running, ready and out already.
  site.run(() => {
    wait(12s)
    report(1, 1000)
    expect ask("out 3") == "ok\n"

    // No tick comes in between, so that stop is the first command to fail.
    cut_off(pump, "STOP", trouble)
    expect ask("out {pump}") == "error done but panel unreachable\n"
    expect shows("pump {pump} out") and alarms() == ["no-panel {pump}"]
    expect Site.running().has(if pump == 1 { 2 } else { 1 })
    expect ask("in {pump}") == "ok\n" and ask("reset-sequence") == "ok\n"
  })
}

test "however a command fails, the alarm lasts until five seconds after the last failure"
    with Site = FakePanels { max_silence: forever } {
  trouble = each_trouble()
  (pump, command) = each((1, "START"), (3, "STOP"))
  site.run(() => {
    wait(12300ms)
    report(1, 1000)
    since = checkpoint()
    cut_off(pump, command, trouble)
    wait(1s)
    expect alarms() == ["no-panel {pump}"]
    wait(7s)
    report(2, 1500)
    mend(pump)
    wait(1s)
    wait(Network.last_failure() + 4850ms - Clock.monotonic())
    expect alarms() == ["no-panel {pump}"]
    wait(Network.last_failure() + 5010ms - Clock.monotonic())
    expect alarms().is_empty()
    expect since.log_lines() == [
      "alarm: the panel of pump {pump} is unreachable",
      "the panel of pump {pump} is no longer unreachable",
    ]

    // The alarm changed no role, command or hours.
    expect Site.changes() == ["START 1", "START 2"] and shows("pump 1 lead running 0:00:1")
  })
}

test "a bounce that takes time raises the alarm as it arrives" {
  site.run(() => {
    wait(12100ms)
    Network.delay_bounces(300ms)
    Site.set_listening(2, false)
    report(1, 1000)
    expect alarms().is_empty()
    wait(150ms)
    expect alarms() == ["no-panel 2"]
  })
}

test "panels' alarms come last and in pump order, and `out` tells of the disk too" {
  site.run(() => {
    report(1, 2500)
    for pump in [3, 1] {
      Site.set_listening(pump, false)
      wait(1s)
    }

    set_disk_fault(:full)
    expect ask("out 3") == "error done but not saved and panel unreachable\n"
    expect ask("out 2") == "error done but not saved\n"
    expect ask("in 3") == "error done but not saved\n"
    expect alarms() == ["high-level", "not-saved", "no-panel 1", "no-panel 3"]
  })
}

test "commands that vanish silently raise no alarm" {
  site.run(() => {
    wait(12s)
    report(1, 1000)
    Site.set_deaf(true)
    expect ask("out 1") == "ok\n" and alarms().is_empty() and Site.running() == [1]
  })
}

// ## One station, where each step goes on from the last

const short_off_time: Options = Options { min_off: 2s, sensor_timeout: 10m }

// The count of the stop that followed the pump's last start.
fn stop_count(pump: Int) -> Int {
  heard = Site.heard(pump)
  last_start = heard.find_last_where(command => command.word == "START") else panic("it has run")
  heard[last_start + 1].count
}

fn stop_three_together() {
  wait(3s)
  for i, level in [1200, 1600, 2100, 300] {
    report(i + 1, level)
    wait(900ms)
  }

  expect Site.changes()[..3] == ["START 1", "START 2", "START 3"]
  expect stop_count(3) < stop_count(2) < stop_count(1) and shows("pump 3 lead")
}

fn hang_up() {
  wait(3s)
  report(5, 1600)
  wait(3s)
  shut_down(:hup, 1s)
  expect Site.changes()[6..] == ["START 3", "START 2", "STOP 2", "STOP 3"]
  expect stop_count(2) < stop_count(3)
}

fn start_without_the_lead() {
  Network.set_lookup(3, Lookup { end: :refused(:no_such_host) })
  restart(Options { ..short_off_time, misnamed_panel: 3 })
  wait(3s)
  report(6, 600)
  expect Site.running() == [1] and shows("called-for 1\n")
  expect shows("pump 3 lead resting 0:00:04\n") and alarms() == ["no-panel 3"]

  expect ask("out 3") == "error done but panel unreachable\n"
  expect shows("pump 3 out") and alarms() == ["no-panel 3"]
  for line in ["in 3", "out 2", "in 2"] { expect ask(line) == "ok\n" }
}

fn start_with_two_dead_panels() {
  shut_down()
  Network.set_lookup(3, Lookup {})
  for pump in [1, 2] { Site.set_listening(pump, false) }

  since = checkpoint()
  restart(short_off_time)
  wait(4s)
  expect ask("status").ends_with("alarm no-level\nalarm no-panel 1\nalarm no-panel 2\nok\n")
  expect since.log_lines().filter(line => line.contains("panel"))
    == ["alarm: the panel of pump 1 is unreachable", "alarm: the panel of pump 2 is unreachable"]

  Site.set_listening(2, true)
  wait(8s)
  expect alarms() == ["no-level", "no-panel 1"]
}

fn start_with_slow_lookups() {
  Network.set_lookup(1, Lookup { end: :refused(:lookup_failed), time: 10s })
  restart(short_off_time)
  Site.set_listening(1, true)
  heard_before = Site.heard(1).size
  wait(3s)
  report(7, 2600)
  expect Site.running() == [2, 3]

  Network.set_lookup(1, Lookup {})
  expect becomes_true(16s, () => Site.running() == [1, 2, 3])
  heard = Site.heard(1)[heard_before..]
  start = heard.first_where(command => command.word == "START") else panic("it's running")

  // It had its off-time in the run before.
  expect heard[0].word == "STOP" and start.at - heard[0].at <= 1100ms
}

fn deliver_a_late_stop(session: Str) {
  Site.receive(2, "STOP 2 {session} 1000", Clock.monotonic())
  expect consistently(1900ms, () => Site.running() == [1, 3])
  expect becomes_true(1200ms, () => Site.running() == [1, 2, 3])
}

test "a station comes through a hang-up, lost panels and a late stop"
    with Site = FakePanels { min_off: 2s } {
  site.run(short_off_time, () => {
    stop_three_together()
    hang_up()
    start_without_the_lead()
    start_with_two_dead_panels()
    session_before = Site.heard(2).last()?.session else panic("pump 2's panel is listening")
    start_with_slow_lookups()
    deliver_a_late_stop(session_before)
  })
}
