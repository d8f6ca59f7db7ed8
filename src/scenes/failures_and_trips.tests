// What the panels' replies do under --confirm-time: failures, trips and pumps that won't stop.
import server/scenarios { becomes_true, checkpoint, consistently, set_disk_fault, wait }
import ./helpers/fake_network { BreakableUdp, FakeNetwork, Network }
import ./helpers/fake_panels { FakePanels, Site, trip }
import ./helpers/site {
  Ending, Options, RunList, Runs, alarms, ask, confirming, end, logged, report, restart, shows,
  try_to_start, with_rested_pumps,
}

with scenarios,
  Runs = RunList {},
  Site = FakePanels { do_reply: true },
  Network = FakeNetwork {},
  Udp = BreakableUdp {}

// Begins the scene with pump 1 just started, and the others rested.
fn with_lead_running(options: Options = confirming, scene: fn()) {
  site.run(options, () => {
    wait(12300ms)
    report(1, 1000)
    expect Site.running() == [1]
    scene()
  })
}

// From the first START that a panel heard, until the STOP after it.
fn time_told_to_run(pump: Int, since: MonotonicTime = MonotonicTime.distant_past()) -> Duration {
  heard = Site.heard(pump).filter(command => command.at >= since)
  start = heard.find_where(command => command.word == "START") else panic("it has run")
  stop = heard[start..].first_where(command => command.word == "STOP") else panic("it has stopped")
  stop.at - heard[start].at
}

test "a pump that moves water runs on" {
  with_lead_running(() => {
    wait(25s)
    expect Site.changes() == ["START 1"] and alarms().is_empty()
  })
}

test "a lead that's clogged or unheard fails after --confirm-time, and another takes its place" {
  confirm_time = each(3s, 8s)
  Site.set_condition(1, each(:clogged, :mute))
  with_lead_running(Options { confirm_time }, () => {
    expect consistently(confirm_time - 100ms, () => Site.running() == [1])
    wait(1s)
    expect Site.changes() == ["START 1", "STOP 1", "START 2"] and alarms() == ["failed 1"]
    expect shows("pump 1 failed resting") and shows("pump 2 lead running")
  })
}

test "`out` frees the place of a failed pump that moves no water, for another that has failed" {
  for pump in 1..=3 { Site.set_condition(pump, :clogged) }

  with_lead_running(() => {
    wait(12s)
    Site.set_condition(1, :sound)
    expect consistently(12s, () => Site.running() == [3])
    expect ask("out 3") == "ok\n" and ask("out 2") == "ok\n" and Site.running() == [1]
  })
}

test "a pump whose START can't be sent fails too" {
  site.run(confirming, () => {
    wait(12s)
    Network.fail_next(1000, "START 1", :closed)
    report(1, 1000)
    expect becomes_true(4s, () => Site.running() == [2]) and alarms() == ["no-panel 1", "failed 1"]
  })
}

test "a trip stops the pump and starts another, without waiting for a tick" {
  with_lead_running(() => {
    trip(1)
    [.., start, stop] = Site.heard(1)[..] else panic("it has heard both")
    expect start.word == "START" and stop.word == "STOP" and stop.at - start.at < 50ms
    expect Site.changes() == ["START 1", "STOP 1", "START 2"] and alarms() == ["tripped 1"]
  })
}

test "a reply that doesn't fit changes nothing, and doesn't shut out the next" {
  with_lead_running(() => {
    Site.reply_next(1, [
      "TRIPPED 1 0a0a0a0a COUNT",
      "TRIPPED 1 SESSION 1000000",
      "TRIPPED 2 SESSION COUNT",
      "TRIPPED {"x".repeat(2000)}",
      "RUNNING 1 SESSION COUNT",
      "TRIPPED 1 SESSION COUNT",
    ])
    wait(6s)
    expect Site.changes() == ["START 1"] and alarms().is_empty()
  })
}

test "a late RUNNING that answers a STOP doesn't give the next run more time" {
  with_rested_pumps(confirming, () => {
    Site.set_condition(1, :mute)
    wait(2s)
    last_stop = Site.heard(1).last()?.count else panic("it's told to stop every second")
    report(1, 1200)
    wait(1s)
    Site.reply_next(1, ["RUNNING 1 SESSION {last_stop}"])  // This goes two seconds into the run.
    wait(6s)
    expect 3s <= time_told_to_run(1) <= 4100ms
    expect Site.running() == [2] and alarms() == ["failed 1"]
  })
}

test "without --confirm-time, no pump fails or trips" {
  Site.set_condition(1, :clogged)
  with_lead_running(Options {}, () => {
    trip(1)
    wait(20s)
    expect Site.changes() == ["START 1"] and alarms().is_empty()
  })
}

test "failures and trips stand after any restart, with or without --confirm-time" {
  Site.set_condition(1, :clogged)
  with_lead_running(() => {
    wait(4s)
    trip(3)
    expect alarms() == ["failed 1", "tripped 3"]
    end(each(Ending.all))
    restart(each(confirming, Options {}))
    report(2, 3000)
    wait(20s)
    expect Site.running() == [1, 2] and alarms() == ["high-level", "failed 1", "tripped 3"]
    expect Site.heard(3).all(command => command.word == "STOP")
    expect shows("pump 1 failed running") and shows("pump 3 tripped ready")
  })
}

test "a pump that's out shows as out, but still trips and keeps its alarm" {
  with_lead_running(() => {
    expect ask("out 2") == "ok\n"
    trip(2)
    expect shows("pump 2 out") and alarms() == ["tripped 2"]
    expect ask("in 2") == "ok\n" and shows("pump 2 tripped")
  })
}

test "a pump that's cleared is like one that's put back, unless it's still out" {
  with_lead_running(() => {
    for pump in [1, 2, 3] { trip(pump) }

    expect ask("out 1") == "ok\n" and ask("clear 1") == "ok\n"
    expect shows("pump 1 out") and not shows("lead") and alarms() == ["tripped 2", "tripped 3"]
    expect ask("clear 3") == "ok\n" and ask("clear 2") == "ok\n"
    expect shows("pump 3 lead resting") and shows("pump 2 lag resting") and alarms().is_empty()
    expect becomes_true(11s, () => Site.running().size == 1) and Site.shortest_rest() >= 10s
  })
}

test "`clear` answers as `in` does, and is saved before it answers ok" {
  with_lead_running(() => {
    trip(2)
    trip(3)
    expect ask("clear 0\nclear 4") == "error no such pump\n".repeat(2)
    Site.set_listening(2, false)
    wait(1s)
    expect ask("clear 1") == "ok\n" and ask("clear 2") == "ok\n"
    end(:power_cut)
    restart(confirming)
    expect shows("pump 2 lag") and shows("pump 3 tripped")

    set_disk_fault(:full)
    expect ask("clear 3") == "error done but not saved\n" and shows("pump 3 lag")
  })
}

test "a pump that runs on for a confirm time after its stop raises an alarm, and nothing else" {
  with_lead_running(() => {
    Site.set_condition(1, :stuck)
    report(2, 400)
    wait(2800ms)
    expect alarms().is_empty()
    wait(1100ms)
    expect alarms() == ["still-running 1"] and shows("pump 1 lag resting 0:00:00")

    // It's still available, and its alarm ends as it's told to start.
    Site.set_condition(1, :mute)
    report(3, 2000)
    wait(5s)
    expect alarms() == ["still-running 1"]
    wait(2s)
    expect shows("pump 1 lag running") and alarms().is_empty()
  })
}

test "a START ends the alarm of a pump that's still running, with one line in the log" {
  with_rested_pumps(confirming, () => {
    Site.set_condition(2, :stuck)
    wait(1100ms)
    expect logged("pump 2") == ["alarm: pump 2 is still running"]

    // The line mustn't have to wait for a reply.
    if each(false, true) {
      for pump in 1..=3 { Site.set_condition(pump, :mute) }
    }

    report(1, 2100)
    both_lines: List<Text> = [
      "alarm: pump 2 is still running",
      "pump 2 is no longer running against its command",
    ]
    expect Site.running() == [1, 2, 3] and logged("pump 2") == both_lines
    for pump in 1..=3 {
      Site.set_condition(pump, if pump == 2 { :stuck } else { :sound })
    }

    wait(5s)
    expect alarms().is_empty() and logged("pump 2") == both_lines
  })
}

test "the pumps' alarms come last and in order, and each is logged as it begins and ends" {
  Site.set_condition(1, :clogged)
  with_lead_running(() => {
    since = checkpoint()
    wait(4s)
    trip(3)
    for pump in [3, 1] {
      Site.set_condition(pump, :stuck)
      wait(4s)
    }

    set_disk_fault(:full)
    wait(1s)
    expect alarms() == ["not-saved", "failed 1", "tripped 3", "still-running 1", "still-running 3"]

    for pump in [1, 3] { Site.set_condition(pump, :sound) }

    trip(1)
    expect ask("clear 3") == "error done but not saved\n"
    expect since.log_lines().filter(line => line.contains("pump ")) == [
      "alarm: pump 1 has failed",
      "alarm: pump 3 has tripped",
      "alarm: pump 3 is still running",
      "alarm: pump 1 is still running",
      "pump 1 is no longer failed",
      "alarm: pump 1 has tripped",
      "pump 1 is no longer running against its command",
      "pump 3 is no longer running against its command",
      "pump 3 is no longer tripped",
    ]
  })
}

test "a reply that's still in the socket when the next command is sent isn't lost" {
  with_lead_running(() => {
    Network.stall_receivers(1m)
    wait(5s)
    expect alarms().is_empty()
    trip(1)
    wait(1s)
    expect alarms() == ["tripped 1"] and Site.running() == [2]
  })
}

test "without --confirm-time, a restart keeps all that it had, and a TRIPPED changes nothing"
    with Site = FakePanels { min_off: 2s, do_reply: true } {
  unconfirmed = Options { min_off: 2s, sensor_timeout: 10m }
  site.run(unconfirmed, () => {
    wait(3s)
    report(1, 1200)
    wait(5s)
    report(2, 300)
    wait(3s)
    before = ask("status").replace("level 300", "level unknown")
    restart(unconfirmed)
    trip(1)
    wait(2s)
    expect ask("status") == before.replace("ok\n", "alarm no-level\nok\n")
    expect try_to_start(Options { confirm_time: 2s }).exit_code == 2
  })
}

// ## Bad disks

test "however bad the disk, no sound pump fails, and a trip is at most a second late" {
  with_lead_running(() => {
    set_disk_fault(each(:slow(150ms), :slow(490ms), :slow(20s), :full))
    for sequence in 2..40 {
      report(sequence, 1500)
      wait(400ms)
    }

    expect Site.changes() == ["START 1", "START 2"]
    heard_before = Site.heard(1).size
    trip(1)
    wait(3s)
    heard = Site.heard(1)[heard_before..]
    expect heard[1].word == "STOP" and heard[1].at - heard[0].at <= 1s
    expect Site.running() == [2, 3]
  })
}

test "a slow save doesn't shorten the confirm time that a panel sees" {
  Site.set_condition(1, :clogged)
  site.run(confirming, () => {
    wait(12s + 100ms * each(0..10))
    set_disk_fault(:slow(400ms))
    report(1, 1000)
    wait(350ms)
    set_disk_fault(:ok)
    wait(6s)
    expect 3s <= time_told_to_run(1) <= 4100ms
  })
}

// ## One station, where each step goes on from the last

const short_off_time: Options = Options { min_off: 2s, sensor_timeout: 10m, confirm_time: 3s }

// What the panels did meanwhile.
fn changes_in(act: fn()) -> List<Text> {
  before = Site.changes().size
  act()
  copy Site.changes()[before..]
}

fn fail_the_lead() {
  Site.set_condition(1, :clogged)
  wait(3s)
  report(1, 1200)
  expect consistently(2900ms, () => Site.changes() == ["START 1"])
  wait(1100ms)
  expect Site.changes() == ["START 1", "STOP 1", "START 2"] and alarms() == ["failed 1"]
  expect shows("pump 1 failed resting") and shows("pump 2 lead running")
}

fn run_it_as_a_last_resort() {
  wait(3s)
  expect changes_in(() => report(2, 1600)) == ["START 3"]
  expect changes_in(() => report(3, 2100)) == ["START 1"]
  wait(6s)
  expect shows("pump 1 failed running")
  expect changes_in(take_out_and_put_back) == ["STOP 3"]
  expect changes_in(() => wait(3s)) == ["START 3"]
  expect changes_in(() => report(4, 800)) == ["STOP 1"]
}

fn take_out_and_put_back() {
  for line in ["out 3", "in 3"] { expect ask(line) == "ok\n" }
}

fn have_it_give_way() {
  wait(3s)
  expect changes_in(take_out_and_put_back) == ["STOP 3", "START 1"]
  expect changes_in(() => wait(1900ms)).is_empty()
  expect changes_in(() => wait(1100ms)) == ["STOP 1", "START 3"]
}

fn trip_the_lead() {
  wait(3s)
  expect changes_in(() => trip(2)) == ["STOP 2", "START 1"] and shows("pump 3 lead")
  wait(3s)
  expect ask("in 2") == "ok\n" and changes_in(() => report(5, 2600)).is_empty()
  expect shows("pump 2 tripped ready") and Site.running() == [1, 3]
  expect ask("status").ends_with("alarm high-level\nalarm failed 1\nalarm tripped 2\nok\n")
}

fn crash_and_clear() {
  session_before = Site.heard(3)[0].session
  end(:crash)
  restart(short_off_time)
  wait(3s)
  expect changes_in(() => report(6, 2600)) == ["START 3", "START 1"]
  expect alarms() == ["high-level", "failed 1", "tripped 2"]
  expect ask("clear 4") == "error no such pump\n"
  expect ask("clear 2") == "ok\n" and Site.running() == [1, 2, 3] and shows("pump 2 lag running")

  Site.reply_next(3, [
    "TRIPPED 3 {session_before} COUNT",
    "TRIPPED 3 SESSION {Site.heard(3).last()?.count else panic("it has replied")}",
    "TRIPPED 3 SESSION 1000000",
    "TRIPPED 2 SESSION COUNT",
  ])
  expect changes_in(() => wait(5s)).is_empty() and alarms() == ["high-level", "failed 1"]
}

fn unclog_and_stick() {
  Site.set_condition(1, :sound)
  wait(1100ms)
  expect shows("pump 1 lag running") and alarms() == ["high-level"]

  Site.set_condition(3, :stuck)
  expect changes_in(() => report(7, 300)) == ["STOP 2", "STOP 1", "STOP 3"]
  wait(5s)
  expect alarms() == ["still-running 3"]
  Site.set_condition(3, :sound)
  wait(1100ms)
  expect alarms().is_empty()
}

fn lose_every_reply() {
  for pump in 1..=3 { Site.set_condition(pump, :mute) }

  since = Clock.monotonic()
  report(8, 1200)
  expect changes_in(() => wait(12s)) == ["STOP 3", "START 1", "STOP 1", "START 2"]
  for pump in [3, 1] { expect 3s <= time_told_to_run(pump, since) <= 4100ms }

  expect changes_in(() => wait(10s)).is_empty() and shows("pump 2 failed running")
  expect not shows("lead") and alarms() == ["failed 1", "failed 2", "failed 3"]

  Site.receive(2, "STOP 2 stranger 1", Clock.monotonic())
  expect Site.running().is_empty() and becomes_true(7s, () => Site.running() == [2])
}

test "a station comes through a clog, a trip, a stuck contactor and lost replies"
    with Site = FakePanels { min_off: 2s, do_reply: true } {
  site.run(short_off_time, () => {
    fail_the_lead()
    run_it_as_a_last_resort()
    have_it_give_way()
    trip_the_lead()
    crash_and_clear()
    unclog_and_stick()
    lose_every_reply()
    expect Site.shortest_rest() >= 2s
  })
}
