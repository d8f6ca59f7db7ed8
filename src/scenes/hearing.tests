// Runs the real main with panels that reply, and watches the pumps and the console.
import server/scenarios { becomes_true, checkpoint, consistently, set_disk_fault, wait }
import ./helpers/fake_network { BreakableUdp, FakeNetwork, Network }
import ./helpers/fake_panels { FakePanels, Site, trip }
import ./helpers/site {
  Ending, Options, RunList, Runs, alarms, ask, confirming, end, report, restart, shows,
}

with scenarios,
  Runs = RunList {},
  Site = FakePanels { do_reply: true },
  Network = FakeNetwork {},
  Udp = BreakableUdp {}

// Begins the scene with pump 1 just started, and the others rested.
fn with_lead_running(options: Options = confirming, scene: fn()) {
  site.run(options, () => {
    wait(12300ms)
    report(1, 1000)
    expect Site.running() == [1]
    scene()
  })
}

test "a pump that moves water runs on" {
  with_lead_running(() => {
    wait(25s)
    expect Site.changes() == ["START 1"] and alarms().is_empty()
  })
}

test "a lead that's clogged or unheard fails after --confirm-time, and another takes its place" {
  confirm_time = each(3s, 8s)
  Site.set_condition(1, each(:clogged, :mute))
  with_lead_running(Options { confirm_time }, () => {
    expect consistently(confirm_time - 100ms, () => Site.running() == [1])
    wait(1s)
    expect Site.changes() == ["START 1", "STOP 1", "START 2"] and alarms() == ["failed 1"]
    expect shows("pump 1 failed resting") and shows("pump 2 lead running")
  })
}

test "`out` frees the place of a failed pump that moves no water, for another that has failed" {
  for pump in 1..=3 { Site.set_condition(pump, :clogged) }

  with_lead_running(() => {
    wait(12s)
    Site.set_condition(1, :sound)
    expect consistently(12s, () => Site.running() == [3])
    expect ask("out 3") == "ok\n" and ask("out 2") == "ok\n" and Site.running() == [1]
  })
}

test "a pump whose START can't be sent fails too" {
  site.run(confirming, () => {
    wait(12s)
    Network.fail_next(1000, "START 1", :closed)
    report(1, 1000)
    expect becomes_true(4s, () => Site.running() == [2]) and alarms() == ["no-panel 1", "failed 1"]
  })
}

test "a trip stops the pump and starts another, without waiting for a tick" {
  with_lead_running(() => {
    trip(1)
    [.., start, stop] = Site.heard(1)[..] else panic("it has heard both")
    expect start.word == "START" and stop.word == "STOP" and stop.at - start.at < 50ms
    expect Site.changes() == ["START 1", "STOP 1", "START 2"] and alarms() == ["tripped 1"]
  })
}

test "a reply that doesn't fit changes nothing, and doesn't shut out the next" {
  with_lead_running(() => {
    Site.reply_next(1, [
      "TRIPPED 1 0a0a0a0a COUNT",
      "TRIPPED 1 SESSION 1000000",
      "TRIPPED 2 SESSION COUNT",
      "TRIPPED {"x".repeat(2000)}",
      "RUNNING 1 SESSION COUNT",
      "TRIPPED 1 SESSION COUNT",
    ])
    wait(6s)
    expect Site.changes() == ["START 1"] and alarms().is_empty()
  })
}

test "without --confirm-time, no pump fails or trips" {
  Site.set_condition(1, :clogged)
  with_lead_running(Options {}, () => {
    trip(1)
    wait(20s)
    expect Site.changes() == ["START 1"] and alarms().is_empty()
  })
}

test "failures and trips stand after any restart, with or without --confirm-time" {
  Site.set_condition(1, :clogged)
  with_lead_running(() => {
    wait(4s)
    trip(3)
    expect alarms() == ["failed 1", "tripped 3"]
    end(each(Ending.all))
    restart(each(confirming, Options {}))
    report(2, 3000)
    wait(20s)
    expect Site.running() == [1, 2] and alarms() == ["high-level", "failed 1", "tripped 3"]
    expect Site.heard(3).all(command => command.word == "STOP")
    expect shows("pump 1 failed running") and shows("pump 3 tripped ready")
  })
}

test "a pump that's out shows as out, but still trips and keeps its alarm" {
  with_lead_running(() => {
    expect ask("out 2") == "ok\n"
    trip(2)
    expect shows("pump 2 out") and alarms() == ["tripped 2"]
    expect ask("in 2") == "ok\n" and shows("pump 2 tripped")
  })
}

test "a pump that's cleared is like one that's put back, unless it's still out" {
  with_lead_running(() => {
    for pump in [1, 2, 3] { trip(pump) }

    expect ask("out 1") == "ok\n" and ask("clear 1") == "ok\n"
    expect shows("pump 1 out") and not shows("lead") and alarms() == ["tripped 2", "tripped 3"]
    expect ask("clear 3") == "ok\n" and ask("clear 2") == "ok\n"
    expect shows("pump 3 lead resting") and shows("pump 2 lag resting") and alarms().is_empty()
    expect becomes_true(11s, () => Site.running().size == 1) and Site.shortest_rest() >= 10s
  })
}

test "`clear` answers as `in` does, and is saved before it answers ok" {
  with_lead_running(() => {
    trip(2)
    trip(3)
    expect ask("clear 0\nclear 4") == "error no such pump\n".repeat(2)
    Site.set_listening(2, false)
    wait(1s)
    expect ask("clear 1") == "ok\n" and ask("clear 2") == "ok\n"
    end(:power_cut)
    restart(confirming)
    expect shows("pump 2 lag") and shows("pump 3 tripped")

    set_disk_fault(:full)
    expect ask("clear 3") == "error done but not saved\n" and shows("pump 3 lag")
  })
}

test "a pump that runs on for a confirm time after its stop raises an alarm, and nothing else" {
  with_lead_running(() => {
    Site.set_condition(1, :stuck)
    report(2, 400)
    wait(2800ms)
    expect alarms().is_empty()
    wait(1100ms)
    expect alarms() == ["still-running 1"] and shows("pump 1 lag resting 0:00:00")

    // It's still available, and its alarm ends as it's told to start.
    Site.set_condition(1, :mute)
    report(3, 2000)
    wait(5s)
    expect alarms() == ["still-running 1"]
    wait(2s)
    expect shows("pump 1 lag running") and alarms().is_empty()
  })
}

test "the pumps' alarms come last and in order, and each is logged as it begins and ends" {
  Site.set_condition(1, :clogged)
  with_lead_running(() => {
    since = checkpoint()
    wait(4s)
    trip(3)
    for pump in [3, 1] {
      Site.set_condition(pump, :stuck)
      wait(4s)
    }

    set_disk_fault(:full)
    wait(1s)
    expect alarms() == ["not-saved", "failed 1", "tripped 3", "still-running 1", "still-running 3"]

    for pump in [1, 3] { Site.set_condition(pump, :sound) }

    trip(1)
    expect ask("clear 3") == "error done but not saved\n"
    expect since.log_lines().filter(line => line.contains("pump ")) == [
      "alarm: pump 1 has failed",
      "alarm: pump 3 has tripped",
      "alarm: pump 3 is still running",
      "alarm: pump 1 is still running",
      "pump 1 is no longer failed",
      "alarm: pump 1 has tripped",
      "pump 1 is no longer running against its command",
      "pump 3 is no longer running against its command",
      "pump 3 is no longer tripped",
    ]
  })
}

test "a reply that's still in the socket when the next command is sent isn't lost" {
  with_lead_running(() => {
    Network.stall_receivers(1m)
    wait(5s)
    expect alarms().is_empty()
    trip(1)
    wait(1s)
    expect alarms() == ["tripped 1"] and Site.running() == [2]
  })
}

test "however bad the disk, no sound pump fails, and a trip is at most a second late" {
  with_lead_running(() => {
    set_disk_fault(each(:slow(150ms), :slow(490ms), :slow(20s), :full))
    for sequence in 2..40 {
      report(sequence, 1500)
      wait(400ms)
    }

    expect Site.changes() == ["START 1", "START 2"]
    heard_before = Site.heard(1).size
    trip(1)
    wait(3s)
    heard = Site.heard(1)[heard_before..]
    expect heard[1].word == "STOP" and heard[1].at - heard[0].at <= 1s
    expect Site.running() == [2, 3]
  })
}

test "a slow save doesn't shorten the confirm time that a panel sees" {
  Site.set_condition(1, :clogged)
  site.run(confirming, () => {
    wait(12s + 100ms * each(0..10))
    set_disk_fault(:slow(400ms))
    report(1, 1000)
    wait(350ms)
    set_disk_fault(:ok)
    wait(6s)
    heard = Site.heard(1)
    first = heard.find_where(command => command.word == "START") else panic("it has run")
    stop = heard[first..].first_where(command => command.word == "STOP") else panic("it failed")
    expect 3s <= stop.at - heard[first].at <= 4100ms
  })
}
