// Runs the real main with panels that can't be reached, and watches the console and the log.
import tasks
import server/scenarios { checkpoint, set_disk_fault, wait, write_bytes }
import ./helpers/fake_network { BreakableUdp, FakeNetwork, Network }
import ./helpers/fake_panels { FakePanels, Site }
import ./helpers/site { RunList, Runs, alarms, ask, report, shows }

with scenarios,
  Runs = RunList {},
  Site = FakePanels {},
  Network = FakeNetwork {},
  Udp = BreakableUdp {}

test "a dead panel raises an alarm, and `out` says so" {
  site.run(() => {
    Site.set_listening(1, false)
    wait(12s)
    report(1, 1000)
    expect shows("pump 1 lead running") and shows("alarm no-panel 1\nok\n")
    expect ask("out 1") == "error done but panel unreachable\n"
    expect shows("pump 1 out") and shows("alarm no-panel 1\nok\n")
  })
}

type Trouble = bounces | send_fails(Udp.write)

fn each_trouble() -> Trouble {
  each(
    Trouble.bounces,
    :send_fails(:refused),
    :send_fails(:closed),
    :send_fails(:malformed),
    :send_fails(:timed_out),
  )
}

fn cut_off(pump: Int, command: Str, trouble: Trouble) {
  match trouble {
    :bounces => Site.set_listening(pump, false)
    :send_fails(answer) => Network.fail_next(1000, "{command} {pump}", answer)
  }
}

fn mend(pump: Int) {
  Site.set_listening(pump, true)
  Network.fail_next(0, "", :sent)
}

test "however a stop fails, `out` takes effect and doesn't answer ok" {
  trouble = each_trouble()
  pump = each(1, 2, 3)  // These are running, ready and out already.
  site.run(() => {
    wait(12s)
    report(1, 1000)
    expect ask("out 3") == "ok\n"

    // No tick comes in between, so that stop is the first command to fail.
    cut_off(pump, "STOP", trouble)
    expect ask("out {pump}") == "error done but panel unreachable\n"
    expect shows("pump {pump} out") and alarms() == ["no-panel {pump}"]
    expect Site.running().has(if pump == 1 { 2 } else { 1 })
    expect ask("in {pump}") == "ok\n" and ask("reset-sequence") == "ok\n"
  })
}

test "however a command fails, the alarm lasts until five seconds after the last failure"
    with Site = FakePanels { max_silence: forever } {
  trouble = each_trouble()
  (pump, command) = each((1, "START"), (3, "STOP"))
  site.run(() => {
    wait(12300ms)
    report(1, 1000)
    since = checkpoint()
    cut_off(pump, command, trouble)
    wait(1s)
    expect alarms() == ["no-panel {pump}"]
    wait(7s)
    report(2, 1500)
    mend(pump)
    wait(1s)
    wait(Network.last_failure() + 4850ms - Clock.monotonic())
    expect alarms() == ["no-panel {pump}"]
    wait(Network.last_failure() + 5010ms - Clock.monotonic())
    expect alarms().is_empty()
    expect since.log_lines() == [
      "alarm: the panel of pump {pump} is unreachable",
      "the panel of pump {pump} is no longer unreachable",
    ]

    // The alarm changed no role, command or hours.
    expect Site.changes() == ["START 1", "START 2"] and shows("pump 1 lead running 0:00:1")
  })
}

test "a bounce that takes time raises the alarm as it arrives" {
  site.run(() => {
    wait(12100ms)
    Network.delay_bounces(300ms)
    Site.set_listening(2, false)
    report(1, 1000)
    expect alarms().is_empty()
    wait(150ms)
    expect alarms() == ["no-panel 2"]
  })
}

test "panels' alarms come last and in pump order, and `out` tells of the disk too" {
  site.run(() => {
    report(1, 2500)
    for pump in [3, 1] {
      Site.set_listening(pump, false)
      wait(1s)
    }

    set_disk_fault(:full)
    expect ask("out 3") == "error done but not saved and panel unreachable\n"
    expect ask("out 2") == "error done but not saved\n"
    expect ask("in 3") == "error done but not saved\n"
    expect alarms() == ["high-level", "not-saved", "no-panel 1", "no-panel 3"]
  })
}

test "commands that vanish silently raise no alarm" {
  site.run(() => {
    wait(12s)
    report(1, 1000)
    Site.set_deaf(true)
    expect ask("out 1") == "ok\n" and alarms().is_empty() and Site.running() == [1]
  })
}

test "operators who act at once are each told of their own pump's panel" {
  site.run(() => {
    wait(11s)
    report(1, 1500)
    Site.set_listening(1, false)
    wait(1100ms)
    replies = simulate(only: [], () => tasks.map([1, 2], pump => {
      write_bytes("operator {pump}", "out {pump}\n", 1s).bytes().utf8_lossy()
    }))

    expect replies == ["error done but panel unreachable\n", "ok\n"]
    expect Site.running() == [1, 3] and alarms() == ["no-panel 1"]
  })
}
