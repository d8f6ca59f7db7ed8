// Follows one station through a clog, a trip, a stuck contactor and lost replies. Each step goes on
// from the last.
import server/scenarios { becomes_true, consistently, wait }
import ./helpers/fake_panels { FakePanels, Site, trip }
import ./helpers/site {
  Options, RunList, Runs, alarms, ask, end, report, restart, shows, try_to_start,
}

const options: Options = Options { min_off: 2s, sensor_timeout: 10m, confirm_time: 3s }

with scenarios, Runs = RunList {}, Site = FakePanels { min_off: 2s, do_reply: true }

// What the panels did meanwhile.
fn changes_in(act: fn()) -> List<Text> {
  before = Site.changes().size
  act()
  copy Site.changes()[before..]
}

fn fail_the_lead() {
  Site.set_condition(1, :clogged)
  wait(3s)
  report(1, 1200)
  expect consistently(2900ms, () => Site.changes() == ["START 1"])
  wait(1100ms)
  expect Site.changes() == ["START 1", "STOP 1", "START 2"] and alarms() == ["failed 1"]
  expect shows("pump 1 failed resting") and shows("pump 2 lead running")
}

fn run_it_as_a_last_resort() {
  wait(3s)
  expect changes_in(() => report(2, 1600)) == ["START 3"]
  expect changes_in(() => report(3, 2100)) == ["START 1"]
  wait(6s)
  expect shows("pump 1 failed running")
  expect changes_in(take_out_and_put_back) == ["STOP 3"]
  expect changes_in(() => wait(3s)) == ["START 3"]
  expect changes_in(() => report(4, 800)) == ["STOP 1"]
}

fn take_out_and_put_back() {
  for line in ["out 3", "in 3"] { expect ask(line) == "ok\n" }
}

fn have_it_give_way() {
  wait(3s)
  expect changes_in(take_out_and_put_back) == ["STOP 3", "START 1"]
  expect changes_in(() => wait(1900ms)).is_empty()
  expect changes_in(() => wait(1100ms)) == ["STOP 1", "START 3"]
}

fn trip_the_lead() {
  wait(3s)
  expect changes_in(() => trip(2)) == ["STOP 2", "START 1"] and shows("pump 3 lead")
  wait(3s)
  expect ask("in 2") == "ok\n" and changes_in(() => report(5, 2600)).is_empty()
  expect shows("pump 2 tripped ready") and Site.running() == [1, 3]
  expect ask("status").ends_with("alarm high-level\nalarm failed 1\nalarm tripped 2\nok\n")
}

fn crash_and_clear() {
  session_before = Site.heard(3)[0].session
  end(:crash)
  restart(options)
  wait(3s)
  expect changes_in(() => report(6, 2600)) == ["START 3", "START 1"]
  expect alarms() == ["high-level", "failed 1", "tripped 2"]
  expect ask("clear 4") == "error no such pump\n"
  expect ask("clear 2") == "ok\n" and Site.running() == [1, 2, 3] and shows("pump 2 lag running")

  Site.reply_next(3, [
    "TRIPPED 3 {session_before} COUNT",
    "TRIPPED 3 SESSION {Site.heard(3).last()?.count else panic("it has replied")}",
    "TRIPPED 3 SESSION 1000000",
    "TRIPPED 2 SESSION COUNT",
  ])
  expect changes_in(() => wait(5s)).is_empty() and alarms() == ["high-level", "failed 1"]
}

fn unclog_and_stick() {
  Site.set_condition(1, :sound)
  wait(1100ms)
  expect shows("pump 1 lag running") and alarms() == ["high-level"]

  Site.set_condition(3, :stuck)
  expect changes_in(() => report(7, 300)) == ["STOP 2", "STOP 1", "STOP 3"]
  wait(5s)
  expect alarms() == ["still-running 3"]
  Site.set_condition(3, :sound)
  wait(1100ms)
  expect alarms().is_empty()
}

fn lose_every_reply() {
  for pump in 1..=3 { Site.set_condition(pump, :mute) }

  since = Clock.monotonic()
  report(8, 1200)
  expect changes_in(() => wait(12s)) == ["STOP 3", "START 1", "STOP 1", "START 2"]
  for pump in [3, 1] {
    heard = Site.heard(pump).filter(command => command.at >= since)
    start = heard.find_where(command => command.word == "START") else panic("it has run")
    stop = heard[start..].first_where(command => command.word == "STOP") else panic("it failed")
    expect 3s <= stop.at - heard[start].at <= 4100ms
  }

  expect changes_in(() => wait(10s)).is_empty() and shows("pump 2 failed running")
  expect not shows("lead") and alarms() == ["failed 1", "failed 2", "failed 3"]

  Site.receive(2, "STOP 2 stranger 1", Clock.monotonic())
  expect Site.running().is_empty() and becomes_true(7s, () => Site.running() == [2])
}

test "a station comes through a clog, a trip, a stuck contactor and lost replies" {
  site.run(options, () => {
    fail_the_lead()
    run_it_as_a_last_resort()
    have_it_give_way()
    trip_the_lead()
    crash_and_clear()
    unclog_and_stick()
    lose_every_reply()
    expect Site.shortest_rest() >= 2s
  })
}

test "without --confirm-time, a restart keeps all that it had, and a TRIPPED changes nothing" {
  unconfirmed = Options { min_off: 2s, sensor_timeout: 10m }
  site.run(unconfirmed, () => {
    wait(3s)
    report(1, 1200)
    wait(5s)
    report(2, 300)
    wait(3s)
    before = ask("status").replace("level 300", "level unknown")
    restart(unconfirmed)
    trip(1)
    wait(2s)
    expect ask("status") == before.replace("ok\n", "alarm no-level\nok\n")
    expect try_to_start(Options { confirm_time: 2s }).exit_code == 2
  })
}
