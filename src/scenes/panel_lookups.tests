// Panels whose names can't be looked up, or that have no route.
import server/scenarios { becomes_true, checkpoint, wait }
import ./helpers/fake_network { BreakableUdp, FakeNetwork, Lookup, LookupEnd, Network }
import ./helpers/fake_panels { FakePanels, Site }
import ./helpers/site { RunList, Runs, alarms, ask, report, shows }

with scenarios,
  Runs = RunList {},
  Site = FakePanels {},
  Network = FakeNetwork {},
  Udp = BreakableUdp {}

test "a lag pumps while the lead's panel can't be looked up" {
  Network.set_lookup(1, Lookup { end: :refused(:no_such_host) })
  site.run(() => {
    wait(12s)
    report(1, 1000)
    expect Site.running() == [2] and shows("pump 1 lead resting") and alarms() == ["no-panel 1"]
  })
}

test "however lookups fail, the other pumps aren't delayed, and the missing ones join in later" {
  (end, time) = each<(LookupEnd, Duration)>(
    (:refused(:no_such_host), 0s),
    (:refused(:unreachable), 0s),
    (:refused(:lookup_failed), 3s),
    (:denied, 0s),
    (:too_many, 0s),
    (:refused(:lookup_failed), 10s),
  )
  missing = each<List<Int>>([1], [2, 3], [1, 2, 3])
  others = [1, 2, 3].filter(pump => not missing.has(pump))
  for pump in missing { Network.set_lookup(pump, Lookup { end, time }) }

  started_at = Clock.monotonic()
  site.run(() => {
    report(1, 3000)
    expect others.all(pump => Site.heard(pump)[0].at - started_at < 100ms)
    wait(12s)
    expect Site.running() == others
    expect missing.all(
      pump => shows("pump {pump} {if pump == 1 { "lead" } else { "lag" }} resting")
    )
    expect alarms() == ["high-level"] + missing.map(pump => "no-panel {pump}")
    expect ask("out {missing[0]}") == "error done but panel unreachable\n"
    expect ask("in {missing[0]}") == "ok\n"

    for pump in missing { Network.set_lookup(pump, Lookup {}) }

    wait(time + 5s)
    expect missing.all(pump => Site.heard(pump).first()?.word == "STOP")
    report(2, 3000)
    expect becomes_true(11s, () => Site.running() == [1, 2, 3])
    for pump in missing {
      heard = Site.heard(pump)
      start = heard.first_where(command => command.word == "START") else panic("it's running")
      expect 10s <= start.at - heard[0].at <= 11100ms
    }

    expect alarms() == ["high-level"]
  })
}

test "a lookup that takes a moment raises no alarm, and its stop is sent at once" {
  Network.set_lookup(2, Lookup { time: 300ms })
  site.run(() => {
    since = checkpoint()
    expect alarms() == ["no-level"]
    wait(300ms)
    expect Site.heard(2).first()?.word == "STOP"
    wait(2s)
    expect alarms() == ["no-level"] and not since.was_logged("unreachable")
  })
}

test "`out` doesn't answer ok while the first lookup is under way" {
  Network.set_lookup(2, Lookup { time: 9s })
  site.run(() => {
    expect ask("out 2") == "error done but panel unreachable\n"
    wait(2s)
    expect alarms() == ["no-level", "no-panel 2"]
  })
}
