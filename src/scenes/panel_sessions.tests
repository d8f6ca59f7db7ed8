// What the fake panels do with commands from a session that has ended, or with none at all.
import server/scenarios { becomes_true, consistently, wait }
import /src/panels { Order }
import ./helpers/fake_panels { FakePanels, Site }
import ./helpers/site { RunList, Runs, end, report, restart, shows }

with scenarios, Runs = RunList {}, Site = FakePanels {}

test "a very late stop from the session before stops a pump for one off-time" {
  site.run(() => {
    expect shows("ok\n")
    before = Site.heard(1)[0].session
    restart()
    wait(12s)
    report(1, 1000)
    expect Site.running() == [1]

    Site.receive(1, "STOP 1 {before} 1000", Clock.monotonic())
    expect consistently(9500ms, () => Site.running().is_empty())
    expect becomes_true(1600ms, () => Site.running() == [1])
    expect Site.shortest_rest() >= 10s
  })
}

type Count = Int where 1 <= it <= 2000
type Delay = Int where 0 <= it <= 12
data Straggler { order: Order, count: Count, after_seconds: Delay }

test "whatever comes from the session before, a panel rests and then obeys the live one" (
  stragglers: List<Straggler>,
  is_called_for: Bool,
) {
  var panel = FakePanels {}, now = MonotonicTime.distant_past(), count = 1
  live = if is_called_for { "START" } else { "STOP" }
  panel.receive(1, "STOP 1 before 1", now)
  panel.receive(1, "{live} 1 live 1", now)
  for straggler in stragglers {
    for _ in 0..straggler.after_seconds {
      now += 1s
      count += 1
      panel.receive(1, "{live} 1 live {count}", now)
    }

    was_running = panel.running()
    panel.receive(1, "{straggler.order.word} 1 before {straggler.count}", now)
    expect panel.running() == if straggler.order is :stop { [] } else { was_running }
  }

  for seconds in 1..10 {
    count += 1
    panel.receive(1, "{live} 1 live {count}", now + 1s * seconds)
  }

  // A command that was overtaken is still ignored.
  panel.receive(1, "START 1 live {count}", now + 10s)
  expect is_called_for or panel.running().is_empty()

  panel.receive(1, "START 1 live {count + 1}", now + 10s)
  expect panel.running() == [1] and panel.shortest_rest() >= 10s
}

test "a stop from a session that a panel never heard idles its pump, but not for good"
    with Site = FakePanels { min_off: 2s } {
  site.run(() => {
    wait(12s)
    report(1, 1000)
    Site.receive(1, "STOP 1 stranger 1000", Clock.monotonic())
    expect consistently(4900ms, () => Site.running().is_empty())
    expect becomes_true(1200ms, () => Site.running() == [1])
  })
}

test "a panel stops its pump five seconds after the controller dies" {
  site.run(() => {
    wait(12300ms)
    report(1, 1000)
    end(:crash)
    expect consistently(4800ms, () => Site.running() == [1])
    expect becomes_true(300ms, () => Site.running().is_empty())
  })
}
