// A pump that's chosen to run only loses its rest, or gains hours, once its START has been tried.
import server/scenarios { set_disk_fault, wait }
import ./helpers/fake_network { BreakableUdp, FakeNetwork, Network }
import ./helpers/fake_panels { FakePanels, Site, was_told_to_start }
import ./helpers/site {
  RunList, Runs, confirming, logged, report, restart, send_report, shows, shut_down, states,
  with_rested_pumps,
}

with scenarios,
  Runs = RunList {},
  Site = FakePanels { do_reply: true },
  Network = FakeNetwork {},
  Udp = BreakableUdp {}

test "a shutdown during the save before a start leaves the pumps their rest" {
  with_rested_pumps(confirming, () => {
    set_disk_fault(:slow(400ms))
    send_report(1, 2600)
    wait(150ms)
    shut_down(limit: 10s)
    expect not [1, 2, 3].any(pump => was_told_to_start(pump))
    set_disk_fault(:ok)
    restart(confirming)
    report(2, 2600)
    expect Site.running() == [1, 2, 3]
  })
}

// The first of these holds up the others, which are then handled together.
fn report_together(levels: [Int]) {
  set_disk_fault(:slow(400ms))
  report(1, 0)
  for i, level in levels { send_report(i + 2, level) }

  wait(1s)
}

test "lags that are called for and let go before they're told stay ready" {
  with_rested_pumps(confirming, () => {
    report_together([2600, 650])
    expect Site.changes() == ["START 1"] and states() == "running ready ready"
  })
}

test "a pump that's called for, let go and called for again starts at once" {
  with_rested_pumps(confirming, () => {
    report_together([2600, 650, 2600])
    expect Site.changes() == ["START 1", "START 2", "START 3"]
  })
}

test "a lag that's let go before it's told gains no hours, so it doesn't lose a tie" {
  with_rested_pumps(confirming, () => {
    report(1, 1200)
    wait(2s)
    set_disk_fault(:slow(400ms))
    send_report(2, 1600)
    wait(150ms)
    shut_down(limit: 10s)
    expect not was_told_to_start(2)
    set_disk_fault(:ok)
    restart(confirming)
    report(3, 300)
    expect shows("pump 2 lead")
  })
}

test "a pump that's let go before it's told is still running against its command" {
  Site.set_condition(2, :stuck)
  with_rested_pumps(confirming, () => {
    report_together([2600, 650])
    expect shows("alarm still-running 2") and logged("no longer") == []
  })
}

test "a START that couldn't be sent still ends a pump's rest" {
  with_rested_pumps(confirming, () => {
    Network.fail_next(1, "START 1", each(:closed, :malformed, :timed_out))
    send_report(1, 1200)
    wait(50ms)
    if each(false, true) {
      report(2, 300)
    } else {
      shut_down(limit: 1s)
      restart(confirming)
    }

    expect not was_told_to_start(1) and states() == "resting ready ready"
  })
}
