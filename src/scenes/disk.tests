// Pumping and saving while the disk is slow, full or failing.
import server/scenarios { becomes_true, checkpoint, set_disk_fault, wait, write_bytes }
import ./helpers/fake_panels { FakePanels, Site }
import ./helpers/site { RunList, Runs, ask, end, report, restart, shows }

with scenarios, Runs = RunList {}, Site = FakePanels {}

test "a change is on the disk by the time that a panel hears of it" {
  site.run(() => {
    wait(12300ms)
    set_disk_fault(:slow(400ms))
    report(1, 1000)
    expect Site.running().is_empty()
    for _ in 0..40 {
      if Site.running().is_empty() { wait(10ms) }
    }

    expect Site.running() == [1]
    end(:power_cut)
    set_disk_fault(:ok)
    restart()
    expect shows("sequence 1\n")
  })
}

test "pumping goes on while the disk fails, and the hours are saved once it's back" {
  site.run(() => {
    wait(12s)
    since = checkpoint()
    set_disk_fault(each(:full, :error, :slow(20s)))
    report(1, 1000)
    expect becomes_true(1s, () => Site.running() == [1])
    expect ask("out 3") == "error done but not saved\n"
    expect shows("alarm not-saved\n") and since.was_logged("aren't being saved")
    wait(10s)
    report(2, 400)
    expect becomes_true(1s, () => Site.running().is_empty())

    set_disk_fault(:ok)
    wait(1m)
    before = ask("status")
    expect not before.contains("not-saved") and not before.contains("pump 1 lag ready 0:00:00")
    end(:power_cut)
    restart()
    expect ask("status") == before.replace("ready", "resting")
  })
}

test "an operator is told whether each command was saved" {
  site.run(() => {
    report(7, 0)
    command = each("out 2", "reset-sequence")
    set_disk_fault(:slow(1s))
    expect ask(command) == "error done but not saved\n"
    set_disk_fault(:ok)
    wait(3s)
    expect ask(command) == "ok\n"

    end(:power_cut)
    restart()
    expect shows(if command == "out 2" { "pump 2 out" } else { "sequence none\n" })
  })
}

test "a controller that restarts on a full disk still pumps" {
  site.run(() => {
    expect ask("out 1") == "ok\n"
    end(:crash)
    set_disk_fault(:full)
    restart()
    wait(12s)
    report(1, 1000)
    expect Site.running() == [2] and shows("alarm not-saved\n")
  })
}

// ## Slow disks

test "once the disk is known to be slow, reports don't wait for it" {
  site.run(() => {
    wait(12300ms)
    set_disk_fault(:slow(20s))
    report(1, 1000)
    wait(450ms)
    expect Site.running() == [1]

    // At half a second each, these would take ten seconds.
    for sequence in 2..22 { report(sequence, 1000) }

    report(22, 400)
    wait(500ms)
    expect Site.running().is_empty()
  })
}

test "a slow save doesn't shorten the off-time that a panel sees" {
  site.run(() => {
    wait(12s)
    report(1, 2000)
    wait(1100ms)
    set_disk_fault(:slow(each(300ms, 20s)))
    report(2, 400)
    expect becomes_true(2s, () => Site.running().is_empty())
    set_disk_fault(:ok)

    // Reports come often, so that the pumps start as soon as the controller lets them.
    for sequence in 3..120 { report(sequence, 3000) }

    expect Site.running() == [1, 2, 3] and Site.shortest_rest() >= 10s
  })
}

test "reports don't pile up behind a disk that's slow, but within its limit" {
  site.run(() => {
    wait(12s)
    set_disk_fault(:slow(450ms))

    // Four sensors each report every two seconds.
    for sequence in 0..80 {
      report(sequence, 1000)
      wait(400ms)
    }

    expect Site.running() == [1]
    report(80, 400)
    wait(1s)
    expect Site.running().is_empty()
  })
}

test "however slow the disk and however many callers, a command is at most a second late" {
  delay = each(150ms, 490ms, 20s)
  (reports, operators) = each((1, 0), (53, 0), (1, 1), (2, 40), (37, 40))
  site.run(() => {
    wait(12s)
    report(0, 1000)
    set_disk_fault(:slow(delay))
    for i in 0..operators { _ = write_bytes("operator {i}", "in 3\n".repeat(40), 10ms) }

    for sequence in 1..=reports { report(sequence, 1000) }

    // Each report takes a tenth of a second.
    report(100, 400)
    wait(900ms)
    expect Site.running().is_empty()
    report(101, 1000)
    wait(900ms)
    expect Site.running() == [2]
  })
}
