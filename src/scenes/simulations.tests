// The rules that must hold at every step, under generated crashes, disk faults and races.
import net
import tasks
import server/scenarios {
  becomes_true, close, power_loss, start, udp_connect_to, wait, write_bytes,
}
import ./helpers/fake_panels { FakePanels, Site, trip }
import ./helpers/site { Options, RunList, Runs, alarms, ask, confirming, operator, report, shows }

data WatchedUdp {}

WatchedUdp is Udp {
  forward listen, connect, send, receive, receive_now, reply, reply_all, close
  forward connect_public, write_all, send_public

  fn write(self, socket: net.Socket, bytes: [u8]) -> Udp.write {
    answer = Udp.write(socket, bytes)
    if answer is :sent and bytes.starts_with("ST") {
      Site.note_sent(bytes.utf8_lossy(), Clock.monotonic())
    }

    answer
  }
}

with scenarios, Runs = RunList {}, Site = FakePanels {}, Udp = WatchedUdp {}

fn supervise(options: Options = Options {}, scene: fn()) {
  site.run_on_machine(options, is_supervised: true, scene)
}

// Unlike `site.restart`, this works whatever faults `simulate` puts in its way.
fn restart_supervised() {
  close(operator())
  start([])
}

fn rules_hold() -> Bool {
  Site.shortest_rest() >= 10s and Site.told_to_run().size <= Site.most_pumps_allowed()
}

// Reports a level that calls for `pumps`. A lower limit applies once the console shows the report,
// since a datagram that never reached the controller can't stop a pump.
fn move_level(sequence: Int, level: Int, pumps: Int) {
  Site.allow_pumps(max(pumps, Site.most_pumps_allowed()))
  report(sequence, level)
  if shows("level {level}\nsequence {sequence}\n") { Site.allow_pumps(pumps) }
}

fn empty_and_flood_the_well(replay: Str = "") {
  supervise(() => {
    wait(11s)
    always(rules_hold, () => {
      move_level(1, 1500, pumps: 2)
      simulate(replay: replay, () => {
        move_level(2, 700, pumps: 1)
        wait(1s)  // A tick repeats the commands in this time.
        move_level(3, 400, pumps: 0)
        report(1, 1500)
        move_level(4, 3000, pumps: 3)
        wait(1s)
      })

      // The station recovers.
      move_level(5, 3000, pumps: 3)
      expect becomes_true(13s, () => Site.running() == [1, 2, 3])
    })
  })
}

test "whatever fails, no pump starts early and no extra pump runs" { empty_and_flood_the_well() }

test "a start that was sent before a crash, and arrives after it, is ignored" {
  empty_and_flood_the_well(
    replay: "late(datagram, 16), disk_full(write, 1), crash(after_full_disk, 1)"
  )
}

test "a pump whose stop is lost rests from when that stop was sent" {
  empty_and_flood_the_well(replay: "lost(datagram, 10), lost_request(Udp.write, 9)")
}

test "whatever fails, what an operator was told is still true after a power cut" {
  supervise(() => {
    wait(11s)
    report(1, 1000)
    wait(2s)
    reply = simulate(() => ask("out 1"))

    power_loss()
    restart_supervised()
    expect shows("sequence 1\n") and not shows("0:00:00\npump 2")
    if reply == "ok\n" { expect shows("pump 1 out") and shows("pump 2 lead") }
  })
}

test "whatever fails in one orderly restart after another, no pump starts early" {
  set_time_limit(120s)
  supervise(() => {
    wait(11s)
    always(rules_hold, () => {
      move_level(1, 1000, pumps: 1)
      simulate(() => {
        restart_supervised()
        move_level(2, 3000, pumps: 3)  // The lags start on their carried rest.
        restart_supervised()
        move_level(3, 3000, pumps: 3)
      })

      move_level(4, 3000, pumps: 3)
      expect becomes_true(17s, () => Site.running() == [1, 2, 3])
    })
  })
}

test "sensors and operators that act at once are taken one at a time" {
  supervise(() => {
    wait(11s)
    for name in ["0", "1", "2"] { udp_connect_to(name, 7000) }

    Site.allow_pumps(1)
    always(rules_hold, () => simulate(only: [], () => {
      _ = tasks.all(
        () => tasks.map([1, 2], pump => write_bytes("operator {pump}", "out {pump}\n", 1s)),
        () => tasks.map_index(3, i => write_bytes("{i}", "LEVEL {i} {1000 + i}", 100ms)),
      )
    }))

    expect shows("level 1002\nsequence 2\n") and shows("pump 3 lead running")
    expect Site.running() == [3]
  })
}

test "operators who act at once are each told of their own pump's panel" {
  supervise(() => {
    wait(11s)
    report(1, 1500)
    Site.set_listening(1, false)
    wait(1100ms)
    replies = simulate(only: [], () => tasks.map([1, 2], pump => {
      write_bytes("operator {pump}", "out {pump}\n", 1s).bytes().utf8_lossy()
    }))

    expect replies == ["error done but panel unreachable\n", "ok\n"]
    expect Site.running() == [1, 3] and alarms() == ["no-panel 1"]
  })
}

test "reports that arrive together are each acted on, in order" {
  supervise(() => {
    wait(11s)
    report(0, 1000)
    wait(2s)

    // Only the first ends pump 1's cycle, and only the third begins the next.
    simulate(only: [], () => {
      for i, level in [400, 900, 1000, 900] {
        _ = write_bytes("sensor", "LEVEL {i + 1} {level}", 0s)
      }

      wait(2s)
    })

    expect shows("level 900\nsequence 4\ncalled-for 1\n") and shows("pump 2 lead running")
    expect Site.changes() == ["START 1", "STOP 1", "START 2"]
  })
}

fn fail_one_pump_with_another_tripped(replay: Str = "") {
  supervise(confirming, () => {
    wait(11s)
    trip(2)
    Site.set_condition(1, :clogged)
    always(
      () => rules_hold() and Site.heard(2).all(command => command.word == "STOP"),
      () => {
        move_level(1, 1000, pumps: 1)
        wait(2s)
        simulate(replay: replay, () => {
          wait(2s)  // Pump 1 fails in this time.
          move_level(2, 3000, pumps: 3)
        })

        move_level(3, 3000, pumps: 3)
        expect becomes_true(17s, () => Site.running() == [1, 3])
      },
    )

    expect ask("clear 2") == "ok\n" and becomes_true(11s, () => Site.running() == [1, 2, 3])
  })
}

// Udp is given again, or it would note what's sent with the file's panels and not the test's.
test "whatever fails, a saved trip holds until it's cleared"
    with Site = FakePanels { do_reply: true }, Udp = WatchedUdp {} {
  fail_one_pump_with_another_tripped()
}

test "a failed pump whose stop is lost rests from when that stop was sent"
    with Site = FakePanels { do_reply: true }, Udp = WatchedUdp {} {
  fail_one_pump_with_another_tripped(
    replay: "error(Disk.read_at, 1, failed(other)), lost(datagram, 7)"
  )
}

test "panels, sensors and operators that act at once leave the right pumps running"
    with Site = FakePanels { do_reply: true }, Udp = WatchedUdp {} {
  supervise(confirming, () => {
    wait(11s)
    trip(3)
    move_level(1, 1000, pumps: 1)
    Site.allow_pumps(2)

    // Taking a pump out repeats the commands, so pump 1 trips in the midst of this.
    Site.reply_next(1, ["TRIPPED 1 SESSION COUNT"])
    always(rules_hold, () => simulate(only: [], () => {
      _ = tasks.all(
        () => tasks.map(["out 2", "clear 3"], line => write_bytes("{line}", "{line}\n", 1s)),
        () => report(2, 1500),
      )
      wait(1s)
    }))

    expect Site.running() == [3] and shows("pump 3 lead running") and shows("pump 1 tripped")
  })
}
