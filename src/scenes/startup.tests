// The starts that the controller refuses.
import server/scenarios {
  close, read_file, run_command, start_build, udp_listen_at, wait, write_file,
}
import /src/main
import ./helpers/fake_panels { FakePanels, Site }
import ./helpers/site {
  Options, RunList, Runs, ask, end, operator, report, shows, shut_down, try_to_start,
}

with scenarios, Runs = RunList {}, Site = FakePanels {}

// Starts the program with one of its usual options changed, and returns why it refused.
fn refusal(usual: Str, changed: Str) -> Text {
  result = run_command(Options {}.command_line().replace(usual, changed))
  expect result.exit_code == 2
  result.stderr
}

test "options that make no sense are refused" {
  scenarios.run(main.main, autostart: false, () => {
    two_more = " --panel 127.0.0.1:9004 --start 2100 --stop 1200".repeat(2)
    expect refusal("--stop 1100", "--stop 1100{two_more}").contains("two to four pumps")
    expect refusal(" --stop 1100", "").contains("once for each pump")
    expect refusal("--stop 400", "--stop 1000").contains("below its --start")
    for address in ["panel1", ":9001", "panel..1:9001", "127.0.0.1:0"] {
      expect refusal("127.0.0.1:9001", address).contains("HOST:PORT")
    }

    expect refusal("--min-off 10s", "--min-off 0s").contains("above 0")
    expect refusal("10s", "10s --sensor-timeout 0s").contains("above 0")
    expect refusal("10s", "10s --confirm-time 2999ms").contains("at least 3s")
  })
}

test "a second controller on the same data gives up, and sends no commands" {
  site.run(() => {
    wait(12s)
    report(1, 1000)
    expect try_to_start().exit_code == 3
    expect Site.changes() == ["START 1"]
  })
}

test "a controller that can't listen leaves its data fit for the next build" {
  site.run(() => {
    expect ask("out 1") == "ok\n"
    end(:crash)
    udp_listen_at("squatter", 7000)
    result = try_to_start()
    expect result.exit_code == 1 and not result.stderr.contains("snapshot")

    close("squatter")
    close(operator())
    start_build(1, [])
    expect shows("pump 1 out")
  })
}

test "data that's damaged is refused, and isn't replaced" {
  site.run(() => {
    shut_down()
    files = ["data/state_machine.0", "data/state_machine.1"]
    junk = "junk\n".repeat(100)
    for file in files { write_file(file, junk) }

    expect try_to_start().exit_code == 4
    expect files.all(file => read_file(file) == junk)
  })
}
