// These tests run the real main on a simulated network, disk and clock.
import server/scenarios { checkpoint, run_command, send_sigterm, write_bytes }

with scenarios

const three_pumps =
  "--console 8090 --panel 127.0.0.1:9001 --panel 127.0.0.1:9002 --panel 127.0.0.1:9003"

fn with_station(scene: fn()) {
  scenarios.run(main, settings: three_pumps.words().list(), scene)
}

// Sends a line to the console, and returns the reply.
fn ask(line: Str) -> Text { write_bytes("operator", "{line}\n", 2s).bytes().utf8_lossy() }

test "a new station has no hours, and pump 1 leads" {
  with_station(() => {
    expect ask("status") == """
      pump 1 lead 0:00:00
      pump 2 lag 0:00:00
      pump 3 lag 0:00:00
      ok

      """
  })
}

test "a line that isn't a command closes the connection" {
  with_station(() => {
    reply = write_bytes("stranger", "hello\nstatus\n", 1s)
    expect reply.bytes() == "error unknown command\n" and reply.is_closed()
    expect ask("x".repeat(300)) == "error line too long\n"
  })
}

test "a station has two to four pumps" {
  scenarios.run(main, autostart: false, () => {
    result = run_command("--console 8090{" --panel 127.0.0.1:9001".repeat(each(0, 1, 5))}")
    expect result.exit_code == 2 and result.stderr.contains("two to four pumps")
  })
}

test "a shutdown doesn't wait for an idle operator" {
  with_station(() => {
    _ = ask("status")
    since = checkpoint()
    send_sigterm()
    expect since.exit_codes() == [0] and checkpoint().at - since.at < 1000
  })
}
