// These tests run the real main on a simulated network, disk and clock.
import server/scenarios { checkpoint, run_command, send_sigterm, udp_connect_to, write_bytes }

with scenarios

const three_pumps = """
  --sensors 127.0.0.1:7000 --console 8090 --high-alarm 2500 --min-off 10s
  --panel 127.0.0.1:9001 --start 1000 --stop 400
  --panel 127.0.0.1:9002 --start 1500 --stop 700
  --panel 127.0.0.1:9003 --start 2000 --stop 1100
  """

fn with_station(scene: fn()) {
  scenarios.run(main, settings: three_pumps.words().list(), () => {
    udp_connect_to("sensor", 7000)
    scene()
  })
}

// Sends a datagram, and gives the controller a tenth of a second to act on it.
fn send_datagram(bytes: [u8]) {
  expect write_bytes("sensor", bytes, 100ms).bytes().is_empty()
}

fn report(sequence: Int, level: Int) { send_datagram("LEVEL {sequence} {level}") }

// Sends a line to the console, and returns the reply.
fn ask(line: Str) -> Text { write_bytes("operator", "{line}\n", 2s).bytes().utf8_lossy() }

fn shows(text: Str) -> Bool { ask("status").contains(text) }

test "a new station has no hours, and pump 1 leads" {
  with_station(() => {
    expect ask("status") == """
      level unknown
      sequence none
      called-for 0
      pump 1 lead 0:00:00
      pump 2 lag 0:00:00
      pump 3 lag 0:00:00
      alarm no-level
      ok

      """
  })
}

test "the console shows the newest report, and nothing else counts" {
  with_station(() => {
    report(5, 1600)
    report(5, 0)
    report(4, 0)
    send_datagram("LEVEL 6")
    send_datagram("LEVEL 6 0{" ".repeat(2000)}")
    expect shows("level 1600\nsequence 5\ncalled-for 2\n") and not shows("alarm")

    report(9, 2500)
    expect shows("level 2500\nsequence 9\ncalled-for 3\n") and shows("alarm high-level\n")
  })
}

test "a line that isn't a command closes the connection" {
  with_station(() => {
    reply = write_bytes("stranger", "hello\nstatus\n", 1s)
    expect reply.bytes() == "error unknown command\n" and reply.is_closed()
    expect ask("x".repeat(300)) == "error line too long\n"
  })
}

// Starts the program with one of its usual options changed, and returns why it refused.
fn refusal(usual: Str, changed: Str) -> Text {
  result = run_command(three_pumps.replace("\n", " ").replace(usual, changed))
  expect result.exit_code == 2
  result.stderr
}

test "options that make no sense are refused" {
  scenarios.run(main, autostart: false, () => {
    two_more = " --panel 127.0.0.1:9004 --start 2100 --stop 1200".repeat(2)
    expect refusal("--stop 1100", "--stop 1100{two_more}").contains("two to four pumps")
    expect refusal(" --stop 1100", "").contains("once for each pump")
    expect refusal("--stop 400", "--stop 1000").contains("below its --start")
    expect refusal("--min-off 10s", "--min-off 0s").contains("above 0")
  })
}

test "a shutdown doesn't wait for an idle operator" {
  with_station(() => {
    _ = ask("status")
    since = checkpoint()
    send_sigterm()
    expect since.exit_codes() == [0] and checkpoint().at - since.at < 1000
  })
}
