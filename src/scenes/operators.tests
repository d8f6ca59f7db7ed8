// The operators' console: what it shows, and its limits.
import server/scenarios { close, wait, write_bytes }
import ./helpers/fake_panels { FakePanels, Site }
import ./helpers/site { RunList, Runs, ask, operator, send_datagram, shows }

with scenarios, Runs = RunList {}, Site = FakePanels {}

test "a new station has no hours, and pump 1 leads" {
  site.run(() => {
    expect ask("status") == """
      level unknown
      sequence none
      called-for 0
      pump 1 lead resting 0:00:00
      pump 2 lag resting 0:00:00
      pump 3 lag resting 0:00:00
      alarm no-level
      ok

      """
  })
}

test "only the station's own pumps can be taken out" {
  site.run(() => {
    expect ask("out 0\nout 4\nin 99") == "error no such pump\n".repeat(3)
    expect not shows(" out ")
  })
}

test "a line that isn't a command closes the connection" {
  site.run(() => {
    reply = write_bytes("stranger", "hello\nstatus\n", 1s)
    expect reply.bytes() == "error unknown command\n" and reply.is_closed()
    expect ask("x".repeat(300)) == "error line too long\n"
  })
}

test "a datagram or a console line can have 256 bytes, and no more" {
  site.run(() => {
    send_datagram("LEVEL 1 10".pad_end(256))
    send_datagram("LEVEL 2 20".pad_end(257))
    expect ask("status".pad_end(256)).starts_with("level 10\nsequence 1\n")
    expect ask("status".pad_end(257)) == "error line too long\n"
  })
}

test "the console takes 64 operators, and turns the next away" {
  site.run(() => {
    for i in 0..64 {
      expect write_bytes("{i}", "status\n", 1s).bytes().ends_with("ok\n")
    }

    expect ask("status") == "error too many connections\n"
    close("0")
    wait(1s)
    expect shows("ok\n")
  })
}

test "the console closes a connection that's idle for ten minutes" {
  site.run(() => {
    expect shows("ok\n")
    wait(595s)
    expect not write_bytes(operator(), [], 1s).is_closed()
    wait(10s)
    expect write_bytes(operator(), [], 1s).is_closed()
  })
}
