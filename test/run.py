#!/usr/bin/env python3
"""Runs the built controller with four pumps, on real sockets and a real disk."""
import os
import pty
import time

from harness import (
    HOST, MIN_OFF, PORT, Controller, Panels, ask, connect, report, saved_state, send_datagram,
    udp_socket, wait_until,
)


def check_cycle(panels):
    for sequence, (level, count) in enumerate([(1000, 1), (2000, 2), (4000, 4), (400, 3), (200, 1)]):
        report(sequence, level)
        wait_until(lambda: len(panels.running) == count)
    report(10, 100)
    wait_until(lambda: not panels.running)
    changes = panels.describe_changes()
    assert changes[:5] == ["START 1", "START 2", "START 3", "START 4", "STOP 4"], changes
    assert changes[-1] == "STOP 1" and "pump 4 lead" in ask("status"), changes


def check_load():
    operators = [connect() for _ in range(48)]
    send_datagram(b"x" * 65507)
    for sequence in range(100, 100_000):
        report(sequence, 0)
    assert all(ask("status", operator).endswith("ok\n") for operator in operators)

    # The system drops most of a flood, so this report is sent until it gets through.
    wait_until(lambda: report(2**64 - 2, 0) or f"sequence {2**64 - 2}\n" in ask("status"))


def check_start_after_crash(panels, state_before):
    with Controller(panels.addresses()) as controller:
        controller.wait_for_console()
        assert saved_state() == state_before

        report(2**64 - 1, 9000)
        wait_until(lambda: panels.running)
        assert time.monotonic() - controller.began_at >= MIN_OFF
        wait_until(lambda: panels.running == {1, 3, 4})

        controller.shut_down()
        wait_until(lambda: not panels.running)


def check_lost_panels_and_hang_up():
    """Pump 1's panel has no route, pump 2's dies, and then the controller's terminal is closed."""
    panels = Panels()
    dying = udp_socket(PORT + 2)
    addresses = ["255.255.255.255:9", f"{HOST}:{PORT + 2}", *panels.addresses()[2:]]
    terminal, device = pty.openpty()
    streams = dict(stdin=device, stdout=device, stderr=device)
    with Controller(addresses, launcher=["setsid", "--ctty"], **streams) as controller:
        while b"console on" not in os.read(terminal, 4096):
            pass
        assert ask("reset-sequence") == ask("out 2") == "ok\n"
        dying.close()
        assert ask("out 2") == ask("out 1") == "error done but panel unreachable\n"

        report(1, 4000)
        wait_until(lambda: panels.running == {3, 4})
        assert ask("status").endswith("alarm no-panel 1\nalarm no-panel 2\nok\n")
        os.close(terminal)
        assert controller.exit_code() == 0
        wait_until(lambda: not panels.running)
        changes = panels.describe_changes()
        assert changes[2:] == [change.replace("START", "STOP") for change in changes[1::-1]], changes


def main():
    # While it's connected elsewhere, this port bounces the commands, as a panel that's off would.
    placeholder = udp_socket(PORT + 1)
    placeholder.connect((HOST, PORT + 2))
    with Controller([f"{HOST}:{PORT + 1}"] * 4) as controller:
        controller.wait_until_ready()
        placeholder.close()
        panels = Panels(PORT + 1)
        check_cycle(panels)
        check_load()

        ask("out 2")
        state = saved_state()
        assert ["pump", "2", "out"] in [row[:3] for row in state]

    check_start_after_crash(panels, state)
    check_lost_panels_and_hang_up()


main()
