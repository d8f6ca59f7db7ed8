#!/usr/bin/env python3
"""Runs the built controller with four panels that reply, on real sockets."""
import time

from harness import Controller, Panels, ask, report, udp_socket, wait_until

CONFIRM_TIME = 3
OPTIONS = ["--confirm-time", f"{CONFIRM_TIME}s"]

panels = Panels(are_separate=True, do_reply=True)


def alarms():
    lines = [line.split(" ", 1) for line in ask("status").splitlines()]
    return [words[1] for words in lines if words[0] == "alarm" and words[1] != "not-saved"]


def check_failure():
    panels.forced_replies[1] = "STOPPED"
    report(1, 1000)
    wait_until(lambda: panels.running == {2})
    start, stop = [command for command in panels.changes if command.pump == 1]
    print(f"the clogged lead ran for {stop.at - start.at:.2f} s")
    assert alarms() == ["failed 1"]


def check_strangers_and_floods():
    """Someone else trips pump 2, and pump 4's panel floods the controller with the largest junk."""
    stranger = udp_socket()
    flooded = panels.heard(4)[-1]
    junk = [b"x " * 32753, f"TRIPPED 4 {flooded.session} 1000000".encode()]
    end = time.monotonic() + 2 * CONFIRM_TIME
    while time.monotonic() < end:
        latest = panels.heard(2)[-1]
        stranger.sendto(f"TRIPPED 2 {latest.session} {latest.count}".encode(), latest.sender)
        for datagram in junk:
            panels.sockets[4].sendto(datagram, flooded.sender)
    assert panels.running == {2} and alarms() == ["failed 1"]


def main():
    with Controller(panels.addresses(), OPTIONS) as controller:
        controller.wait_until_ready()
        check_failure()
        check_strangers_and_floods()

        panels.forced_replies[2] = "TRIPPED"
        wait_until(lambda: panels.running == {3})
        del panels.forced_replies[2]
        wait_until(lambda: "not-saved" not in ask("status"))

    # The failure and the trip outlast that crash.
    with Controller(panels.addresses(), OPTIONS) as controller:
        controller.wait_until_ready()
        report(2, 4000)
        wait_until(lambda: panels.running == {1, 3, 4})
        assert alarms() == ["failed 1", "tripped 2"]
        ask("clear 2")
        del panels.forced_replies[1]
        wait_until(lambda: panels.running == {1, 2, 3, 4} and not alarms())


main()
