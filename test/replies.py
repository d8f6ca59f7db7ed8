#!/usr/bin/env python3
"""Runs the built controller with four panels that reply, on real sockets."""
import socket
import subprocess
import threading
import time

from run import HOST, ask, command_line, report, wait_until

CONFIRM_TIME = 3


class Panel:
    def __init__(self):
        self.socket = socket.socket(type=socket.SOCK_DGRAM)
        self.socket.bind((HOST, 0))
        self.is_told_to_run = False
        self.changed_at = []
        self.state = None  # If it's set, this is the reply whatever the command.
        threading.Thread(target=self.serve, daemon=True).start()

    def serve(self):
        while True:
            command, self.controller = self.socket.recvfrom(256)
            word, self.rest = command.decode().split(" ", 1)
            if self.is_told_to_run != (word == "START"):
                self.changed_at.append(time.monotonic())
                self.is_told_to_run = word == "START"
            state = self.state or ("RUNNING" if self.is_told_to_run else "STOPPED")
            self.socket.sendto(f"{state} {self.rest}".encode(), self.controller)


panels = {pump: Panel() for pump in range(1, 5)}


def running():
    return {pump for pump, panel in panels.items() if panel.is_told_to_run}


def alarms():
    lines = [line.split(" ", 1) for line in ask("status").splitlines()]
    return [words[1] for words in lines if words[0] == "alarm" and words[1] != "not-saved"]


def start():
    addresses = [f"{HOST}:{panel.socket.getsockname()[1]}" for panel in panels.values()]
    command = command_line(addresses) + ["--confirm-time", f"{CONFIRM_TIME}s"]
    controller = subprocess.Popen(command, stdout=subprocess.PIPE)
    assert controller.stdout.readline().startswith(b"console on")
    wait_until(lambda: ask("status").count(" ready ") == 4)
    return controller


def check_failure():
    panels[1].state = "STOPPED"
    report(1, 1000)
    wait_until(lambda: running() == {2})
    started_at, stopped_at = panels[1].changed_at
    print(f"the clogged lead ran for {stopped_at - started_at:.2f} s")
    assert alarms() == ["failed 1"]


def check_strangers_and_floods():
    """Someone else trips pump 2, and pump 4's panel floods the controller with the largest junk."""
    stranger = socket.socket(type=socket.SOCK_DGRAM)
    _, session, _ = panels[2].rest.split()
    junk = [b"x " * 32753, f"TRIPPED 4 {session} 1000000".encode()]
    end = time.monotonic() + 2 * CONFIRM_TIME
    while time.monotonic() < end:
        stranger.sendto(f"TRIPPED {panels[2].rest}".encode(), panels[2].controller)
        for datagram in junk:
            panels[4].socket.sendto(datagram, panels[4].controller)
    assert running() == {2} and alarms() == ["failed 1"]


def main():
    controller = start()
    try:
        check_failure()
        check_strangers_and_floods()

        panels[2].state = "TRIPPED"
        wait_until(lambda: running() == {3})
        panels[2].state = None
        wait_until(lambda: "not-saved" not in ask("status"))
        controller.kill()
        controller.wait()

        controller = start()
        report(2, 4000)
        wait_until(lambda: running() == {1, 3, 4})
        assert alarms() == ["failed 1", "tripped 2"]
        ask("clear 2")
        panels[1].state = None
        wait_until(lambda: running() == {1, 2, 3, 4} and not alarms())
    finally:
        controller.kill()


main()
