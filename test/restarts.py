#!/usr/bin/env python3
"""Restarts the built controller with four pumps, on a real disk that's sometimes unwritable."""
import resource
import signal
import socket
import subprocess
import time

from run import HOST, MIN_OFF, PORT, ask, command_line, report, wait_until


def forbid_writes():
    signal.signal(signal.SIGXFSZ, signal.SIG_IGN)
    resource.setrlimit(resource.RLIMIT_FSIZE, (0, 0))


class Run:
    """Begins once each panel has had its first command, which has to be a stop."""

    def __init__(self, prepare=None):
        self.panels = socket.socket(type=socket.SOCK_DGRAM)
        self.panels.bind((HOST, 0))
        self.panels.settimeout(30)
        self.began_at = time.monotonic()
        self.controller = subprocess.Popen(
            command_line([f"{HOST}:{self.panels.getsockname()[1]}"] * 4),
            stdout=subprocess.PIPE, stderr=subprocess.PIPE, preexec_fn=prepare,
        )

    def __enter__(self):
        assert self.controller.stdout.readline().startswith(b"console on")
        stopped = set()
        while len(stopped) < 4:
            word, pump, _session, _count = self.panels.recv(256).split()
            assert word == b"STOP"
            stopped.add(pump)
        return self

    def __exit__(self, *_):
        self.controller.kill()
        self.controller.wait()

    def end(self, signal_number):
        self.controller.send_signal(signal_number)
        assert self.controller.wait(30) == 0

    def wait_out_an_off_time(self):
        wait_until(lambda: count("ready") > 0)
        assert time.monotonic() - self.began_at >= MIN_OFF
        wait_until(lambda: count("ready") == 4)
        time.sleep(1)  # A `status` goes by the last tick, which may come before the first stops.


def count(state):
    return ask("status").count(f" {state} ")


def end_at_the_first_command(signal_number):
    """That comes a tenth of a second before the console is up."""
    run = Run()
    try:
        run.panels.recv(256)
        run.end(signal_number)
    finally:
        run.controller.kill()


def start_with_the_sensors_port_taken():
    with socket.socket(type=socket.SOCK_DGRAM) as squatter:
        squatter.bind((HOST, PORT))
        run = Run()
        assert run.controller.wait(30) == 1


def main():
    signal.signal(signal.SIGHUP, signal.SIG_DFL)  # The controller would inherit a nohup.
    signal.signal(signal.SIGINT, signal.default_int_handler)
    with Run() as run:
        run.wait_out_an_off_time()
        run.end(signal.SIGTERM)

    for signal_number in [signal.SIGTERM, signal.SIGINT, signal.SIGHUP]:
        end_at_the_first_command(signal_number)
    start_with_the_sensors_port_taken()

    for signal_number in [signal.SIGINT, signal.SIGHUP]:
        with Run() as run:
            assert count("ready") == 4
            run.end(signal_number)

    # This run uses the rest, and can't save that its pumps have run.
    with Run(forbid_writes) as run:
        assert count("ready") == 4
        report(1, 4000)
        wait_until(lambda: count("running") == 4)
        assert "alarm not-saved" in ask("status")
        run.end(signal.SIGTERM)

    with Run() as run:
        run.wait_out_an_off_time()


main()
