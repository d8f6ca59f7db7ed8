#!/usr/bin/env python3
"""Restarts the built controller with four pumps, on a real disk that's sometimes unwritable."""
import contextlib
import os
import resource
import signal
import subprocess
import time

from harness import (
    MIN_OFF, PATIENCE, PORT, PUMPS, Controller, Panels, ask, count, report, udp_socket, wait_until,
)


def forbid_writes():
    signal.signal(signal.SIGXFSZ, signal.SIG_IGN)
    resource.setrlimit(resource.RLIMIT_FSIZE, (0, 0))


@contextlib.contextmanager
def after_first_stops(**arguments):
    """A run with new panels, once each has had its first command. Those all have to be stops."""
    panels = Panels()
    with Controller(panels.addresses(), **arguments) as controller:
        controller.wait_for_console()
        wait_until(lambda: all(panels.heard(pump) for pump in PUMPS))
        assert not panels.changes
        yield controller, panels


def wait_out_an_off_time(controller):
    wait_until(lambda: count("ready") > 0)
    assert time.monotonic() - controller.began_at >= MIN_OFF
    wait_until(lambda: count("ready") == 4)
    time.sleep(1)  # A `status` goes by the last tick, which may come before the first stops.


def end_at_the_first_command(signal_number):
    """That comes a tenth of a second before the console is up."""
    panels = Panels()
    with Controller(panels.addresses()) as controller:
        assert panels.has_heard.wait(PATIENCE)
        controller.shut_down(signal_number)


def start_with_the_sensors_port_taken():
    with udp_socket(PORT), Controller(Panels().addresses()) as controller:
        assert controller.exit_code() == 1


def start_only_on_data_that_is_there():
    insisting = dict(os.environ, DATA_THERE="1")
    panels = Panels()
    with Controller(panels.addresses(), data="mistyped", env=insisting) as controller:
        assert controller.exit_code() == 2
    assert not panels.has_heard.wait(0.5)

    with after_first_stops(env=insisting) as (controller, _):
        assert count("ready") == 4
        controller.shut_down()


def hang_up_under_nohup():
    with after_first_stops(launcher=["nohup"]) as (controller, panels):
        report(1, 1000)
        wait_until(lambda: panels.running)
        controller.process.send_signal(signal.SIGHUP)
        time.sleep(2)
        assert count("running") == 1 and panels.describe_changes() == ["START 1"]
        controller.shut_down()


def main():
    with after_first_stops() as (controller, _):
        wait_out_an_off_time(controller)
        controller.shut_down()

    for signal_number in [signal.SIGTERM, signal.SIGINT, signal.SIGHUP]:
        end_at_the_first_command(signal_number)
    start_with_the_sensors_port_taken()

    for signal_number in [signal.SIGINT, signal.SIGHUP]:
        with after_first_stops() as (controller, _):
            assert count("ready") == 4
            controller.shut_down(signal_number)

    start_only_on_data_that_is_there()

    # This run uses the rest, and can't save that its pumps have run. Nor could it log to a file.
    with after_first_stops(preexec_fn=forbid_writes, stderr=subprocess.PIPE) as (controller, _):
        assert count("ready") == 4
        report(1, 4000)
        wait_until(lambda: count("running") == 4)
        assert "alarm not-saved" in ask("status")
        controller.shut_down()

    with after_first_stops() as (controller, _):
        wait_out_an_off_time(controller)
        controller.shut_down()

    hang_up_under_nohup()


main()
