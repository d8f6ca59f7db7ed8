#!/usr/bin/env python3
"""Breaks the built controller's disk in ways that a scene can't, and checks that it pumps on.

A scene's slow disk only delays syncs, and its reads never fail. A write that hangs blocks its whole
thread. The log goes to a file on the same disk.
"""
import glob
import os
import shutil
import subprocess
import sys
import tempfile
import time

from harness import Controller, Panels, ask, connect, report, saved_state, send_datagram, wait_until

# This is longer than `wait_until` waits, so it lasts until strace ends.
HANG = "delay_enter=100s"

# Each case says what happens to some system calls on the data and the log.
CASES = [
    [f"pwrite64:{HANG}"],
    [f"pwrite64,write,writev:{HANG}"],
    ["pwrite64:error=EIO", "pread64,preadv2:error=EIO"],
]


def skip(reason):
    with open(os.environ["SKIP_FILE"], "w") as file:
        file.write(reason)
    sys.exit()


def check_pumping(controller, panels, faults):
    command = ["strace", "-f", "-o", os.devnull, "-p", str(controller.process.pid)]
    command += [f"--inject={fault}" for fault in faults]
    command += [f"--trace-path={os.path.abspath(path)}" for path in ["log", *glob.glob("data/*")]]
    tracer = subprocess.Popen(command, stderr=subprocess.PIPE)
    try:
        if b"attached" not in tracer.stderr.readline():
            skip("strace can't attach to a process here")

        # Stet's runtime and its listener have things of their own to log.
        send_datagram(b"x" * 65507)
        crowd = [connect() for _ in range(70)]
        time.sleep(1)
        for connection in crowd:
            connection.close()

        report(1, 2000)
        wait_until(lambda: panels.running == {1, 2})
        assert "alarm not-saved" in ask("status")
        assert ask("out 1") == "error done but not saved\n"
        wait_until(lambda: panels.running == {2, 3})

        # This gives the storage time to give up.
        time.sleep(3)
        assert panels.running == {2, 3}
        report(2, 0)
        wait_until(lambda: not panels.running)
    finally:
        tracer.kill()
        tracer.wait()


def check_case(faults):
    os.chdir(tempfile.mkdtemp(dir="."))
    panels = Panels()
    with Controller(panels.addresses(), stderr=open("log", "w")) as controller:
        controller.wait_until_ready()
        check_pumping(controller, panels, faults)

        # Once the disk is back, what happened meanwhile is saved and logged.
        wait_until(lambda: "pump 1 is out for service" in open("log").read())
        state = saved_state()
        assert state[0] == ["sequence", "2"] and state[1][:3] == ["pump", "1", "out"], state

    with Controller(panels.addresses()) as controller:
        controller.wait_for_console()
        assert saved_state() == state
    os.chdir("..")


def main():
    if not shutil.which("strace"):
        skip("strace isn't installed")
    for faults in CASES:
        print(faults, flush=True)
        check_case(faults)


main()
