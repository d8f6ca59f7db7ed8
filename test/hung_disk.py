#!/usr/bin/env python3
"""Makes the built controller's writes to its disk hang, and checks that it goes on pumping.

A scene's slow disk only delays syncs. A write that hangs blocks its whole thread.
"""
import os
import shutil
import socket
import subprocess
import threading

from run import HOST, PORT, ask, play_panels, report, running, saved_state, start, wait_until


def skip(reason):
    with open(os.environ["SKIP_FILE"], "w") as file:
        file.write(reason)


def check_hung_disk(controller):
    # Each write waits for longer than `wait_until` does, or until strace ends.
    command = ["strace", "-f", "-o", os.devnull, "-p", str(controller.pid), "-e", "trace=pwrite64"]
    command += ["-e", "inject=pwrite64:delay_enter=100s"]
    tracer = subprocess.Popen(command, stderr=subprocess.PIPE)
    try:
        if b"attached" not in tracer.stderr.readline():
            return skip("strace can't attach to a process here")
        report(1, 2000)
        wait_until(lambda: running == {1, 2})
        assert "alarm not-saved" in ask("status")
        assert ask("out 1") == "error done but not saved\n"
        wait_until(lambda: running == {2, 3})
        report(2, 0)
        wait_until(lambda: not running)
    finally:
        tracer.kill()
        tracer.wait()

    state = saved_state()
    assert state[0] == ["sequence", "2"] and state[1][:3] == ["pump", "1", "out"], state


def main():
    if not shutil.which("strace"):
        return skip("strace isn't installed")
    panels = socket.socket(type=socket.SOCK_DGRAM)
    panels.bind((HOST, PORT + 1))
    threading.Thread(target=play_panels, args=(panels,), daemon=True).start()
    controller = start(PORT + 1)
    try:
        wait_until(lambda: ask("status").count(" ready ") == 4)
        check_hung_disk(controller)
    finally:
        controller.kill()


main()
