#!/usr/bin/env python3
"""Runs the built controller with four pumps, on real sockets and a real disk."""
import os
import pty
import signal
import socket
import subprocess
import threading
import time

HOST = "127.0.0.1"
PORT = int(os.environ["PORT"])  # The console's, on TCP, and the sensors', on UDP.
MIN_OFF = 2

sensor = socket.socket(type=socket.SOCK_DGRAM)
running = set()
changes = []


def play_panels(panels):
    while True:
        word, pump, _session, _count = panels.recv(256).decode().split()
        if (word == "START") != (int(pump) in running):
            changes.append(f"{word} {pump}")
            running.symmetric_difference_update({int(pump)})


def command_line(addresses):
    command = [os.environ["PROGRAM"], "--sensors", f"{HOST}:{PORT}", "--console", str(PORT)]
    command += ["--data", "data", "--high-alarm", "5000", "--min-off", f"{MIN_OFF}s"]
    for stage, address in enumerate(addresses, start=1):
        command += ["--panel", address]
        command += ["--start", str(stage * 1000), "--stop", str(stage * 100)]
    return command


def start(panel_port, log=None):
    command = command_line([f"{HOST}:{panel_port}"] * 4)
    controller = subprocess.Popen(command, stdout=subprocess.PIPE, stderr=log)
    assert controller.stdout.readline().startswith(b"console on")
    return controller


def report(sequence, level):
    sensor.sendto(f"LEVEL {sequence} {level}".encode(), (HOST, PORT))


def connect():
    return socket.create_connection((HOST, PORT), timeout=30)


def ask(line, connection=None):
    with connection or connect() as console:
        console.sendall(f"{line}\n".encode())
        reply = ""
        for part in console.makefile():
            reply += part
            if part.startswith(("ok", "error")):
                break
        return reply


def wait_until(condition):
    deadline = time.monotonic() + 30
    while not condition():
        assert time.monotonic() < deadline, (changes, ask("status"))
        time.sleep(0.02)


def check_cycle():
    for sequence, (level, count) in enumerate([(1000, 1), (2000, 2), (4000, 4), (400, 3), (200, 1)]):
        report(sequence, level)
        wait_until(lambda: len(running) == count)
    report(10, 100)
    wait_until(lambda: not running)
    assert changes[:5] == ["START 1", "START 2", "START 3", "START 4", "STOP 4"], changes
    assert changes[-1] == "STOP 1" and "pump 4 lead" in ask("status"), changes


def check_load():
    operators = [connect() for _ in range(48)]
    sensor.sendto(b"x" * 65507, (HOST, PORT))
    for sequence in range(100, 100_000):
        report(sequence, 0)
    assert all(ask("status", operator).endswith("ok\n") for operator in operators)

    # The system drops most of a flood, so this report is sent until it gets through.
    wait_until(lambda: report(2**64 - 2, 0) or f"sequence {2**64 - 2}\n" in ask("status"))


def saved_state():
    wait_until(lambda: "not-saved" not in ask("status"))
    lines = [line.split() for line in ask("status").splitlines()]
    return [words[:3] + words[4:] for words in lines if words[0] in ("pump", "sequence")]


def check_lost_panels_and_hang_up():
    """Pump 1's panel has no route, pump 2's dies, and then the controller's terminal is closed."""
    dying = socket.socket(type=socket.SOCK_DGRAM)
    dying.bind((HOST, PORT + 2))
    addresses = ["255.255.255.255:9", f"{HOST}:{PORT + 2}"] + [f"{HOST}:{PORT + 1}"] * 2
    signal.signal(signal.SIGHUP, signal.SIG_DFL)  # The controller would inherit a nohup.
    terminal, device = pty.openpty()
    controller = subprocess.Popen(
        ["setsid", "--ctty", *command_line(addresses)], stdin=device, stdout=device, stderr=device
    )
    try:
        while b"console on" not in os.read(terminal, 4096):
            pass
        assert ask("reset-sequence") == ask("out 2") == "ok\n"
        dying.close()
        assert ask("out 2") == ask("out 1") == "error done but panel unreachable\n"

        changes.clear()
        report(1, 4000)
        wait_until(lambda: running == {3, 4})
        assert ask("status").endswith("alarm no-panel 1\nalarm no-panel 2\nok\n")
        os.close(terminal)
        assert controller.wait(30) == 0
        wait_until(lambda: not running)
        assert changes[2:] == [change.replace("START", "STOP") for change in changes[1::-1]], changes
    finally:
        controller.kill()


def main():
    # While it's connected elsewhere, this port bounces the commands, as a panel that's off would.
    panels = socket.socket(type=socket.SOCK_DGRAM)
    panels.bind((HOST, PORT + 1))
    panels.connect((HOST, PORT + 2))
    controller = start(PORT + 1)
    try:
        wait_until(lambda: ask("status").count(" ready ") == 4)
        panels.close()
        panels = socket.socket(type=socket.SOCK_DGRAM)
        panels.bind((HOST, PORT + 1))
        threading.Thread(target=play_panels, args=(panels,), daemon=True).start()
        check_cycle()
        check_load()

        ask("out 2")
        before = saved_state()
        controller.kill()
        controller.wait()
        restarted_at = time.monotonic()
        controller = start(PORT + 1)
        assert saved_state() == before and ["pump", "2", "out"] in [row[:3] for row in before]

        report(2**64 - 1, 9000)
        wait_until(lambda: running)
        assert time.monotonic() - restarted_at >= MIN_OFF
        wait_until(lambda: running == {1, 3, 4})

        controller.terminate()
        assert controller.wait(30) == 0
        wait_until(lambda: not running)
    finally:
        controller.kill()
    check_lost_panels_and_hang_up()


if __name__ == "__main__":
    main()
