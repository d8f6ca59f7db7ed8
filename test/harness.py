"""What the scripts share: the built controller, and its panels, sensor and operator."""
import collections
import os
import signal
import socket
import subprocess
import threading
import time

HOST = "127.0.0.1"
PORT = int(os.environ["PORT"])  # The console's, on TCP, and the sensors', on UDP.
PUMPS = [1, 2, 3, 4]
MIN_OFF = 2
PATIENCE = 30  # How many seconds anything may take, on a busy machine.

# The controller would inherit a nohup, or the ignored SIGINT of a background job.
signal.signal(signal.SIGHUP, signal.SIG_DFL)
signal.signal(signal.SIGINT, signal.default_int_handler)

Command = collections.namedtuple("Command", "word pump session count sender at")


def udp_socket(port=0):
    udp = socket.socket(type=socket.SOCK_DGRAM)
    udp.bind((HOST, port))
    return udp


class Panels:
    """Plays the four panels, which obey every command.

    They share one socket, so that `changes` is in the order of arrival, unless `are_separate`.
    """

    def __init__(self, port=0, are_separate=False, do_reply=False):
        if are_separate:
            self.sockets = {pump: udp_socket() for pump in PUMPS}
        else:
            self.sockets = dict.fromkeys(PUMPS, udp_socket(port))
        self.do_reply = do_reply
        self.forced_replies = {}  # A pump that's in here gives this reply, whatever the command.
        self.commands = []
        self.changes = []  # The commands that started or stopped a pump.
        self.running = frozenset()
        self.has_heard = threading.Event()
        self.lock = threading.Lock()
        for udp in set(self.sockets.values()):
            threading.Thread(target=self.serve, args=(udp,), daemon=True).start()

    def addresses(self):
        return [f"{HOST}:{udp.getsockname()[1]}" for udp in self.sockets.values()]

    def heard(self, pump):
        return [command for command in self.commands if command.pump == pump]

    def describe_changes(self):
        return [f"{command.word} {command.pump}" for command in self.changes]

    def serve(self, udp):
        while True:
            datagram, sender = udp.recvfrom(256)
            word, number, session, count = datagram.decode().split()
            pump = int(number)
            assert self.sockets[pump] is udp, "a command went to another pump's panel"
            self.obey(Command(word, pump, session, count, sender, time.monotonic()))
            if self.do_reply:
                state = self.forced_replies.get(pump, "RUNNING" if word == "START" else "STOPPED")
                udp.sendto(f"{state} {pump} {session} {count}".encode(), sender)

    def obey(self, command):
        with self.lock:
            self.commands.append(command)
            if (command.word == "START") != (command.pump in self.running):
                self.changes.append(command)
                self.running ^= {command.pump}
        self.has_heard.set()


class Controller:
    """One run of the built program, which is killed at the end of a `with` block.

    `launcher` is a command to run it under, and `arguments` are passed on to Popen.
    """

    def __init__(self, addresses, options=(), data="data", launcher=(), **arguments):
        command = [*launcher, os.environ["PROGRAM"], "--sensors", f"{HOST}:{PORT}"]
        command += ["--console", str(PORT), "--data", data, "--high-alarm", "5000"]
        command += ["--min-off", f"{MIN_OFF}s", *options]
        for stage, address in enumerate(addresses, start=1):
            command += ["--panel", address]
            command += ["--start", str(stage * 1000), "--stop", str(stage * 100)]
        self.began_at = time.monotonic()
        self.process = subprocess.Popen(command, **{"stdout": subprocess.PIPE, **arguments})

    def __enter__(self):
        return self

    def __exit__(self, *_):
        self.process.kill()
        self.process.wait()

    def wait_for_console(self):
        assert self.process.stdout.readline().startswith(b"console on")

    def wait_until_ready(self):
        self.wait_for_console()
        wait_until(lambda: count("ready") == len(PUMPS))

    def exit_code(self):
        return self.process.wait(PATIENCE)

    def shut_down(self, signal_number=signal.SIGTERM):
        self.process.send_signal(signal_number)
        assert self.exit_code() == 0


sensor = socket.socket(type=socket.SOCK_DGRAM)


def send_datagram(datagram):
    sensor.sendto(datagram, (HOST, PORT))


def report(sequence, level):
    send_datagram(f"LEVEL {sequence} {level}".encode())


def connect():
    return socket.create_connection((HOST, PORT), timeout=PATIENCE)


def ask(line, connection=None):
    with connection or connect() as console:
        console.sendall(f"{line}\n".encode())
        reply = ""
        for part in console.makefile():
            reply += part
            if part.startswith(("ok", "error")):
                break
        return reply


def count(state):
    """How many pumps the console shows as running, resting or ready."""
    return ask("status").count(f" {state} ")


def saved_state():
    """The sequence number, roles and hours, once they're on the disk."""
    wait_until(lambda: "not-saved" not in ask("status"))
    lines = [line.split() for line in ask("status").splitlines()]
    return [words[:3] + words[4:] for words in lines if words[0] in ("pump", "sequence")]


def wait_until(condition):
    deadline = time.monotonic() + PATIENCE
    while not condition():
        assert time.monotonic() < deadline, ask("status")
        time.sleep(0.02)
