"""Starts the built program, $PROGRAM, and plays its engineers and services."""
import contextlib
import json
import os
import socket
import subprocess
import time

PROGRAM = os.environ["PROGRAM"]
PING = b'{"type":"ping"}\n'


def eventually(condition, seconds=60):
    deadline = time.monotonic() + seconds
    while not condition():
        assert time.monotonic() < deadline, "gave up waiting"
        time.sleep(0.02)


@contextlib.contextmanager
def running(*arguments, **options):
    process = subprocess.Popen([PROGRAM, *arguments, "--dir", "run"], **options)
    try:
        yield process
    finally:
        process.kill()
        process.wait()


@contextlib.contextmanager
def daemon(*arguments, **options):
    with open("daemon.log", "w") as log, running("serve", *arguments, stderr=log, **options) as process:
        eventually(lambda: "ready," in open("daemon.log").read() or process.poll() is not None)
        assert process.poll() is None, open("daemon.log").read()
        yield process


@contextlib.contextmanager
def stand_in_daemon(stdin, pings_first=False):
    """Starts `attach` on that input, and plays a daemon that has ordered acme's records.

    Gives the process, the connection, and the types of the messages that follow `applied`.
    """
    os.mkdir("run")
    listener = socket.create_server("run/services.sock", family=socket.AF_UNIX)
    with running("attach", "labels", stdin=stdin) as process:
        link, _ = listener.accept()
        link.settimeout(30)
        instructions = b'{"type":"instructions","revision":1,"rules":[{"customer":"acme"}]}\n'
        link.sendall(PING + instructions if pings_first else instructions)
        said = (json.loads(line)["type"] for line in link.makefile("rb"))
        assert [next(said), next(said)] == ["hello", "applied"]
        yield process, link, said


class Caller:
    def __init__(self, path):
        self.socket = socket.socket(socket.AF_UNIX)
        self.socket.connect(path)
        self.socket.settimeout(60)
        self.lines = self.socket.makefile("rb")

    def say(self, **message):
        self.socket.sendall(json.dumps(message).encode() + b"\n")

    def hear(self):
        return json.loads(self.lines.readline())


class Service(Caller):
    def __init__(self, name, private=()):
        super().__init__("run/services.sock")
        self.say(type="hello", service=name, private=private)

    def apply(self):
        """Waits for instructions, confirms them, and returns their rules."""
        while (message := self.hear())["type"] == "ping":
            self.say(type="pong")
        self.say(type="applied", revision=message["revision"])
        return message["rules"]

    def finish(self):
        """Stops sending, and waits until the daemon has handled it all and hung up."""
        self.socket.shutdown(socket.SHUT_WR)
        self.lines.read()


def ask(**command):
    caller = Caller("run/orders.sock")
    caller.say(**command)
    return caller.hear()


def place(customer, max_bytes=1 << 20, seconds=600, conditions=None, private=(), **options):
    rule = {"customer": customer, "conditions": conditions or {}}
    return ask(type="place", rule=rule, seconds=seconds, max_bytes=max_bytes, private=private, **options)["id"]


def case_path(order):
    return f"run/cases/{order}.jsonl"


def show(order):
    return subprocess.check_output([PROGRAM, "show", case_path(order)], text=True)


def entries(order, kind):
    found = [json.loads(line) for line in open(case_path(order)) if line.endswith("\n")]
    return [entry for entry in found if entry["type"] == kind]


@contextlib.contextmanager
def in_new_folder(path):
    start = os.getcwd()
    os.makedirs(path)
    os.chdir(path)
    yield
    os.chdir(start)
