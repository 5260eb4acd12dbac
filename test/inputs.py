#!/usr/bin/env python3
"""Gives `attach` each kind of standard input, since they differ in how much one read returns."""
import contextlib
import json
import os
import pty
import random
import select
import signal
import socket
import time
import tty
from datetime import datetime

from harness import daemon, entries, eventually, place, running


def socket_pair(kind):
    return [end.detach() for end in socket.socketpair(socket.AF_UNIX, kind)]


def raw_terminal():
    write, read = pty.openpty()
    tty.setraw(read)
    return write, read


# Each has a function that returns the end to write and the end to read, and then how many lines can
# be left waiting there, and how long one of them can be.
KINDS = {
    "pipe": (lambda: os.pipe()[::-1], 50, 30_000),
    "packet pipe": (lambda: os.pipe2(os.O_DIRECT)[::-1], 8, 10_000),
    "terminal": (pty.openpty, 50, 3_000),
    "raw terminal": (raw_terminal, 50, 6_000),
    "stream": (lambda: socket_pair(socket.SOCK_STREAM), 50, 100_000),
    "packets": (lambda: socket_pair(socket.SOCK_SEQPACKET), 50, 100_000),
    "datagrams": (lambda: socket_pair(socket.SOCK_DGRAM), 8, 100_000),
}


@contextlib.contextmanager
def attached(kind):
    """Gives the process, and a function that logs a record with one write."""
    write, read = KINDS[kind][0]()

    def log(**fields):
        line = json.dumps({"customer": "acme", "level": "debug", **fields}).encode() + b"\n"
        assert os.write(write, line) == len(line)

    with running("attach", "labels", stdin=read) as process:
        yield process, log
    os.close(write)
    os.close(read)


def hold_up(process):
    process.send_signal(signal.SIGSTOP)
    os.waitpid(process.pid, os.WUNTRACED)


def a_span_ends_before_lines_that_were_not_filed(kind):
    with daemon():
        order = place("acme", max_bytes=4096)
        with attached(kind) as (process, log):
            eventually(lambda: entries(order, "listening"))
            hold_up(process)
            first_logged = time.time()
            for number in range(50):
                log(number=number)
            time.sleep(4)
            process.send_signal(signal.SIGCONT)
            eventually(lambda: entries(order, "closed"))
    [ending], [closed] = entries(order, "not_listening"), entries(order, "closed")
    assert closed["why"] == "size_limit"
    assert datetime.fromisoformat(ending["last_heard"]).timestamp() < first_logged, (kind, ending)


@contextlib.contextmanager
def attached_to_stand_in(kind):
    """Also gives the connection of a stand-in for the daemon, and the types of what it's sent."""
    os.mkdir("run")
    listener = socket.create_server("run/services.sock", family=socket.AF_UNIX)
    with attached(kind) as (process, log):
        link, _ = listener.accept()
        link.settimeout(30)
        link.sendall(b'{"type":"instructions","revision":1,"rules":[{"customer":"acme"}]}\n')
        said = (json.loads(line)["type"] for line in link.makefile("rb"))
        assert [next(said), next(said)] == ["hello", "applied"]
        yield process, log, link, said


def a_pong_follows_all_that_was_waiting(kind):
    _, most_lines, longest = KINDS[kind]
    draw = random.Random(kind)
    with attached_to_stand_in(kind) as (process, log, link, said):
        for _ in range(30):
            sizes = [draw.randrange(20) for _ in range(draw.randrange(most_lines))]
            sizes.insert(draw.randint(0, len(sizes)), draw.randrange(longest))
            hold_up(process)
            for size in sizes:
                log(message="x" * size)
            link.sendall(b'{"type":"ping"}\n')
            process.send_signal(signal.SIGCONT)
            before_pong = list(iter(lambda: next(said), "pong"))
            assert before_pong == ["record"] * len(sizes), (kind, len(before_pong), len(sizes))


def input_that_never_pauses_holds_up_no_pong(kind):
    with attached_to_stand_in(kind) as (_, log, link, said):
        for _ in range(5):
            link.sendall(b'{"type":"ping"}\n')
            deadline = time.monotonic() + 2
            while not select.select([link], [], [], 0.0001)[0]:
                assert time.monotonic() < deadline, kind
                log(customer="bolt")
            assert next(said) == "pong"


for test, kinds in [
    (a_span_ends_before_lines_that_were_not_filed, ["terminal", "packets"]),
    (a_pong_follows_all_that_was_waiting, KINDS),
    (input_that_never_pauses_holds_up_no_pong, KINDS),
]:
    for kind in kinds:
        os.makedirs(f"{test.__name__}/{kind}")
        os.chdir(f"{test.__name__}/{kind}")
        test(kind)
        os.chdir("../..")
