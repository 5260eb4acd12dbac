#!/usr/bin/env python3
"""Gives `attach` each kind of standard input, since they differ in how much one read returns."""
import contextlib
import json
import os
import pty
import random
import select
import signal
import socket
import time
import tty
from datetime import datetime

from harness import PING, daemon, entries, eventually, in_new_folder, place, running, stand_in_daemon


def socket_pair(kind):
    return [end.detach() for end in socket.socketpair(socket.AF_UNIX, kind)]


def raw_terminal():
    write, read = pty.openpty()
    tty.setraw(read)
    return write, read


# Each has a function that returns the end to write and the end to read, and then how many lines can
# be left waiting there, and how long one of them can be.
KINDS = {
    "pipe": (lambda: os.pipe()[::-1], 50, 30_000),
    "packet pipe": (lambda: os.pipe2(os.O_DIRECT)[::-1], 8, 10_000),
    "terminal": (pty.openpty, 50, 3_000),
    "raw terminal": (raw_terminal, 50, 6_000),
    "stream": (lambda: socket_pair(socket.SOCK_STREAM), 50, 100_000),
    "packets": (lambda: socket_pair(socket.SOCK_SEQPACKET), 50, 100_000),
    "datagrams": (lambda: socket_pair(socket.SOCK_DGRAM), 8, 100_000),
}


@contextlib.contextmanager
def input_of(kind):
    """Gives the end to read, and a function that logs a record with one write."""
    write, read = KINDS[kind][0]()

    def log(**fields):
        line = json.dumps({"customer": "acme", "level": "debug", **fields}).encode() + b"\n"
        assert os.write(write, line) == len(line)

    yield read, log
    os.close(write)
    os.close(read)


def hold_up(process):
    process.send_signal(signal.SIGSTOP)
    os.waitpid(process.pid, os.WUNTRACED)


def a_span_ends_before_lines_that_were_not_filed(kind):
    with daemon():
        order = place("acme", max_bytes=4096)
        with input_of(kind) as (stdin, log), running("attach", "labels", stdin=stdin) as process:
            eventually(lambda: entries(order, "listening"))
            hold_up(process)
            first_logged = time.time()
            for number in range(50):
                log(number=number)
            time.sleep(4)
            process.send_signal(signal.SIGCONT)
            eventually(lambda: entries(order, "closed"))
    [ending], [closed] = entries(order, "not_listening"), entries(order, "closed")
    assert closed["why"] == "size_limit"
    assert datetime.fromisoformat(ending["last_heard"]).timestamp() < first_logged, (kind, ending)


def a_pong_follows_all_that_was_waiting(kind):
    _, most_lines, longest = KINDS[kind]
    draw = random.Random(kind)
    with input_of(kind) as (stdin, log), stand_in_daemon(stdin) as (process, link, said):
        for _ in range(30):
            sizes = [draw.randrange(20) for _ in range(draw.randrange(most_lines))]
            sizes.insert(draw.randint(0, len(sizes)), draw.randrange(longest))
            hold_up(process)
            for size in sizes:
                log(message="x" * size)
            link.sendall(PING)
            process.send_signal(signal.SIGCONT)
            before_pong = list(iter(lambda: next(said), "pong"))
            assert before_pong == ["record"] * len(sizes), (kind, len(before_pong), len(sizes))


def input_that_never_pauses_holds_up_no_pong(kind):
    with input_of(kind) as (stdin, log), stand_in_daemon(stdin) as (_, link, said):
        for _ in range(5):
            link.sendall(PING)
            deadline = time.monotonic() + 2
            while not select.select([link], [], [], 0.0001)[0]:
                assert time.monotonic() < deadline, kind
                log(customer="bolt")
            assert next(said) == "pong"


for test, kinds in [
    (a_span_ends_before_lines_that_were_not_filed, ["terminal", "packets"]),
    (a_pong_follows_all_that_was_waiting, KINDS),
    (input_that_never_pauses_holds_up_no_pong, KINDS),
]:
    for kind in kinds:
        with in_new_folder(f"{test.__name__}/{kind}"):
            test(kind)
