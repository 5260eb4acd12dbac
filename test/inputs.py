#!/usr/bin/env python3
"""Gives `attach` each kind of standard input, since they differ in how much one read returns."""
import contextlib
import json
import os
import pty
import signal
import socket
import time
from datetime import datetime

from harness import daemon, entries, eventually, place, running


def socket_pair(kind):
    return [end.detach() for end in socket.socketpair(socket.AF_UNIX, kind)]


# Each returns the end to write and the end to read.
KINDS = {
    "pipe": lambda: os.pipe()[::-1],
    "terminal": pty.openpty,
    "packets": lambda: socket_pair(socket.SOCK_SEQPACKET),
}


@contextlib.contextmanager
def attached(kind):
    """Gives the process, and a function that logs a record with one write."""
    write, read = KINDS[kind]()

    def log(**fields):
        line = json.dumps({"customer": "acme", "level": "debug", **fields}).encode() + b"\n"
        assert os.write(write, line) == len(line)

    with running("attach", "labels", stdin=read) as process:
        yield process, log
    os.close(write)
    os.close(read)


def hold_up(process):
    process.send_signal(signal.SIGSTOP)
    os.waitpid(process.pid, os.WUNTRACED)


def a_span_ends_before_lines_that_were_not_filed(kind):
    with daemon():
        order = place("acme", max_bytes=4096)
        with attached(kind) as (process, log):
            eventually(lambda: entries(order, "listening"))
            hold_up(process)
            first_logged = time.time()
            for number in range(50):
                log(number=number)
            time.sleep(4)
            process.send_signal(signal.SIGCONT)
            eventually(lambda: entries(order, "closed"))
    [ending], [closed] = entries(order, "not_listening"), entries(order, "closed")
    assert closed["why"] == "size_limit"
    assert datetime.fromisoformat(ending["last_heard"]).timestamp() < first_logged, (kind, ending)


for test, kinds in [
    (a_span_ends_before_lines_that_were_not_filed, ["terminal", "packets"]),
]:
    for kind in kinds:
        os.makedirs(f"{test.__name__}/{kind}")
        os.chdir(f"{test.__name__}/{kind}")
        test(kind)
        os.chdir("../..")
