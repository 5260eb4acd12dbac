#!/usr/bin/env python3
"""Stops the daemon while a service logs, for long enough that `attach` gives up on it."""
import datetime
import json
import signal
import subprocess
import time

from harness import daemon, entries, eventually, place, running, show


def spans(order):
    """Returns the times between which `show` says that a service was listening."""
    rows = [line.split() for line in show(order).splitlines() if line.startswith("labels ")]
    seconds = lambda text: datetime.datetime.fromisoformat(text.replace("Z", "+00:00")).timestamp()
    return [(seconds(row[2]), seconds(row[3])) for row in rows if row[3] != "unknown"]


with daemon() as process, open("attach.log", "w") as log:
    order = place("acme", max_bytes=1 << 30)
    with running("attach", "labels", stdin=subprocess.PIPE, stderr=log) as service:
        logged = []  # For each record, a time before it was logged and a time after.

        def log_until(condition):
            deadline = time.monotonic() + 60
            while not condition():
                assert time.monotonic() < deadline, "gave up waiting"
                record = {"customer": "acme", "level": "debug", "number": len(logged), "message": "x" * 200}
                before = time.time()
                service.stdin.write(json.dumps(record).encode() + b"\n")
                service.stdin.flush()
                logged.append((before, time.time()))
                time.sleep(0.001)

        def log_for(seconds):
            end = time.monotonic() + seconds
            log_until(lambda: time.monotonic() > end)

        eventually(lambda: entries(order, "listening"))
        log_for(1.5)
        process.send_signal(signal.SIGSTOP)
        log_until(lambda: "lost the daemon" in open("attach.log").read())
        log_for(1)
        process.send_signal(signal.SIGCONT)
        log_until(lambda: [start for start, until in spans(order)[1:] if until > start + 0.5])

    listening = spans(order)  # This is read first, since the daemon may still be writing.
    filed = {entry["record"]["number"] for entry in entries(order, "record")}
    covered = {
        number
        for number, (before, after) in enumerate(logged)
        if any(start + 0.001 < before and after < until for start, until in listening)
    }
    assert covered and covered <= filed, f"{len(covered - filed)} records are missing from {listening}"
    assert set(range(max(filed))) - filed, "the stall was meant to lose records"
    assert all(entry["why"] != "date_changed" for entry in entries(order, "not_listening"))
