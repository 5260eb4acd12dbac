#!/usr/bin/env python3
"""Runs the daemon at each of its limits, and prints how long that takes.

An argument gives the size of the case file to fill, in MiB. The largest allowed is 1024.
"""
import hashlib
import json
import os
import resource
import shutil
import subprocess
import sys
import time
from datetime import datetime

from harness import (
    Caller, Service, ask, case_path, daemon, entries, eventually, in_new_folder, place, running, show, stand_in_daemon,
)

CASE_BYTES = int(sys.argv[1] if len(sys.argv) > 1 else 32) << 20


def request_line(request, level="debug", **fields):
    record = {"customer": "acme", "level": level, "request": request, **fields}
    return json.dumps({"type": "record", "record": record}).encode() + b"\n"


def the_most_orders_and_services():
    # Rules that differ only in their last condition are the slowest to combine.
    shared = {f"field{number}": "x" for number in range(31)}
    with daemon():
        for number in range(256):
            place("acme", conditions={**shared, "last": str(number)})
        services = [Service(f"service-{number}") for number in range(512)]
        for service in services:
            assert len(service.apply()) == 256
        assert Caller("run/services.sock").lines.readline() == b""

        assert ask(type="cancel", id=1) == {"type": "canceled"}
        for service in services:
            assert len(service.apply()) == 255
        assert len(ask(type="list")["orders"][0]["listening"]) == 512


def the_most_private_names():
    def seconds_of_work(count):
        """Returns the daemon's processor time for a cancel and for a burst of records."""
        names = lambda owner: [f"{owner}_field_{number}" for number in range(count)]
        with daemon(*[word for name in names("operator") for word in ("--private", name)]) as process:
            ticks = lambda: sum(map(int, open(f"/proc/{process.pid}/stat").read().split()[13:15]))
            for number in range(256):
                order = place(f"customer-{number}", max_bytes=1 << 30, private=names("order"))
            services = [Service(f"service-{number}", names("service")) for number in range(128)]
            for service in services:
                service.apply()
            ask(type="list")

            start = ticks()
            ask(type="cancel", id=1)
            for service in services:
                assert len(service.apply()) == 255
            record = {"customer": "customer-255", "level": "debug"}
            services[0].socket.sendall((json.dumps({"type": "record", "record": record}) + "\n").encode() * 50_000)
            services[0].finish()
            assert len(entries(order, "record")) == 50_000
            seconds = (ticks() - start) / os.sysconf("SC_CLK_TCK")
        shutil.rmtree("run")
        return seconds

    without, with_all = seconds_of_work(0), seconds_of_work(256)
    assert with_all < 3 * without + 0.5, f"{with_all} s with the names, and {without} s without"


def the_longest_record():
    def line(size):
        start = '{"type":"record","record":{"customer":"acme","level":"info","to":['
        return (start + '{"phone":1},' * 87_000 + "0]}}").ljust(size - 1).encode() + b"\n"

    with daemon("--private", "phone"):
        order = place("acme", max_bytes=8 << 20)
        service = Service("labels")
        service.apply()
        service.socket.sendall(line(1 << 20) + line((1 << 20) + 1))
        eventually(lambda: entries(order, "not_listening"))
    [kept] = entries(order, "record")
    assert kept["record"]["to"] == [{"phone": "[masked]"}] * 87_000 + [0]
    assert entries(order, "not_listening")[0]["why"] == "bad_message"


def the_most_secrets():
    different = [hashlib.sha256(b"%d" % number).hexdigest()[:23] for number in range(20_000)]
    nested = ["a" * size for size in range(5, 1000)]
    with daemon("--private", "to"):
        for secrets, message, expected in [
            (different, " ".join(different), " ".join(["[masked]"] * 20_000)),
            (nested, "a" * 500_000, "[masked]"),
            (["a" * 300_000 + "b"], "a" * 700_000, "a" * 700_000),
        ]:
            order = place("acme", max_bytes=8 << 20)
            service = Service("labels")
            service.apply()
            service.say(type="record", record={"customer": "acme", "level": "info", "to": secrets, "message": message})
            start = time.monotonic()
            eventually(lambda: ask(type="list")["orders"] and entries(order, "record"))
            assert time.monotonic() - start < 1
            [kept] = entries(order, "record")
            assert kept["record"] == {"customer": "acme", "level": "info", "to": "[masked]", "message": expected}
            ask(type="cancel", id=order)


def the_longest_bodies():
    with daemon("--private", "a"):
        for body, expected in [
            ('"a":1' * 149_000, '"a":"[masked]"' * 149_000),
            ('"b":' * 174_000, None),
            ('"' + "b" * 500_000 + '"' + " :" * 250_000, None),
            ('{"a":' * 149_000, '{"a":"[masked]"'),
            ('"a":' + "[" * 500_000 + "]" * 500_000 + "!", '"a":"[masked]"!'),
        ]:
            order = place("acme", max_bytes=8 << 20, failed_requests="request")
            service = Service("labels")
            service.apply()
            service.socket.sendall(request_line(7, body=body) + request_line(7, "error"))
            start = time.monotonic()
            eventually(lambda: ask(type="list")["orders"] and entries(order, "record"))
            assert time.monotonic() - start < 1
            assert entries(order, "record")[0]["record"]["body"] == (expected or body)
            ask(type="cancel", id=order)


def a_flood_that_fills_a_case():
    record = json.dumps({"customer": "acme", "level": "debug", "message": "x" * 100, "to": {"phone": 1}})
    with daemon(), running("attach", "labels", "--private", "phone", stdin=subprocess.PIPE) as service:
        order = place("acme", max_bytes=CASE_BYTES)
        while ask(type="list")["orders"]:
            service.stdin.write((record + "\n").encode() * 10_000)
            service.stdin.flush()
    assert CASE_BYTES - 1024 < os.path.getsize(case_path(order)) <= CASE_BYTES
    shown = show(order)
    assert "size_limit" in shown, shown


def the_most_damage():
    with daemon():
        order = place("acme", max_bytes=CASE_BYTES)
    damaged = b"x" * 1023 + b"\n"
    lines = (CASE_BYTES >> 10) - 1
    with open(case_path(order), "ab") as file:
        file.writelines(damaged for _ in range(lines))
    with daemon():
        assert len(ask(type="list")["orders"]) == 1
    assert sum(line == damaged for line in open(f"{case_path(order)}.cut-1", "rb")) == lines
    assert os.path.getsize(f"{case_path(order)}.cut-1") == lines << 10


def a_failure_after_a_flood_of_good_requests():
    good = b"".join(request_line(number) * 10 for number in range(20_000))
    bad, error = request_line("bad"), request_line("bad", "error")
    with daemon():
        order = place("acme", 10 << 20, failed_requests="request", window_seconds=2, stop_after_error=True)
        labels, gateway = Service("labels"), Service("gateway")
        assert labels.apply() and gateway.apply()
        labels.socket.sendall(good + bad * 10 + error + bad * 3 + request_line(19_999, "error"))
        time.sleep(1)
        gateway.socket.sendall(bad + error)
        assert labels.apply() == []
    kept, [closed] = entries(order, "record"), entries(order, "closed")
    assert [entry["record"]["request"] for entry in kept] == ["bad"] * 16
    waited = datetime.fromisoformat(closed["at"]) - datetime.fromisoformat(kept[10]["at"])
    assert closed["why"] == "error_seen" and 2 <= waited.total_seconds() < 3.5, (closed, waited)


def the_most_held_records_and_errors():
    numbers = range(100_000, 300_000)
    fit = (4 << 20) // len('{"customer":"acme","level":"debug","request":100000}')
    with daemon():
        order = place("acme", 1 << 30, failed_requests="request", window_seconds=600)
        service = Service("labels")
        service.apply()
        service.socket.sendall(b"".join(request_line(number) for number in numbers))
        assert ask(type="list")["orders"][0]["held"] == fit
        service.socket.sendall(b"".join(request_line(number, "error") for number in numbers))
        service.finish()
    held = [entry["record"]["request"] for entry in entries(order, "record") if entry["level"] == "debug"]
    assert held == list(numbers[-fit:])
    shown = show(order)
    assert f"errors cut short  {len(numbers)}\n" in shown, shown


def the_longest_request():
    # Masking makes this name half as long again, and its record is nested as deeply as one may be.
    nested = json.loads("[" * 99 + "]" * 99)
    error = request_line("12345 " * 174_000, "error", phone="12345", nested=nested)
    named = "[masked] " * 174_000
    with daemon("--private", "phone"):
        full, resumed = [place("acme", size, failed_requests="request") for size in (4 << 20, 1 << 30)]
        service = Service("labels")
        service.apply()
        service.socket.sendall(error * 2)
        service.finish()
    with daemon():
        assert ask(type="cancel", id=resumed) == {"type": "canceled"}
    with daemon():
        assert ask(type="list")["orders"] == []
    assert len(entries(full, "record")) == 1 and os.path.getsize(case_path(full)) <= 4 << 20
    for order, why in [(full, "size_limit"), (resumed, "canceled")]:
        [closed] = entries(order, "closed")
        assert (closed["why"], closed["request"]) == (why, named)
        shown = show(order)
        assert f", {why}, request {named.rstrip()}" in shown


def the_most_skipped_lines():
    with daemon():
        order = place("acme", max_bytes=4096)
        with running("attach", "labels", stdin=subprocess.PIPE, stderr=subprocess.DEVNULL) as attached:
            attached.communicate(b"x\n" * 2_000_001)
        eventually(lambda: entries(order, "not_listening"))
        service = Service("a" * 64)
        service.apply()
        service.socket.sendall(b'{"type":"skipped","lines":1000000}\n' * 1_000_000)
        service.finish()
        assert ask(type="cancel", id=order) == {"type": "canceled"}
    assert [entry["skipped"] for entry in entries(order, "not_listening")] == [2_000_001, 10**12]


def the_most_input_before_a_pong():
    # This file is a flood that never lets up. A stand-in for the daemon pings before it's read.
    record = json.dumps({"customer": "acme", "level": "debug"}).ljust(1023) + "\n"
    with open("flood", "w") as flood:
        flood.write(record * (20 << 10))
    with stand_in_daemon(open("flood"), pings_first=True) as (_, _, said):
        assert list(said) == ["record"] * (16 << 10) + ["pong"] + ["record"] * (4 << 10)


_, most_files = resource.getrlimit(resource.RLIMIT_NOFILE)
resource.setrlimit(resource.RLIMIT_NOFILE, (1024, most_files))  # The usual default has to be enough.
for test in [
    the_most_orders_and_services,
    the_most_private_names,
    the_longest_record,
    the_most_secrets,
    the_longest_bodies,
    a_flood_that_fills_a_case,
    the_most_damage,
    a_failure_after_a_flood_of_good_requests,
    the_most_held_records_and_errors,
    the_longest_request,
    the_most_skipped_lines,
    the_most_input_before_a_pong,
]:
    start = time.monotonic()
    with in_new_folder(test.__name__):
        test()
    peak = resource.getrusage(resource.RUSAGE_CHILDREN).ru_maxrss >> 10
    print(f"{test.__name__}: {time.monotonic() - start:.1f} s, and at most {peak} MiB so far")
