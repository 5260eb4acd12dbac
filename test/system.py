#!/usr/bin/env python3
"""Tests what a simulated machine can't show: credentials, modes, signals and resource limits."""
import os
import resource
import signal
import subprocess

from harness import PROGRAM, Service, ask, case_path, daemon, entries, eventually, in_new_folder, place, running

RECORD = {"customer": "acme", "level": "debug", "phone": "555-0100"}
PATHS = ["run/orders.sock", "run/services.sock", "run/cases", case_path(1)]


def modes():
    return [os.stat(path).st_mode & 0o777 for path in PATHS]


def everything_is_private_whatever_the_umask():
    with daemon(umask=0):
        place("acme")
        assert modes() == [0o600, 0o600, 0o700, 0o600], modes()


def each_group_gets_only_its_own_access():
    group = str(os.getgid())
    with daemon("--support-group", group, umask=0o077):
        place("acme")
        assert modes() == [0o660, 0o600, 0o750, 0o640], modes()
        assert os.stat("run").st_mode & 0o777 == 0o755
    with daemon("--service-group", group):
        assert modes()[:3] == [0o600, 0o660, 0o700], modes()


def a_folder_that_others_can_write_is_refused():
    os.mkdir("run")
    os.chmod("run", 0o777)
    with running("serve", stderr=subprocess.PIPE) as process:
        assert process.wait(30) == 1 and b"nobody else may write" in process.stderr.read()


def a_service_is_followed_through_a_kill_of_either_side():
    with daemon() as first, running("attach", "labels", stdin=subprocess.PIPE) as service:
        order = place("acme")
        eventually(lambda: entries(order, "listening"))
        first.kill()
        first.wait()
        with daemon("--private", "phone") as second:
            eventually(lambda: len(entries(order, "listening")) == 2)
            service.stdin.write(b'{"customer":"acme","level":"debug","phone":"555-0100"}\n')
            service.stdin.flush()
            eventually(lambda: entries(order, "record"))
            service.kill()
            eventually(lambda: len(entries(order, "not_listening")) == 2)
            second.send_signal(signal.SIGTERM)
            assert second.wait(30) == 0
    assert {(e["process"], e["user"]) for e in entries(order, "listening")} == {(service.pid, os.getuid())}
    assert [e["why"] for e in entries(order, "not_listening")] == ["not_recorded", "disconnected"]
    assert entries(order, "record")[0]["record"]["phone"] == "[masked]"


def an_order_expires_on_the_real_clock():
    with daemon():
        order = place("acme", seconds=1)
        eventually(lambda: entries(order, "closed"))
        assert entries(order, "closed")[0]["at"] >= entries(order, "order")[0]["expires"]
        assert Service("labels").apply() == []


def removing_a_file_ends_only_its_order():
    with daemon():
        removed, kept = place("acme"), place("acme")
        service = Service("labels")
        service.apply()
        eventually(lambda: entries(removed, "listening"))
        os.remove(case_path(removed))
        service.say(type="record", record=RECORD)
        assert len(service.apply()) == 1
        assert [status["order"]["id"] for status in ask(type="list")["orders"]] == [kept]
        eventually(lambda: len(entries(kept, "record")) == 1)


def a_write_that_the_kernel_refuses_ends_the_order():
    limit = lambda: resource.setrlimit(resource.RLIMIT_FSIZE, (8192, 8192))
    with daemon(preexec_fn=limit) as process:
        order = place("acme")
        service = Service("labels")
        service.apply()
        service.say(type="record", record={**RECORD, "body": "x" * 10_000})
        assert service.apply() == []
        process.terminate()
        assert process.wait(30) == 0
    assert [e["why"] for e in entries(order, "closed")] == ["write_failed"]


def damage(order):
    """Changes the first byte of the second line, and returns the file from there on."""
    with open(case_path(order), "r+b") as file:
        file.readline()
        rest = b"x" + file.read()[1:]
        file.seek(-len(rest), os.SEEK_END)
        file.write(rest)
    return rest


def damaged_lines_are_cut_only_once_they_are_kept_with_the_same_access():
    with daemon():
        order = place("acme")
        service = Service("labels")
        service.apply()
        service.say(type="record", record={**RECORD, "body": "x" * 10_000})
        eventually(lambda: entries(order, "record"))
    offcut = damage(order)
    group = 1 if os.getuid() == 0 else max(os.getgroups(), default=os.getgid())
    os.chown(case_path(order), -1, group)
    os.chmod(case_path(order), 0o640)

    with daemon(preexec_fn=lambda: resource.setrlimit(resource.RLIMIT_FSIZE, (8192, 8192))):
        assert ask(type="list")["orders"] == []
    assert open(case_path(order), "rb").read().endswith(offcut)

    with daemon(umask=0o077):
        assert len(ask(type="list")["orders"]) == 1
    assert sorted(os.listdir("run/cases")) == [".last-order", "1.jsonl", "1.jsonl.cut-1"]
    kept = os.stat("run/cases/1.jsonl.cut-1")
    assert (kept.st_mode & 0o777, kept.st_gid) == (0o640, group)
    assert open("run/cases/1.jsonl.cut-1", "rb").read() == offcut
    for folder, path in [("run/cases", "1.jsonl"), ("/", os.path.abspath(case_path(order)))]:
        assert b"kept in 1.jsonl.cut-1\n" in subprocess.check_output([PROGRAM, "show", path], cwd=folder)


for test in [
    everything_is_private_whatever_the_umask,
    each_group_gets_only_its_own_access,
    a_folder_that_others_can_write_is_refused,
    a_service_is_followed_through_a_kill_of_either_side,
    an_order_expires_on_the_real_clock,
    removing_a_file_ends_only_its_order,
    a_write_that_the_kernel_refuses_ends_the_order,
    damaged_lines_are_cut_only_once_they_are_kept_with_the_same_access,
]:
    with in_new_folder(test.__name__):
        test()
