#!/usr/bin/env python3
"""Runs the demo phone's submit against the built server, when it can't tell what was saved.

The test runner sets PROGRAM and PORT, and starts this in an empty folder.
"""
import contextlib
import os
import pathlib
import re
import signal
import subprocess
import sys

DEMO = pathlib.Path(__file__).resolve().parent.parent / "demo"
PORT = int(os.environ["PORT"])
ENVIRONMENT = {**os.environ, "BIRDS_KEY": "a key that's only for this test"}
HERE = ["9.5", "-83.7", "1500", "2026-03-15"]
WALK = ["submit", *HERE, "14", "16", "--minutes", "60"]


@contextlib.contextmanager
def running(command):
    with subprocess.Popen(command, env=ENVIRONMENT, stdout=subprocess.PIPE, stderr=subprocess.PIPE, text=True) as process:
        try:
            yield process
        finally:
            process.kill()


@contextlib.contextmanager
def running_server(data):
    options = ["--listen", f"127.0.0.1:{PORT}", "--species", DEMO / "species.csv", "--data", data]
    with running([os.environ["PROGRAM"], *options]) as server:
        assert server.stdout.readline().startswith("listening on")
        yield server


def phone_command(arguments, port=PORT):
    return [sys.executable, DEMO / "phone.py", "--port", str(port), *arguments]


def run_phone(*arguments):
    return subprocess.run(phone_command(arguments), env=ENVIRONMENT, capture_output=True, text=True, timeout=60)


def advised_outing(code, errors):
    advice = re.search(r"again with --outing (\d+)$", errors)
    assert code == 1 and advice, (code, errors)
    return advice[1]


def judgment():
    return run_phone("judge", *HERE, "14").stdout.splitlines()[0]


def check_paused_server():
    with running_server("paused") as server:
        server.send_signal(signal.SIGSTOP)
        ended = run_phone(*WALK)
        outing = advised_outing(ended.returncode, ended.stderr)
        server.send_signal(signal.SIGCONT)
        assert run_phone(*WALK, "--outing", outing).stdout == f"saved as outing {outing}\n"
        assert judgment().endswith("90.9%, reported on 1 outings")

        assert run_phone(*WALK, "--revision", "1").returncode != 0
        assert judgment().endswith("90.9%, reported on 1 outings")


check_paused_server()
