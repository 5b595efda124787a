#!/usr/bin/env python3
"""Runs the built server with the demo's phone: real sockets, a kill, and the largest requests.

The test runner sets PROGRAM and PORT, and starts this in an empty folder.
"""
import concurrent.futures
import contextlib
import datetime
import os
import pathlib
import subprocess
import sys

DEMO = pathlib.Path(__file__).resolve().parent.parent / "demo"
sys.dont_write_bytecode = True
sys.path.insert(0, str(DEMO))
import phone as demo

KEY = "a key that's only for this test"
PORT = int(os.environ["PORT"])
MARCH, JULY = datetime.date(2026, 3, 15), datetime.date(2026, 7, 15)
MACAW, WARBLER, QUETZAL, JUNCO = 5, 15, 16, 20


@contextlib.contextmanager
def running_server(species, data):
    command = [os.environ["PROGRAM"], "--listen", f"127.0.0.1:{PORT}", "--species", species, "--data", data]
    with subprocess.Popen(command, env={**os.environ, "BIRDS_KEY": KEY}, stdout=subprocess.PIPE) as server:
        try:
            assert server.stdout.readline().startswith(b"listening on")
            yield server
        finally:
            server.kill()


def new_phone():
    return demo.Phone("127.0.0.1", PORT, KEY)


def on_slope(elevation, date=MARCH):
    return demo.visit(9.4 + 0.2 * elevation / 3400, -83.7, elevation, date)


def check_mountain():
    phone = new_phone()

    def suggested(here, seen=()):
        return [species for species, _ in phone.suggest(here, 30, seen)[1]]

    def is_flagged(here, species):
        return phone.judge(here, species)[1][0]

    with running_server(DEMO / "species.csv", "mountain"):
        demo.fill(phone, demo.read_birds())
        before_kill = phone.suggest(on_slope(2200), 30, [])

    with running_server(DEMO / "species.csv", "mountain") as server:
        assert phone.suggest(on_slope(2200), 30, []) == before_kill
        assert QUETZAL in suggested(on_slope(2200))
        assert QUETZAL not in suggested(on_slope(2200), seen=[QUETZAL])
        assert not set(suggested(on_slope(300))) & set(suggested(on_slope(3000)))
        assert MACAW not in suggested(on_slope(300)) and phone.judge(on_slope(300), MACAW) is None
        assert is_flagged(on_slope(300), JUNCO) and not is_flagged(on_slope(3200), JUNCO)
        assert is_flagged(on_slope(2200, JULY), WARBLER) and not is_flagged(on_slope(2200), WARBLER)
        server.terminate()
        assert server.wait(10) == 0


def check_largest_requests():
    """Many phones at once send datagrams of 8,192 bytes, to a server that knows every species."""
    rows = "".join(f"{species},ordinary\n" for species in range(1, 65536))
    pathlib.Path("all.csv").write_text("id,status\n" + rows)
    here = on_slope(1500)

    def submit_and_ask(outing):
        phone = new_phone()
        phone.submit(here, outing, 1440, range(8, 8 * 8117, 8))
        return phone.suggest(here, 30, range(1, 8133))[1]

    with running_server("all.csv", "largest"):
        with concurrent.futures.ThreadPoolExecutor(8) as pool:
            for birds in pool.map(submit_and_ask, range(32)):
                assert [species for species, _ in birds] == list(range(8136, 8136 + 8 * 30, 8))
        assert new_phone().suggest(here, 1, [])[0] == (0, True, 32)


check_mountain()
check_largest_requests()
