"""What the scripts here share: starting the built server, and running the demo's phone.

The test runner sets PROGRAM and PORT, and starts each script in an empty folder.
"""
import contextlib
import os
import pathlib
import subprocess
import sys

PROJECT = pathlib.Path(__file__).resolve().parent.parent
DEMO = PROJECT / "demo"
sys.path.insert(0, str(DEMO))
import phone as demo

KEY = "a key that's only for this test"
REVIEW_KEY = "sixteen bytes, 1"
PORT = int(os.environ["PORT"])
DEMO_SPECIES = DEMO / "species.csv"


def write_species_file(name, sensitive=(), last=65535):
    """Lists every species up to `last`."""
    rows = (f"{n},{'sensitive' if n in sensitive else 'ordinary'}\n" for n in range(1, last + 1))
    pathlib.Path(name).write_text("id,status\n" + "".join(rows))


def server_command(species, data, port=PORT):
    return [os.environ["PROGRAM"], "--listen", f"127.0.0.1:{port}", "--species", species, "--data", data]


def phone_command(arguments, port=PORT):
    return [sys.executable, DEMO / "phone.py", "--port", str(port), *arguments]


def environment(settings):
    return {**os.environ, "BIRDS_KEY": KEY, "BIRDS_REVIEW_KEY": REVIEW_KEY, **settings}


def run(command, **settings):
    """Runs a command to its end, with both keys and these other variables."""
    return subprocess.run(command, env=environment(settings), capture_output=True, text=True, timeout=60)


@contextlib.contextmanager
def running(command, stderr=None, **settings):
    """Starts a command as `run` does, and kills it at the end of the block."""
    with subprocess.Popen(command, env=environment(settings), stdout=subprocess.PIPE, stderr=stderr, text=True) as process:
        try:
            yield process
        finally:
            process.kill()


@contextlib.contextmanager
def running_server(species, data, **settings):
    with running(server_command(species, data), **settings) as server:
        assert server.stdout.readline().startswith("listening on")
        yield server


def stop(server):
    server.terminate()
    assert server.wait(10) == 0


def run_phone(*arguments, **settings):
    return run(phone_command(arguments), **settings)


def new_phone(key=KEY):
    """Returns a phone to call from Python, where `run_phone` goes through its command line."""
    return demo.Phone("127.0.0.1", PORT, key)
