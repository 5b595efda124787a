#!/usr/bin/env -S python3 -B
"""Each of the phone's commands in README.md prints what's shown there, when they're run in order."""
import re

from harness import DEMO_SPECIES, PROJECT, run_phone, running_server

readme = (PROJECT / "README.md").read_text()
examples = re.findall(r"^    \$ demo/phone.py (.*)\n((?:    [^$].*\n)+)", readme, re.M)
assert len(examples) == readme.count("$ demo/phone.py") > 0

with running_server(DEMO_SPECIES, "data"):
    for arguments, shown in examples:
        ended = run_phone(*arguments.split())
        assert ended.returncode == 0, ended
        assert ended.stdout.splitlines() == [line[4:] for line in shown.splitlines()], ended
