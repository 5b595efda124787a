#!/usr/bin/env -S python3 -B
"""What the demo phone prints when there's no ordinary answer. readme.py has the ordinary ones."""
from harness import run_phone, running_server, write_species_file

HERE = "9.5 -83.7 1500 2026-03-15"


def expect_output(command, *lines):
    ended = run_phone(*command.split())
    assert (ended.returncode, ended.stdout.splitlines(), ended.stderr) == (0, list(lines), ""), ended


def expect_error(command, message, **settings):
    ended = run_phone(*command.split(), **settings)
    assert (ended.returncode, ended.stdout, ended.stderr) == (1, "", message + "\n"), ended


write_species_file("species.csv", sensitive=[5], last=60)
with running_server("species.csv", "data"):
    expect_output(
        f"judge {HERE} 14",
        "too few checklists to tell: 0.0%, reported on 0 outings",
        "from 0 complete outings within 100 km (too few)",
    )
    expect_output("rule 1 5 rejected", "not saved: that species is sensitive")

    # This checklist surely wasn't saved, so there's no advice to send it again.
    expect_error(f"submit {HERE} 61 --minutes 60", "phone: the server doesn't know that species")
    expect_error(f"next {HERE}", "phone: BIRDS_REVIEW_KEY isn't set", BIRDS_REVIEW_KEY="")
