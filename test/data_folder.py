#!/usr/bin/env -S python3 -B
"""Tries what an operator does with the data folder, on the built server."""
import datetime
import shutil

from harness import PORT, REVIEW_KEY, demo, new_phone, run, running_server, server_command, stop, write_species_file

HERE = demo.visit(9.5, -83.7, 1500, datetime.date(2026, 3, 15))

# Species 16 is at 90.91%, on 1 complete outing, which is too few even for reach 4.
JUST_16 = (4, False, 1), [(16, 9091)]


def check_backup_and_restore():
    """A copy has the checklists and rulings from before it was taken, and no later ones."""
    with running_server("species.csv", "restored") as server:
        new_phone().submit(HERE, 1, 60, [14, 16])
        assert new_phone(REVIEW_KEY).rule(1, 14, "rejected")
        stop(server)

    shutil.copytree("restored", "backup")
    with running_server("species.csv", "restored") as server:
        new_phone().submit(HERE, 2, 60, [17])
        stop(server)

    shutil.move("restored", "replaced")
    shutil.copytree("backup", "restored")
    with running_server("species.csv", "restored", DATA_THERE="1", BACKUP_SENT="none"):
        assert new_phone().suggest(HERE, 30, []) == JUST_16


def check_second_server():
    """A second server doesn't start on a folder that's in use, and the first carries on."""
    with running_server("species.csv", "shared"):
        new_phone().submit(HERE, 1, 60, [16])
        second = run(server_command("species.csv", "shared", PORT + 1))
        assert second.returncode == 3, second
        assert new_phone().suggest(HERE, 30, []) == JUST_16


def check_missing_folder():
    ended = run(server_command("species.csv", "mistyped"), DATA_THERE="1")
    assert ended.returncode == 2 and "DATA_THERE" in ended.stderr, ended


write_species_file("species.csv", sensitive=[5], last=60)
check_backup_and_restore()
check_second_server()
check_missing_folder()
