#!/usr/bin/env python3
"""Replaces the state of the built program, $PROGRAM, during a step, as for a fresh database."""
import itertools
import os
import shutil
import subprocess
from pathlib import Path


def instep(*arguments):
    return subprocess.run([os.environ["PROGRAM"], *arguments], capture_output=True, text=True)


def sync():
    return instep("--scripts", "slow", "sync", "--settle", "0s", "--rolled-back", "1", "sh", "-e")


os.mkdir("slow")
os.mkdir("migrations")
Path("migrations/fresh.sql").write_text("--! up\ntrue\n--! down\ntrue\n")

# However the step ends, it stays out of the new ledger.
for is_undo, removal, code in itertools.product(
    [False, True], ["rm -r .instep", "rm -r .instep/records", "mv .instep previous"], [0, 1, 2]
):
    for folder in [".instep", "previous"]:
        shutil.rmtree(folder, ignore_errors=True)

    reset = f'{removal}; "$PROGRAM" sync --settle 0s sh; exit {code}'
    up, down = ("true", reset) if is_undo else (reset, "true")
    Path("slow/slow.sql").write_text(f"--! up\n{up}\n--! down\n{down}\n")
    if is_undo:
        assert sync().returncode == 0
        os.remove("slow/slow.sql")

    ended = sync()
    status = instep("status").stdout
    assert status == "applied: fresh.sql\n", (is_undo, removal, code, status)
    assert ended.returncode == 1 and "the state folder was removed" in ended.stderr, ended
