#!/usr/bin/env python3
"""Replaces instep's state during a step, as for a fresh database."""
import itertools
import os

from harness import QUICK_SYNC, Project

SYNC = ["--scripts", "slow", *QUICK_SYNC, "--rolled-back", "1", "sh", "-e"]

# However the step ends, it stays out of the new ledger.
for is_undo, removal, code in itertools.product(
    [False, True], ["rm -r .instep", "rm -r .instep/records", "mv .instep previous"], [0, 1, 2]
):
    project = Project()
    project.write_script("fresh", "true")
    reset = f'{removal}; "$PROGRAM" sync --settle 0s sh; exit {code}'
    up, down = ("true", reset) if is_undo else (reset, "true")
    project.write_script("slow", up, down, folder="slow")
    if is_undo:
        project.run(*SYNC)
        os.remove(project / "slow/slow.sql")

    assert "the state folder was removed" in project.run(*SYNC, code=1).stderr
    assert project.run("status").stdout == "applied: fresh.sql\n", (is_undo, removal, code)
