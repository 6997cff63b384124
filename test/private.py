#!/usr/bin/env python3
"""Checks that the built program, $PROGRAM, lets nobody else read its copies of a script."""
import itertools
import os
import subprocess
from pathlib import Path


def sync(state, umask):
    command = [os.environ["PROGRAM"], "--state", state, "sync", "--settle", "0s", "sh", "-e"]
    return subprocess.run(command, umask=umask, capture_output=True, text=True)


def mode_of(path):
    return path.stat().st_mode & 0o777


def copies_in(state):
    return [path for path in state.rglob("*") if path.is_file() and "hunter2" in path.read_text()]


os.mkdir("migrations")
for name, mark in [("1.sql", ""), ("2.sql", " loses data")]:
    script = Path("migrations", name)
    script.write_text(f"--! up{mark}\numask # hunter2\n--! down\ntrue\n")
    script.chmod(0o600)

for umask, was_there in itertools.product([0o000, 0o022, 0o027], [False, True]):
    state = Path(f"state-{umask}-{was_there}")
    own_files = [state / "notes", state / "instructions.txt"] if was_there else []
    if was_there:
        state.mkdir()
        state.chmod(0o775)
    for path in own_files:
        path.touch()
        path.chmod(0o664)

    # The copies are the saved script, the pause and the command's input.
    synced = sync(state, umask)
    assert synced.returncode == 3 and f"apply 1.sql\n{umask:04o}\n" in synced.stdout, synced
    assert [mode_of(path) for path in copies_in(state)] == [0o600] * 3, (umask, was_there)

    # An earlier instep left them readable.
    for path in copies_in(state):
        path.chmod(0o644)
    assert sync(state, umask).returncode == 3
    assert [mode_of(path) for path in copies_in(state)] == [0o600] * 3, (umask, was_there)

    assert not was_there or mode_of(state) == 0o775
    assert all(mode_of(path) == 0o664 for path in own_files)
