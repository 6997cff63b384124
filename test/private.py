#!/usr/bin/env python3
"""Checks that instep lets nobody else read its copies of a script."""
import itertools

from harness import QUICK_SYNC, Project

SYNC = ["--state", "state", *QUICK_SYNC, "sh", "-e"]


def mode_of(path):
    return path.stat().st_mode & 0o777


def copies_in(state):
    return [path for path in state.rglob("*") if path.is_file() and "hunter2" in path.read_text()]


for umask, was_there in itertools.product([0o000, 0o022, 0o027], [False, True]):
    project = Project()
    for name, marks in [("1", []), ("2", ["up"])]:
        project.write_script(name, "umask # hunter2", marks=marks)
        (project / f"migrations/{name}.sql").chmod(0o600)

    state = project / "state"
    own_files = [state / "notes", state / "instructions.txt"] if was_there else []
    if was_there:
        state.mkdir()
        state.chmod(0o775)
    for path in own_files:
        path.touch()
        path.chmod(0o664)

    # The copies are the saved script, the pause and the command's input.
    synced = project.run(*SYNC, code=3, umask=umask)
    assert f"apply 1.sql\n{umask:04o}\n" in synced.stdout, synced
    assert [mode_of(path) for path in copies_in(state)] == [0o600] * 3, (umask, was_there)

    # An earlier instep left them readable.
    for path in copies_in(state):
        path.chmod(0o644)
    project.run(*SYNC, code=3, umask=umask)
    assert [mode_of(path) for path in copies_in(state)] == [0o600] * 3, (umask, was_there)

    assert not was_there or mode_of(state) == 0o775
    assert all(mode_of(path) == 0o664 for path in own_files)
