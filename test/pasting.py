#!/usr/bin/env python3
"""Pastes a command that instep suggests, whatever the script and the state folder are called."""
import os

from harness import Project


def fail_and_paste(name, state):
    """Has a script fail, resolves it as instep says to, and returns the answer."""
    project = Project()
    project.write_script(os.fsdecode(name), "false")
    advice = project.run("--state", state, "sync", "sh", "-e", code=4).stdout
    answer = project.shell(advice.split("none of them, run: ")[1])
    assert answer.endswith(".sql is undone\n"), answer
    return answer


assert fail_and_paste(b"-it's $HOME", b"my state") == "resolved: -it's $HOME.sql is undone\n"

# A right-to-left mark and a Latin-1 letter aren't printed as they are.
fail_and_paste("1_\u05e9\u200f".encode(), b"caf\xe9")

# Between them, these names have every byte that a name can.
for values in [range(1, 128), range(128, 256)]:
    name = b"-" + bytes(values).replace(b"/", b"")
    fail_and_paste(name, b"./" + name)
