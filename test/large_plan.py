#!/usr/bin/env python3
"""Has the built program, $PROGRAM, list a plan of 3,000 steps, pause before it and then run it."""
import os
import subprocess
import time
from pathlib import Path

COUNT = 1500
SYNC = ["sync", "--ask-first", "--settle", "0s", "sh", "-c", "cat >> ran"]


def write_script(number, version):
    Path(f"migrations/{number}.sql").write_text(
        f"--! tables t\n--! up\nup {number} {version}\n--! down loses data\ndown {number}\n"
    )


def instep(arguments, exit_code, seconds=None):
    began = time.monotonic()
    ended = subprocess.run([os.environ["PROGRAM"], *arguments], capture_output=True, text=True)
    assert ended.returncode == exit_code, (arguments, ended.returncode, ended.stderr)
    assert seconds is None or time.monotonic() - began < seconds, arguments
    return ended.stdout.splitlines()


os.mkdir("migrations")
for number in range(COUNT):
    write_script(number, "old")
instep(SYNC, 0)
os.remove("ran")

write_script(0, "new")
listed = []
for number in reversed(range(COUNT)):
    reason = "depends on 0.sql" if number else "edited"
    listed += [f"planned: undo {number}.sql ({reason}, loses data)", f"  | down {number}"]
listed += [f"planned: apply {n}.sql ({'again' if n else 'edited'})" for n in range(COUNT)]
assert instep(["plan"], 3, seconds=10) == listed

*paused, advice = instep(SYNC, 3, seconds=10)
assert paused == listed + ["paused: 3,000 steps, 1,500 losing data"]
assert instep(["approve", advice.split()[-1]], 0, seconds=10) == ["approved: 3,000 steps"]
assert not os.path.exists("ran")

instep(SYNC, 0)
undone = [f"down {number}" for number in reversed(range(COUNT))]
applied = [f"up {number} {'old' if number else 'new'}" for number in range(COUNT)]
assert Path("ran").read_text().splitlines() == undone + applied
