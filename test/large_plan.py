#!/usr/bin/env python3
"""Lists a plan of 3,000 steps, pauses before it and then runs it."""
import os

from harness import QUICK_SYNC, Project, code_in

COUNT = 1500
SYNC = [*QUICK_SYNC, "--ask-first", "sh", "-c", "cat >> ran"]
project = Project()


def write_versions(numbers, version):
    for n in numbers:
        project.write_script(n, f"up {n} {version}", f"down {n}", tables="t", marks=["down"])


write_versions(range(COUNT), "old")
project.run(*SYNC)
os.remove(project / "ran")

write_versions([0], "new")
listed = []
for number in reversed(range(COUNT)):
    reason = "depends on 0.sql" if number else "edited"
    listed += [f"planned: undo {number}.sql ({reason}, loses data)", f"  | down {number}"]
listed += [f"planned: apply {n}.sql ({'again' if n else 'edited'})" for n in range(COUNT)]
assert project.run("plan", code=3, timeout=10).stdout.splitlines() == listed

paused = project.run(*SYNC, code=3, timeout=10).stdout
assert paused.splitlines()[:-1] == listed + ["paused: 3,000 steps, 1,500 losing data"]
assert project.run("approve", code_in(paused), timeout=10).stdout == "approved: 3,000 steps\n"
assert not (project / "ran").exists()

project.run(*SYNC)
undone = [f"down {number}" for number in reversed(range(COUNT))]
applied = [f"up {number} {'old' if number else 'new'}" for number in range(COUNT)]
assert (project / "ran").read_text().splitlines() == undone + applied
