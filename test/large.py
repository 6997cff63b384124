#!/usr/bin/env python3
"""Replaces half of many scripts, and runs a very long one."""
import os

from harness import Project

COUNT = int(os.environ.get("COUNT", 400))
project = Project()


def write_versions(numbers, version):
    for n in numbers:
        project.write_script(n, f"up {n} {version}", f"down {n} {version}", tables=f"t{n % 50}")


def instructions_synced():
    project.write("ran", "")
    project.run("sync", "sh", "-c", "cat >> ran")
    return (project / "ran").read_text().splitlines()


write_versions(range(COUNT), "old")
assert instructions_synced() == [f"up {number} old" for number in range(COUNT)]

edited = range(0, COUNT, 2)
write_versions(edited, "new")
undone = [f"down {number} old" for number in reversed(edited)]
assert instructions_synced() == undone + [f"up {number} new" for number in edited]

rows = [f"INSERT INTO seed VALUES ({number}, 'größe');" for number in range(500_000)]
project.write_script("seed", "\n".join(rows), "unseed")
assert instructions_synced() == rows
os.remove(project / "migrations/seed.sql")
assert instructions_synced() == ["unseed"]
