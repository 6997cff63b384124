#!/usr/bin/env python3
"""Has the built program, $PROGRAM, replace half of many scripts, and run a very long one."""
import os
import subprocess
from pathlib import Path

COUNT = int(os.environ.get("COUNT", 400))


def write_script(number, version):
    Path(f"migrations/{number}.sql").write_text(
        f"--! tables t{number % 50}\n--! up\nup {number} {version}\n--! down\ndown {number} {version}\n"
    )


def sync():
    """Returns the instructions that were run."""
    Path("ran").write_text("")
    command = [os.environ["PROGRAM"], "sync", "sh", "-c", "cat >> ran"]
    subprocess.run(command, check=True, stdout=subprocess.DEVNULL)
    return Path("ran").read_text().splitlines()


os.mkdir("migrations")
for number in range(COUNT):
    write_script(number, "old")
assert sync() == [f"up {number} old" for number in range(COUNT)]

edited = range(0, COUNT, 2)
for number in edited:
    write_script(number, "new")
assert sync() == [f"down {n} old" for n in reversed(edited)] + [f"up {n} new" for n in edited]

rows = [f"INSERT INTO seed VALUES ({number}, 'größe');" for number in range(500_000)]
Path("migrations/seed.sql").write_text("--! up\n" + "\n".join(rows) + "\n--! down\nunseed\n")
assert sync() == rows
os.remove("migrations/seed.sql")
assert sync() == ["unseed"]
