#!/usr/bin/env python3
"""Has steps of the built program, $PROGRAM, overflow inotify's queue by writing to other files."""
import os
import subprocess
import time
from pathlib import Path

PROGRAM = os.environ["PROGRAM"]

# Linux merges a run of equal events, so this takes turns between files, as SQLite does.
QUEUE_SIZE = int(Path("/proc/sys/fs/inotify/max_queued_events").read_text())
NOISE = f"""
exec 3>.instep/dev.db 4>.instep/dev.db-journal 5>migrations/dev.db 6>migrations/dev.db-journal
i=0
while [ $i -lt {min(QUEUE_SIZE + 4000, 200_000)} ]; do
  echo >&3; echo >&4; echo >&5; echo >&6; i=$((i + 1))
done
"""


def start_project(name, *ups):
    """Moves to a new project, with a script for each of these sections."""
    os.makedirs(top / name / "migrations")
    os.chdir(top / name)
    for number, up in enumerate(ups, 1):
        Path(f"migrations/{number}.sql").write_text(f"--! up{up}\n--! down\ntrue\n")


def sync(*options):
    command = [PROGRAM, "sync", "--settle", "0s", "--rolled-back", "1", *options, "sh"]
    return subprocess.run(command, capture_output=True, text=True, timeout=60).stdout


def watch_until(failure_count):
    """Returns what a watcher has printed, two seconds after that many steps have failed."""
    with open("log", "w") as log:
        command = [PROGRAM, "watch", "--settle", "0s", "--rolled-back", "1", "sh"]
        watching = subprocess.Popen(command, stdout=log, stderr=log)
    try:
        deadline = time.monotonic() + 30
        while Path("log").read_text().count("changed nothing") < failure_count:
            assert time.monotonic() < deadline, Path("log").read_text()
            time.sleep(0.1)
        time.sleep(2)
        return Path("log").read_text()
    finally:
        watching.kill()


top = Path.cwd()

start_project("failing", f"{NOISE}exit 1")
printed = watch_until(1)
assert printed.splitlines().count("apply 1.sql") == 1, printed

# A save whose events are lost among them earns one more try, even if it keeps the size and time.
for save in ["touch migrations/1.sql", "cp -p copy migrations/1.sql"]:
    once = f"[ -e copy ] || {{ cp -p migrations/1.sql copy; {save}; }}"
    start_project(save.split()[0], f"{NOISE}{once}; exit 1")
    printed = watch_until(2)
    assert printed.splitlines().count("apply 1.sql") == 2, printed

# A script's mode isn't a save, though a command may set it every time.
start_project("chmod", "\nchmod -R u+w .; exit 1")
printed = watch_until(1)
assert printed.splitlines().count("apply 1.sql") == 1, printed

start_project("retried", NOISE + "[ -e tried ] || { : > tried; exit 1; }")
assert sync("--retries", "1") == (
    "apply 1.sql\nretry 1 of 1: the command exited with 1\napply 1.sql\nin step: 1 script applied\n"
)

start_project("approved", NOISE, " loses data\ntrue")
subprocess.run([PROGRAM, "approve", sync("--ask-first").split()[-1]], check=True)
assert sync("--ask-first") == "apply 1.sql\napply 2.sql\nin step: 2 scripts applied\n"
