#!/usr/bin/env python3
"""Has steps fill or overflow inotify's queue by writing to other files."""
import os
import time
from pathlib import Path

from harness import QUICK_SYNC, Project, check, code_in, script_text, wait_for

SYNC = [*QUICK_SYNC, "--rolled-back", "1"]

# Linux merges a run of equal events, so this takes turns between files, as SQLite does.
QUEUE_SIZE = int(Path("/proc/sys/fs/inotify/max_queued_events").read_text())
NOISE = f"""
exec 3>.instep/dev.db 4>.instep/dev.db-journal 5>migrations/dev.db 6>migrations/dev.db-journal
i=0
while [ $i -lt {min(QUEUE_SIZE + 4000, 200_000)} ]; do
  echo >&3; echo >&4; echo >&5; echo >&6; i=$((i + 1))
done
"""


def long_events(count):
    """Returns instructions that queue events with long names, which take several reads."""
    return f"for i in $(seq {count}); do echo >> migrations/.{'x' * 100}$((i % 2)); done\n"


def expect_tries(count, up):
    """Checks that a watcher tries a failing step that often, and not again for two seconds."""
    project = Project()
    project.write_script("1", f"{up}\nexit 1")
    watching = project.start("watch", "--settle", "0s", "--rolled-back", "1", "sh")
    wait_for(lambda: watching.complaints().count("changed nothing") >= count, seconds=30)
    time.sleep(2)
    watching.kill()
    assert watching.output().splitlines().count("apply 1.sql") == count, up


expect_tries(1, NOISE)

# A save whose events are lost among them earns one more try, even if it keeps the size and time.
for save in ["touch migrations/1.sql", "cp -p copy migrations/1.sql"]:
    expect_tries(2, f"{NOISE}[ -e copy ] || {{ cp -p migrations/1.sql copy; {save}; }}")

# A script's mode isn't a save, though a command may set it every time.
expect_tries(1, "chmod -R u+w .")


@check
def a_noisy_step_is_retried(project):
    project.write_script("1", NOISE + "[ -e tried ] || { : > tried; exit 1; }")
    assert project.run(*SYNC, "--retries", "1", "sh", timeout=60).stdout == (
        "apply 1.sql\nretry 1 of 1: the command exited with 1\n"
        "apply 1.sql\nin step: 1 script applied\n"
    )


@check
def a_noisy_step_does_not_cut_an_approved_plan_short(project):
    project.write_script("1", NOISE)
    project.write_script("2", "true", marks=["up"])
    project.run("approve", code_in(project.run(*SYNC, "--ask-first", "sh", code=3).stdout))
    synced = project.run(*SYNC, "--ask-first", "sh", timeout=60)
    assert synced.stdout == "apply 1.sql\napply 2.sql\nin step: 2 scripts applied\n"


# A change isn't missed behind other events, whether or not they overflow the queue.
for count in [1000, 10_000]:
    project = Project()
    project.write_script("1", long_events(count) + "rm migrations/2.sql")
    project.write_script("2", "touch removed")
    assert "in step: 1 script applied" in project.run("sync", "sh", "-e").stdout
    assert not (project / "removed").exists()


@check
def an_edit_that_keeps_the_size_and_time_is_not_missed_behind_other_events(project):
    project.write_script("1", long_events(1000) + "cp -p edited migrations/2.sql; sleep 1")
    project.write_script("2", "touch old")
    project.write("edited", script_text("touch new"))
    times = (project / "migrations/2.sql").stat()
    os.utime(project / "edited", ns=(times.st_atime_ns, times.st_mtime_ns))
    project.run("sync", "sh", "-e")
    assert (project / "new").exists() and not (project / "old").exists()
