#!/usr/bin/env python3
"""Checks that a script isn't read while it's open for writing, however long its writer stalls."""
import os
import subprocess
from contextlib import suppress
from pathlib import Path

from harness import Project, check, script_text, wait_for


def watch_count(running):
    count = 0
    for descriptor in Path(f"/proc/{running.pid}/fdinfo").iterdir():
        with suppress(FileNotFoundError):
            count += descriptor.read_text().count("inotify wd")
    return count


def start_settling(project):
    """Returns a sync that's watching both the records and the scripts."""
    os.makedirs(project / "migrations", exist_ok=True)
    syncing = project.start("sync", "--settle", "2s", "sh", "-e")
    wait_for(lambda: watch_count(syncing) == 2)
    return syncing


def write_half(project, name):
    file = open(project / "migrations" / name, "w")
    print(script_text("touch applied"), end="", file=file, flush=True)
    return file


def expect_wait_for_the_rest(project, syncing, file):
    wait_for(syncing.output)
    assert syncing.output().startswith("waiting: still being written: 1.sql\n")
    assert not (project / "applied").exists()
    file.write("rm applied\n")
    file.close()
    assert syncing.wait(20) == 0
    assert "rm applied" in project.run("show", "1.sql").stdout


# It may have been begun under another name.
for first_name in ["1.sql", ".draft"]:
    project = Project()
    syncing = start_settling(project)
    file = write_half(project, first_name)
    if first_name != "1.sql":
        os.rename(file.name, project / "migrations/1.sql")
    expect_wait_for_the_rest(project, syncing, file)


@check
def a_script_that_was_opened_before_instep_started_is_waited_for(project):
    os.mkdir(project / "migrations")
    file = write_half(project, "1.sql")
    expect_wait_for_the_rest(project, project.start("sync", "sh", "-e"), file)


# inotify reports that as a write, though no closing will follow.
@check
def a_new_modification_time_holds_nothing_up(project):
    project.write_script("1", "true")
    project.run("sync", "sh", "-e")
    syncing = start_settling(project)
    subprocess.run(["touch", "-c", "-m", project / "migrations/1.sql"], check=True)
    assert syncing.wait(20) == 0 and syncing.output() == "in step: 1 script applied\n"
