#!/usr/bin/env python3
"""Retries steps with real locks, signals and processes."""
import os
import shutil
import signal
import sqlite3

from harness import QUICK_SYNC, SQLITE, Project, check, wait_for

SYNC = [*QUICK_SYNC, "--retries", "100"]
SHELL = ["--rolled-back", "1", "sh"]


def start_waiting(project, step, command=SHELL, code=1):
    """Starts a sync, and returns it once the step has failed and is waiting for its retry."""
    syncing = project.start(*SYNC, *command)
    waiting = f"{step}\nretry 1 of 100: the command exited with {code}\n"
    wait_for(lambda: syncing.output().startswith(waiting))
    return syncing


# A command that's killed, or leaves a process running, may have done part of its work.
for up in ["kill -KILL $$", "sleep 60 & exit 1"]:
    project = Project()
    project.write_script("1", up)
    assert "retry" not in project.run(*SYNC, *SHELL, code=4, timeout=30).stdout


@check
def a_signal_ends_the_retries(project):
    project.write_script("1", "exit 1")
    syncing = start_waiting(project, "apply 1.sql")
    syncing.terminate()
    assert syncing.wait(20) == -signal.SIGTERM
    assert syncing.complaints() == "instep: apply 1.sql changed nothing: the command exited with 1\n"
    assert project.run("status").stdout == "planned: apply 1.sql\n"


@check
def a_retry_stays_out_of_a_ledger_that_replaced_its_own_during_the_wait(project):
    project.write_script("1", "exit 1")
    syncing = start_waiting(project, "apply 1.sql")
    os.rename(project / ".instep", project / "previous")
    os.makedirs(project / ".instep/records")
    assert syncing.wait(20) == 1 and "the state folder was removed" in syncing.complaints()
    assert os.listdir(project / ".instep/records") == []


@check
def an_apply_and_an_undo_each_get_through_once_the_app_lets_go_of_the_database(project):
    if not shutil.which("sqlite3"):
        return

    app = sqlite3.connect(project / "dev.db", isolation_level=None)
    project.write_script("1", "CREATE TABLE users (id);", "DROP TABLE users;")
    for step, tables in [("apply 1.sql", [("users",)]), ("undo 1.sql", [])]:
        app.execute("BEGIN IMMEDIATE")
        syncing = start_waiting(project, step, SQLITE, code=5)
        app.execute("COMMIT")
        assert syncing.wait(20) == 0 and "database is locked" in syncing.complaints()
        assert app.execute("SELECT name FROM sqlite_master").fetchall() == tables
        (project / "migrations/1.sql").unlink(missing_ok=True)
