#!/usr/bin/env python3
"""Has the built program, $PROGRAM, retry steps with real locks, signals and processes."""
import os
import shutil
import signal
import sqlite3
import subprocess
from pathlib import Path

PROGRAM = os.environ["PROGRAM"]
SYNC = [PROGRAM, "sync", "--settle", "0s", "--rolled-back", "1", "--retries", "100"]
RETRY = "retry 1 of 100: the command exited with 1\n"


def start_over(up, down="true"):
    shutil.rmtree(".instep", ignore_errors=True)
    Path("migrations/1.sql").write_text(f"--! up\n{up}\n--! down\n{down}\n")


def start_waiting(step, *command):
    """Starts a sync, and returns it once the step has failed and is waiting for its retry."""
    syncing = subprocess.Popen(
        [*SYNC, *command], stdout=subprocess.PIPE, stderr=subprocess.PIPE, text=True
    )
    started.append(syncing)
    assert [syncing.stdout.readline() for _ in range(2)] == [f"{step}\n", RETRY]
    return syncing


def status():
    return subprocess.check_output([PROGRAM, "status"], text=True)


started = []
os.mkdir("migrations")
try:
    # A command that's killed, or leaves a process running, may have done part of its work.
    for up in ["kill -KILL $$", "sleep 60 & exit 1"]:
        start_over(up)
        ended = subprocess.run([*SYNC, "sh"], capture_output=True, text=True, timeout=30)
        assert ended.returncode == 4 and "retry" not in ended.stdout, ended

    # A signal ends the retries.
    start_over("exit 1")
    syncing = start_waiting("apply 1.sql", "sh")
    syncing.terminate()
    assert syncing.wait(20) == -signal.SIGTERM
    assert syncing.stderr.read() == "instep: apply 1.sql changed nothing: the command exited with 1\n"
    assert status() == "planned: apply 1.sql\n"

    # A retry stays out of a ledger that replaced its own during the wait.
    start_over("exit 1")
    syncing = start_waiting("apply 1.sql", "sh")
    os.rename(".instep", "previous")
    os.makedirs(".instep/records")
    assert syncing.wait(20) == 1 and "the state folder was removed" in syncing.stderr.read()
    assert os.listdir(".instep/records") == []

    # An apply and an undo each get through once the app lets go of the database.
    if shutil.which("sqlite3"):
        command = ["sqlite3", "-bail", "dev.db", "BEGIN", ".read /dev/stdin", "COMMIT"]
        app = sqlite3.connect("dev.db", isolation_level=None)
        start_over("CREATE TABLE users (id);", "DROP TABLE users;")
        for step, tables in [("apply 1.sql", [("users",)]), ("undo 1.sql", [])]:
            app.execute("BEGIN IMMEDIATE")
            syncing = start_waiting(step, *command)
            app.execute("COMMIT")
            assert syncing.wait(20) == 0 and "database is locked" in syncing.stderr.read()
            assert app.execute("SELECT name FROM sqlite_master").fetchall() == tables
            Path("migrations/1.sql").unlink(missing_ok=True)
finally:
    for syncing in started:
        syncing.kill()
