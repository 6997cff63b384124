#!/usr/bin/env python3
"""Runs README.md's SQLite command beside an app's transactions."""
import itertools
import sqlite3
import time
from concurrent.futures import ThreadPoolExecutor

from harness import QUICK_SYNC, SQLITE, Project, skip_without, wait_for

skip_without("sqlite3")
SYNC = [*QUICK_SYNC, "--retries", "5", *SQLITE]


def begin(app, lock):
    app.execute(f"BEGIN {lock}")
    app.execute("SELECT * FROM t").fetchall()


def hold_until_met(project, app, lock):
    """One transaction, which lasts until the step's first try has ended."""
    begin(app, lock)
    syncing = project.start(*SYNC)
    wait_for(lambda: syncing.output().count("\n") >= 2)
    app.execute("COMMIT")
    return syncing


def keep_busy(project, app, lock):
    """Short transactions, one after another, for as long as instep runs."""
    syncing = project.start(*SYNC)
    while syncing.poll() is None:
        begin(app, lock)
        time.sleep(0.05)
        app.execute("COMMIT")
        time.sleep(0.02)
    return syncing


def check_case(case):
    journal, lock, use_database = case
    project = Project()
    project.write_script("1", "INSERT INTO t VALUES (1);", "INSERT INTO t VALUES (2);")
    app = sqlite3.connect(project / "dev.db", isolation_level=None, timeout=30)
    app.executescript(f"PRAGMA journal_mode = {journal}; CREATE TABLE t (a)")

    # The apply and then the undo each get through, and take effect just once.
    for rows in [[(1,)], [(1,), (2,)]]:
        assert use_database(project, app, lock).wait(60) == 0, case
        assert app.execute("SELECT a FROM t").fetchall() == rows, case
        (project / "migrations/1.sql").unlink(missing_ok=True)


# A deferred transaction only reads. The others keep out writers, and then readers too.
cases = itertools.product(
    ["delete", "wal"], ["DEFERRED", "IMMEDIATE", "EXCLUSIVE"], [hold_until_met, keep_busy]
)
with ThreadPoolExecutor(4) as pool:
    list(pool.map(check_case, cases))
