#!/usr/bin/env python3
"""Runs README.md's SQLite command, with the built program $PROGRAM, beside an app's transactions."""
import itertools
import os
import shlex
import shutil
import sqlite3
import subprocess
import sys
import time
from concurrent.futures import ThreadPoolExecutor
from pathlib import Path

if not shutil.which("sqlite3"):
    Path(os.environ["SKIP_FILE"]).write_text("this needs sqlite3")
    sys.exit()

README = (Path(__file__).parent.parent / "README.md").read_text().splitlines()
[WATCH] = [shlex.split(line) for line in README if line.startswith("instep watch ")]
SYNC = [os.environ["PROGRAM"], "sync", "--settle", "0s", "--retries", "5", *WATCH[2:]]


def begin(app, lock):
    app.execute(f"BEGIN {lock}")
    app.execute("SELECT * FROM t").fetchall()


def hold_until_met(app, lock, start_sync):
    """One transaction, which lasts until the step's first try has ended."""
    begin(app, lock)
    syncing = start_sync()
    for _ in range(2):
        print(syncing.stdout.readline(), end="")
    app.execute("COMMIT")
    return syncing


def keep_busy(app, lock, start_sync):
    """Short transactions, one after another, for as long as instep runs."""
    syncing = start_sync()
    while syncing.poll() is None:
        begin(app, lock)
        time.sleep(0.05)
        app.execute("COMMIT")
        time.sleep(0.02)
    return syncing


def check(journal, lock, use_database):
    folder = Path(f"{journal}-{lock}-{use_database.__name__}")
    script = folder / "migrations/1.sql"
    script.parent.mkdir(parents=True)
    script.write_text("--! up\nINSERT INTO t VALUES (1);\n--! down\nINSERT INTO t VALUES (2);\n")
    app = sqlite3.connect(folder / "dev.db", isolation_level=None, timeout=30)
    app.executescript(f"PRAGMA journal_mode = {journal}; CREATE TABLE t (a)")

    def start_sync():
        return subprocess.Popen(SYNC, cwd=folder, stdout=subprocess.PIPE, text=True)

    # The apply and then the undo each get through, and take effect just once.
    for rows in [[(1,)], [(1,), (2,)]]:
        syncing = use_database(app, lock, start_sync)
        printed, _ = syncing.communicate(timeout=60)
        assert syncing.returncode == 0, (folder, printed)
        assert app.execute("SELECT a FROM t").fetchall() == rows, folder
        script.unlink(missing_ok=True)


# A deferred transaction only reads. The others keep out writers, and then readers too.
cases = itertools.product(
    ["delete", "wal"], ["DEFERRED", "IMMEDIATE", "EXCLUSIVE"], [hold_until_met, keep_busy]
)
with ThreadPoolExecutor(4) as pool:
    list(pool.map(lambda case: check(*case), cases))
