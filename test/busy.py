#!/usr/bin/env python3
"""Runs README.md's SQLite command, with the built program $PROGRAM, beside an app's transactions."""
import os
import shlex
import shutil
import sqlite3
import subprocess
import sys
from pathlib import Path

if not shutil.which("sqlite3"):
    Path(os.environ["SKIP_FILE"]).write_text("this needs sqlite3")
    sys.exit()

README = (Path(__file__).parent.parent / "README.md").read_text().splitlines()
[WATCH] = [shlex.split(line) for line in README if line.startswith("instep watch ")]
SYNC = [os.environ["PROGRAM"], "sync", "--settle", "0s", "--retries", "5", *WATCH[2:]]


def sync_beside_reader(folder, app):
    """The app's transaction lasts until instep has met it."""
    app.execute("BEGIN")
    app.execute("SELECT * FROM t").fetchall()
    with subprocess.Popen(SYNC, cwd=folder, stdout=subprocess.PIPE, text=True) as syncing:
        printed = [syncing.stdout.readline() for _ in range(2)]
        app.execute("COMMIT")
        printed += syncing.stdout.readlines()
    assert syncing.returncode == 0, (folder, printed)


folder = Path("project")
(folder / "migrations").mkdir(parents=True)
app = sqlite3.connect(folder / "dev.db", isolation_level=None)
app.execute("CREATE TABLE t (a)")
(folder / "migrations/1.sql").write_text("--! up\nCREATE TABLE u (a);\n--! down\nDROP TABLE u;\n")
sync_beside_reader(folder, app)
assert app.execute("SELECT * FROM u").fetchall() == []
