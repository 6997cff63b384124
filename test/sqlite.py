#!/usr/bin/env python3
"""Has a watcher follow git's switches, with README.md's command and a real SQLite database."""
import os
import shutil
import sqlite3
import subprocess

from harness import SQLITE, Project, code_in, skip_without, wait_for

skip_without("git", "sqlite3")
project = Project()
database = sqlite3.connect(project / "dev.db", isolation_level=None)


def write_table(name, table, column, extra="", marks=()):
    up = f"CREATE TABLE {table} ({column});{extra}"
    project.write_script(name, up, f"DROP TABLE {table};", tables=table, marks=marks)


def write_user_column(name, column):
    up, down = (f"ALTER TABLE users {action} {column};" for action in ["ADD", "DROP"])
    project.write_script(name, up, down, tables="users")


def columns_of(table):
    rows = database.execute("SELECT name FROM pragma_table_info(?)", [table]).fetchall()
    return [name for (name,) in rows]


def wait_for_last_line(start):
    wait_for(lambda: watching.output().rstrip().rpartition("\n")[2].startswith(start))


project.git("init", "-q", "-b", "main")
write_table("1_users", "users", "id", marks=["down"])
write_user_column("2_email", "email")
write_table("3_stock", "stock", "item", marks=["down"])
write_user_column("4_name", "name")
project.commit("migrations")
project.git("switch", "-qc", "phones")
os.remove(project / "migrations/2_email.sql")
write_user_column("2_phone", "phone")
project.commit("migrations")
project.git("switch", "-qc", "bare")
shutil.rmtree(project / "migrations")
project.commit("migrations")
project.git("switch", "-q", "main")

watching = project.start("watch", *SQLITE, stderr=subprocess.STDOUT)
wait_for_last_line("in step: 4")
database.execute("INSERT INTO stock VALUES ('bolt')")
assert "instep" not in project.git("status", "--porcelain")

# The script that depends on the replaced one is redone, and the unrelated table keeps its rows.
project.git("switch", "-q", "phones")
wait_for(lambda: columns_of("users") == ["id", "phone", "name"])
assert database.execute("SELECT * FROM stock").fetchall() == [("bolt",)]

# Git removes the folder on a branch that has no scripts, and makes another afterward.
project.git("switch", "-q", "bare")
wait_for_last_line("instep: migrations: no such file")
assert columns_of("users") == ["id", "phone", "name"]
project.git("switch", "-q", "main")
wait_for(lambda: columns_of("users") == ["id", "email", "name"])

# A mistake is rolled back, and the mended script is picked up.
write_table("5_notes", "notes", "id", extra=" CRAETE INDEX;")
wait_for_last_line("instep: apply 5_notes.sql changed nothing")
write_table("5_notes", "notes", "id")
wait_for_last_line("in step: 5")

# The folder is swapped for one that lacks a script whose undoing loses data.
shutil.copytree(project / "migrations", project / "next")
os.remove(project / "next/3_stock.sql")
os.rename(project / "migrations", project / "previous")
os.rename(project / "next", project / "migrations")
wait_for_last_line("  To go on")
assert columns_of("stock") == ["item"]
project.run("approve", code_in(watching.output()))
wait_for_last_line("in step: 4")
assert columns_of("stock") == []

# Removing the state stops the watcher, which would otherwise apply everything again.
shutil.rmtree(project / ".instep")
wait_for_last_line("instep: the state folder was removed")
