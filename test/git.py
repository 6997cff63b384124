#!/usr/bin/env python3
"""Checks what git makes of the state folder of the built program, $PROGRAM."""
import fcntl
import os
import shutil
import subprocess
import sys
from pathlib import Path

if not shutil.which("git"):
    Path(os.environ["SKIP_FILE"]).write_text("this needs git")
    sys.exit()

os.environ.update(GIT_CONFIG_GLOBAL=os.devnull, XDG_CONFIG_HOME=os.getcwd())
STATUS = "git init -q . && git status --porcelain -uall"


def script(up):
    return f"--! up\n{up}\n--! down\ntrue\n"


def sync(project, options, files):
    """Writes the user's files, and returns the exit code and output of a sync."""
    os.makedirs(project, exist_ok=True)
    for name, text in files.items():
        Path(project, name).parent.mkdir(parents=True, exist_ok=True)
        Path(project, name).write_text(text)
    command = [os.environ["PROGRAM"], "sync", "--settle", "0s", *options.split(), "sh"]
    synced = subprocess.run(command, cwd=project, stdout=subprocess.PIPE, text=True)
    print(synced.stdout)
    return synced.returncode, synced.stdout


def applied(printed):
    return 0, f"apply 1.sql\n{printed}in step: 1 script applied\n"


# The state folder is new, and the scripts come later, in it or below it.
options = "--state migrations"
assert sync("beside", options, {}) == (0, "in step: 0 scripts applied\n")
files = {"migrations/1.sql": script(STATUS), "migrations/notes.txt": "mine\n"}
assert sync("beside", options, files) == applied("?? migrations/1.sql\n?? migrations/notes.txt\n")

options = "--state db --scripts db/migrations"
assert sync("below", options, {}) == (1, "")
files = {"db/migrations/1.sql": script(STATUS)}
assert sync("below", options, files) == applied("?? db/migrations/1.sql\n")

# It was already there, with the user's own .gitignore and what the previous version left.
files = {
    "db/.gitignore": "*.log\n",
    "db/app.log": "mine\n",
    "db/notes.txt": "mine\n",
    "db/instructions": "CREATE USER app PASSWORD 'old';\n",
    "migrations/1.sql": script(f"{STATUS}\ncat db/.gitignore"),
}
assert sync("older", "--state db", files) == applied(
    "?? db/.gitignore\n?? db/notes.txt\n?? migrations/1.sql\n*.log\n"
)

# A watcher of the previous version keeps its files while it runs, and still hears of an approval.
marked = script("true").replace("--! up", "--! up loses data")
_, paused = sync("running", "--state db", {"migrations/1.sql": marked})
with open("running/db/watcher.lock", "w") as lock:
    fcntl.flock(lock, fcntl.LOCK_EX)
    assert sync("running", "--state db", {"db/instructions": "true\n", "db/wake": ""}) == (1, "")
    assert sorted(os.listdir("running/db")) == ["instructions", "records", "wake", "watcher.lock"]

    # Removing that file is an event for its name.
    approve = [os.environ["PROGRAM"], "--state", "db", "approve", paused.split()[-1]]
    subprocess.run(approve, cwd="running", check=True)
    assert not os.path.exists("running/db/wake")

assert sync("running", "--state db", {}) == applied("")
assert os.listdir("running/db") == ["records"]
