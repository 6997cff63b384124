#!/usr/bin/env python3
"""Sends the built program, $PROGRAM, real signals while its command is running."""
import os
import signal
import subprocess
import time
from pathlib import Path

PROGRAM = os.environ["PROGRAM"]


def start_step(name):
    """Starts a watcher, and returns it in the middle of a step that lasts until NAME.go exists."""
    up = f"touch {name}.begun; until [ -e {name}.go ]; do sleep 0.1; done"
    Path(f"migrations/{name}.sql").write_text(f"--! up\n{up}\n--! down\ntrue\n")
    watcher = subprocess.Popen(
        [PROGRAM, "watch", "sh", "-e"],
        start_new_session=True,
        preexec_fn=lambda: signal.signal(signal.SIGINT, signal.SIG_DFL),
    )
    watchers.append(watcher)
    deadline = time.monotonic() + 20
    while not Path(f"{name}.begun").exists():
        assert time.monotonic() < deadline, "the step never began"
        time.sleep(0.05)
    return watcher


def press_ctrl_c(watcher):
    os.killpg(watcher.pid, signal.SIGINT)  # A terminal signals the whole group.


def status():
    return subprocess.check_output([PROGRAM, "status"], text=True)


watchers = []
os.mkdir("migrations")
try:
    # One Ctrl-C lets the step finish, even if it takes longer than a cleanup may.
    watcher = start_step("1")
    press_ctrl_c(watcher)
    time.sleep(7)
    assert watcher.poll() is None
    Path("1.go").touch()
    assert watcher.wait(20) == -signal.SIGINT
    assert status() == "applied: 1.sql\n"

    # A second one interrupts it.
    watcher = start_step("2")
    press_ctrl_c(watcher)
    time.sleep(1)
    press_ctrl_c(watcher)
    assert watcher.wait(20) == -signal.SIGINT
    assert status().startswith("applied: 1.sql\nuncertain: apply 2.sql: it was interrupted\n")
finally:
    for watcher in watchers:
        watcher.kill()
