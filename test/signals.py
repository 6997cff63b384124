#!/usr/bin/env python3
"""Sends instep real signals while its command is running."""
import os
import signal
import time

from harness import check, wait_for

UNTIL_GO = "touch begun; until [ -e go ]; do sleep 0.1; done"


def start_watcher(project, *options):
    """Returns a watcher that's in the middle of UNTIL_GO."""
    watcher = project.start(
        "watch", *options, "sh", "-e",
        start_new_session=True,
        preexec_fn=lambda: signal.signal(signal.SIGINT, signal.SIG_DFL),
    )
    wait_for((project / "begun").exists)
    return watcher


def press_ctrl_c(watcher):
    os.killpg(watcher.pid, signal.SIGINT)  # A terminal signals the whole group.


@check
def one_ctrl_c_lets_the_step_finish_even_if_it_takes_longer_than_a_cleanup_may(project):
    project.write_script("1", UNTIL_GO)
    watcher = start_watcher(project)
    press_ctrl_c(watcher)
    time.sleep(7)
    assert watcher.poll() is None
    project.write("go", "")
    assert watcher.wait(20) == -signal.SIGINT
    assert project.run("status").stdout == "applied: 1.sql\n"


@check
def a_sigterm_lets_a_retry_finish_in_the_same_way(project):
    project.write_script("1", f"[ -e tried ] || {{ touch tried; exit 1; }}\n{UNTIL_GO}")
    watcher = start_watcher(project, "--rolled-back", "1", "--retries", "1")
    watcher.terminate()
    time.sleep(7)
    assert watcher.poll() is None
    project.write("go", "")
    assert watcher.wait(20) == -signal.SIGTERM
    assert project.run("status").stdout == "applied: 1.sql\n"


@check
def a_second_ctrl_c_interrupts_the_step(project):
    project.write_script("1", "true")
    project.write_script("2", UNTIL_GO)
    watcher = start_watcher(project)
    press_ctrl_c(watcher)
    time.sleep(1)
    press_ctrl_c(watcher)
    assert watcher.wait(20) == -signal.SIGINT
    status = project.run("status").stdout
    assert status.startswith("applied: 1.sql\nuncertain: apply 2.sql: it was interrupted\n")
