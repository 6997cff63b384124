#!/usr/bin/env python3
"""Checks how a step ends if its command can't start, leaves work running or loses its instep."""
import os

from harness import Project, check, wait_for


@check
def a_command_that_cannot_be_started_leaves_nothing_uncertain(project):
    project.write_script("1", 'echo "$INSTEP_DIRECTION $INSTEP_SCRIPT" > ran')
    failed = project.run("sync", "no-such-program", code=1)
    assert "changed nothing: can't run no-such-program" in failed.stderr
    project.run("sync", "sh", "-e")
    assert (project / "ran").read_text() == "apply 1.sql\n"


# A command that leaves its work running in the background hasn't finished the step. Nor has it
# rolled that work back, whatever its exit code says.
for up, options in [("sleep 60 &", []), ("sleep 60 & exit 1", ["--rolled-back", "1"])]:
    project = Project()
    project.write_script("1", up)
    assert "left a process running" in project.run("sync", *options, "sh", "-e", code=4).stdout
    project.run("resolve", "1.sql", "undone")


@check
def all_that_the_command_started_is_killed_with_instep_before_the_step_can_be_resolved(project):
    project.write("pid", "")
    project.write_script("1", "setsid sleep 60 & echo $! > pid; wait")
    syncing = project.start("sync", "sh", "-e")
    wait_for((project / "pid").read_text)
    syncing.kill()
    again = project.run("sync", "sh", "-e", code=4)
    assert "uncertain: apply 1.sql: it was interrupted" in again.stdout
    assert not os.path.exists(f"/proc/{(project / 'pid').read_text().strip()}")
    project.run("resolve", "1.sql", "applied")
    project.run("sync", "sh", "-e")
