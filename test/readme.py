#!/usr/bin/env python3
"""Follows README.md's example, and checks that the watcher prints what it shows."""
import re

from harness import README, SQLITE, Project, skip_without, wait_for

skip_without("sqlite3")
project = Project()

# Each block of commands is followed by one of the watcher's output.
example = README.split("\n## Try it\n")[1].split("\n## ")[0]
blocks = re.findall(r"```sh\n(.*?)```.*?```text\n(.*?)```", example, re.DOTALL)
assert len(blocks) == 3

shown = ""
for commands, output in blocks:
    commands, starts_watcher, _ = commands.partition("instep watch ")
    project.shell(commands)
    if starts_watcher:
        watching = project.start("watch", *SQLITE)

    shown += output
    wait_for(lambda: watching.output() == shown)

assert "email TEXT" in project.shell("sqlite3 dev.db .schema")
