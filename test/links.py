#!/usr/bin/env python3
"""Makes changes that inotify doesn't report: to where a link leads, and through a hard link."""
import os

from harness import Project

project = Project()
project.write_script("1", "ln -sfn second migrations", folder="first")
project.write_script("2", "touch stale", folder="first")
project.write_script("1", "echo true >> other-name", folder="second")
project.write_script("2", "true", folder="second")
os.symlink("first", project / "migrations")
os.link(project / "second/2.sql", project / "other-name")

project.run("sync", "sh", "-e")
assert not (project / "stale").exists(), "a script from the previous folder was applied"
assert "planned" not in project.run("status").stdout
