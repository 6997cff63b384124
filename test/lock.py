#!/usr/bin/env python3
"""Checks that a step can't be resolved while it outlives instep."""
import os
import socket

from harness import Project

# The command's processes are killed too soon after instep to catch one alive. So it sends this
# script the descriptors that it was given, and the script stands in for one that's slow to die.
UP = """
import os, socket, time
given = [fd for fd in range(3, 64) if os.path.exists(f"/proc/self/fd/{fd}")]
test = socket.socket(socket.AF_UNIX, socket.SOCK_DGRAM)
test.connect("socket")
socket.send_fds(test, [b"begun"], given)
time.sleep(60)
"""

project = Project()
project.write_script("1", UP, "pass")
listener = socket.socket(socket.AF_UNIX, socket.SOCK_DGRAM)
listener.bind(str(project / "socket"))
listener.settimeout(20)

syncing = project.start("sync", "python3")
_, held, _, _ = socket.recv_fds(listener, 16, 64)
syncing.kill()
syncing.wait()
assert "steps are running" in project.run("resolve", "1.sql", "undone", code=1).stderr

for descriptor in held:
    os.close(descriptor)
assert project.run("resolve", "1.sql", "undone").stdout == "resolved: 1.sql is undone\n"
