#!/usr/bin/env python3
"""Checks that a step of the built program, $PROGRAM, can't be resolved while it outlives instep."""
import os
import socket
import subprocess
from pathlib import Path

PROGRAM = os.environ["PROGRAM"]

# The command's processes are killed too soon after instep to catch one alive. So it sends this
# script the descriptors that it was given, and the script stands in for one that's slow to die.
UP = """
import os, socket, time
given = [fd for fd in range(3, 64) if os.path.exists(f"/proc/self/fd/{fd}")]
test = socket.socket(socket.AF_UNIX, socket.SOCK_DGRAM)
test.connect("socket")
socket.send_fds(test, [b"begun"], given)
time.sleep(60)
"""


def resolve():
    return subprocess.run([PROGRAM, "resolve", "1.sql", "undone"], capture_output=True, text=True)


os.mkdir("migrations")
Path("migrations/1.sql").write_text(f"--! up\n{UP}\n--! down\npass\n")
listener = socket.socket(socket.AF_UNIX, socket.SOCK_DGRAM)
listener.bind("socket")
listener.settimeout(20)

instep = subprocess.Popen([PROGRAM, "sync", "python3"])
try:
    _, held, _, _ = socket.recv_fds(listener, 16, 64)
finally:
    instep.kill()
    instep.wait()

refused = resolve()
assert refused.returncode == 1 and "steps are running" in refused.stderr, refused

for descriptor in held:
    os.close(descriptor)
assert resolve().stdout == "resolved: 1.sql is undone\n"
