"""What the scripts in this folder share: projects in which to run the built program, $PROGRAM."""
import atexit
import itertools
import os
import shlex
import shutil
import subprocess
import sys
import time
from pathlib import Path

PROGRAM = os.environ["PROGRAM"]
README = (Path(__file__).parent.parent / "README.md").read_text()

# For a test that doesn't depend on the time that the folder takes to settle.
QUICK_SYNC = ["sync", "--settle", "0s"]

# The options and the command that README.md gives for SQLite.
[SQLITE] = [shlex.split(line)[2:] for line in README.splitlines() if line.startswith("instep watch ")]

# Git mustn't go by this user's settings, which may ignore files.
os.environ.update(GIT_CONFIG_GLOBAL=os.devnull, XDG_CONFIG_HOME=os.getcwd())

numbers = itertools.count(1)


def skip_without(*programs):
    if not all(shutil.which(program) for program in programs):
        Path(os.environ["SKIP_FILE"]).write_text(f"this needs {' and '.join(programs)}")
        sys.exit()


def script_text(up, down="true", tables=None, marks=()):
    """`marks` has the sections that lose data, "up" or "down"."""
    text = f"--! tables {tables}\n" if tables else ""
    for section, instructions in [("up", up), ("down", down)]:
        text += f"--! {section}{' loses data' if section in marks else ''}\n{instructions}\n"
    return text


def wait_for(condition, seconds=20):
    deadline = time.monotonic() + seconds
    while not condition():
        assert time.monotonic() < deadline, "it still isn't true"
        time.sleep(0.02)


class Project:
    """A new, empty folder. `project / name` is a path in it."""

    def __init__(self):
        self.folder = Path(f"project-{next(numbers)}")
        self.folder.mkdir()

    def __truediv__(self, name):
        return self.folder / name

    def write(self, name, text):
        (self / name).parent.mkdir(parents=True, exist_ok=True)
        (self / name).write_text(text)

    def write_script(self, name, *sections, folder="migrations", **details):
        self.write(f"{folder}/{name}.sql", script_text(*sections, **details))

    def run(self, *arguments, code=0, **options):
        """Runs instep to its end, and checks its exit code."""
        ended = subprocess.run(
            [PROGRAM, *arguments], cwd=self.folder, capture_output=True, text=True, **options
        )
        assert ended.returncode == code, ended
        return ended

    def start(self, *arguments, **options):
        return Running(self, arguments, options)

    def shell(self, commands):
        """Runs commands as a user would paste them, and returns their output."""
        commands = 'instep() { "$PROGRAM" "$@"; }\n' + commands
        return subprocess.check_output(["sh", "-ec", commands], cwd=self.folder, text=True)

    def git(self, *arguments):
        command = ["git", "-c", "user.name=test", "-c", "user.email=test@example.com", *arguments]
        return subprocess.check_output(command, cwd=self.folder, text=True)

    def commit(self, path="."):
        self.git("add", "-A", path)
        self.git("commit", "-q", "-m", "test")


class Running(subprocess.Popen):
    """An instep in the background. It's killed, and its output is shown, when the test ends."""

    def __init__(self, project, arguments, options):
        number = next(numbers)
        self.logs = Path(f"stdout-{number}"), Path(f"stderr-{number}")
        with self.logs[0].open("w") as stdout, self.logs[1].open("w") as stderr:
            options = {"cwd": project.folder, "stdout": stdout, "stderr": stderr, **options}
            super().__init__([PROGRAM, *arguments], **options)
        atexit.register(self.clean_up)

    def output(self):
        return self.logs[0].read_text()

    def complaints(self):
        return self.logs[1].read_text()

    def clean_up(self):
        self.kill()
        print(self.args[1:], self.output(), self.complaints(), sep="\n")


def code_in(paused):
    """Returns the code that a pause told the user to approve."""
    return paused.rsplit(" approve ", 1)[1].strip()


def check(function):
    """Runs the function that it decorates, on a project of its own."""
    function(Project())
