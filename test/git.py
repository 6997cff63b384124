#!/usr/bin/env python3
"""Checks what git makes of the state folder."""
import fcntl
import os

from harness import QUICK_SYNC, check, code_in, skip_without

skip_without("git")
STATUS = "git init -q . && git status --porcelain -uall"


def sync(project, options="", code=0):
    return project.run(*QUICK_SYNC, *options.split(), "sh", "-e", code=code).stdout


def applied(printed):
    return f"apply 1.sql\n{printed}in step: 1 script applied\n"


@check
def git_sees_scripts_that_come_later_in_a_new_state_folder(project):
    options = "--state migrations"
    assert sync(project, options) == "in step: 0 scripts applied\n"
    project.write_script("1", STATUS)
    project.write("migrations/notes.txt", "mine\n")
    assert sync(project, options) == applied("?? migrations/1.sql\n?? migrations/notes.txt\n")


@check
def git_sees_scripts_that_come_later_below_a_new_state_folder(project):
    options = "--state db --scripts db/migrations"
    assert sync(project, options, code=1) == ""
    project.write_script("1", STATUS, folder="db/migrations")
    assert sync(project, options) == applied("?? db/migrations/1.sql\n")


@check
def git_does_not_switch_the_records_even_if_the_state_folder_was_already_there(project):
    project.git("init", "-q", "-b", "main")
    os.mkdir(project / ".instep")
    project.write_script("1", "true")
    sync(project)
    project.commit()

    project.git("switch", "-qc", "other")
    project.write_script("2", "touch ../other", "rm ../other")
    sync(project)
    project.commit()

    project.git("switch", "-q", "main")
    assert "undo 2.sql" in sync(project)
    assert not (project / "../other").exists()


@check
def git_cannot_bring_back_an_approval_that_has_been_used(project):
    project.git("init", "-q")
    os.mkdir(project / ".instep")
    project.write_script("1", "true", marks=["up"])
    project.run("approve", code_in(sync(project, code=3)))
    project.commit()

    sync(project)
    os.remove(project / "migrations/1.sql")
    sync(project)
    project.git("checkout", "-q", ".")
    sync(project, code=3)


@check
def git_sees_the_users_files_but_not_what_the_flat_layout_left(project):
    project.write("db/.gitignore", "*.log\n")
    project.write("db/app.log", "mine\n")
    project.write("db/notes.txt", "mine\n")
    project.write("db/instructions", "CREATE USER app PASSWORD 'old';\n")
    project.write_script("1", f"{STATUS}\ncat db/.gitignore")
    assert sync(project, "--state db") == applied(
        "?? db/.gitignore\n?? db/notes.txt\n?? migrations/1.sql\n*.log\n"
    )


@check
def a_watcher_of_the_flat_layout_keeps_its_files_and_hears_of_an_approval(project):
    project.write_script("1", "true", marks=["up"])
    paused = sync(project, "--state db", code=3)
    with open(project / "db/watcher.lock", "w") as lock:
        fcntl.flock(lock, fcntl.LOCK_EX)
        project.write("db/instructions", "true\n")
        project.write("db/wake", "")
        assert sync(project, "--state db", code=1) == ""
        names = sorted(os.listdir(project / "db"))
        assert names == ["instructions", "records", "wake", "watcher.lock"]

        # Removing that file is an event for its name.
        project.run("--state", "db", "approve", code_in(paused))
        assert not (project / "db/wake").exists()

    assert sync(project, "--state db") == applied("")
    assert os.listdir(project / "db") == ["records"]
