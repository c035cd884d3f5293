#!/usr/bin/env python3
"""Takes an order through the line, and tries each command from every folder that the line has.

A command has to do just what it does from outside, unless it would move its working folder. Then it
has to say so, and change nothing. The simulated machine has one working folder, so only the built
program can show this.
"""
import os
import shutil
import subprocess
from pathlib import Path

LINE = Path("line").resolve()
SAVED = Path("saved")
HELD = "workers/asha/acme.1"

# Each command, the folder that it moves, and whether the next one starts from what it leaves.
STEPS = [
    ("claim outlining asha", "orders/acme/incoming/acme.1", True),
    ("put-back asha", f"outlining/{HELD}", False),
    ("finish asha", f"outlining/{HELD}", True),
    ("claim retouching asha", "retouching/waiting/acme.1", True),
    ("finish asha", f"retouching/{HELD}", True),
    ("claim inspection asha", "inspection/waiting/acme.1", True),
    ("reject asha --note dusty", f"inspection/{HELD}", False),
    ("pass asha", f"inspection/{HELD}", True),
    ("due acme 2027-01-09T12:00Z", None, False),
    ("release acme", "orders/acme", True),
]


def retouch(command, folder=".", line=LINE):
    arguments = [os.environ["PROGRAM"], line, *command.split()]
    return subprocess.run(arguments, cwd=folder, capture_output=True, text=True)


def ok(command, folder="."):
    ran = retouch(command, folder)
    assert (ran.returncode, ran.stderr) == (0, ""), (folder, ran)
    return ran.stdout


def contents():
    return {path: path.is_file() and path.read_bytes() for path in LINE.rglob("*")}


def copy_over(source, target):
    shutil.rmtree(target, ignore_errors=True)
    shutil.copytree(source, target)


def check_refused(command, folder, line, moved):
    before = contents()
    ran = retouch(command, folder, line)
    assert (ran.returncode, ran.stdout) == (1, ""), (folder, ran)
    assert ran.stderr.splitlines()[-1].startswith(f"retouch: leave the folder {moved} "), (folder, ran)
    assert "access is denied" not in ran.stderr, (folder, ran)
    assert contents() == before, (folder, command)


Path("a.jpg").write_text("photo")
ok("setup --outlining 3 --retouching 3 --inspection 2 --spare 1")
ok("add acme a.jpg")
(LINE / "orders/acme/incoming/acme.1/masks").mkdir()

for command, moved, is_kept in STEPS:
    folders = [LINE, *(path for path in LINE.rglob("*") if path.is_dir())]
    copy_over(LINE, SAVED)
    from_outside = (ok(command), contents())

    for folder in folders:
        copy_over(SAVED, LINE)
        if moved and folder.is_relative_to(LINE / moved):
            for line in [LINE, os.path.relpath(LINE, folder)]:
                check_refused(command, folder, line, moved)
        else:
            assert (ok(command, folder), contents()) == from_outside, (folder, command)

    copy_over(SAVED, LINE)
    if is_kept:
        ok(command)
