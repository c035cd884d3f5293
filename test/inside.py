#!/usr/bin/env python3
"""Runs each command that moves a folder, from inside that folder.

The simulated machine has one working folder, so only the built program can show this.
"""
import os
import subprocess
from pathlib import Path

LINE = Path("line").resolve()


def retouch(command, folder=".", line=LINE):
    arguments = [os.environ["PROGRAM"], line, *command.split()]
    return subprocess.run(arguments, cwd=folder, capture_output=True, text=True)


def ok(command):
    ran = retouch(command)
    assert ran.returncode == 0, ran


def contents():
    return {path: path.is_file() and path.read_bytes() for path in LINE.rglob("*")}


def check_refused(command, folder, line=LINE):
    before = contents()
    ran = retouch(command, folder, line)
    assert (ran.returncode, ran.stdout) == (1, ""), (folder, ran)
    assert ran.stderr.startswith("retouch: leave ") and ran.stderr.count("\n") == 1, (folder, ran)
    assert contents() == before, (folder, command)


Path("a.jpg").write_text("photo")
ok("setup --outlining 3 --retouching 3 --inspection 2 --spare 1")
ok("add acme a.jpg")

for stage in ["outlining", "retouching"]:
    ok(f"claim {stage} asha")
    for command in ["finish asha", "put-back asha"]:
        check_refused(command, LINE / stage / "workers/asha/acme.1")
    ok("finish asha")

ok("claim inspection asha")
for command in ["pass asha", "reject asha --note dusty"]:
    check_refused(command, LINE / "inspection/workers/asha/acme.1")
ok("pass asha")

for below in ["", "passed/acme.1"]:
    check_refused("release acme", LINE / "orders/acme" / below)
ok("release acme")
