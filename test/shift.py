#!/usr/bin/env python3
"""Nine workers share one line, and some of their commands are killed.

Meanwhile the folders are counted under the line's lock, and the due times keep changing. Every order
has to be delivered, and each photo has to have been through every stage.
"""
import fcntl
import json
import os
import random
import subprocess
import time
from concurrent.futures import ThreadPoolExecutor
from pathlib import Path

LIMITS = {"outlining": 4, "retouching": 5, "inspection": 3}
ORDERS = ["acme", "nova", "zara"]
PHOTOS = [f"{number}.jpg" for number in range(15)]
DUE_TIMES = ["none", "2027-01-09T13:00Z", "2027-01-09T18:00+06:00"]
LINE = Path("line")
DEADLINE = time.monotonic() + 240


def command(*arguments):
    return [os.environ["PROGRAM"], str(LINE), *arguments]


def run(*arguments):
    return subprocess.run(command(*arguments), check=True, capture_output=True, text=True).stdout


def run_and_maybe_kill(*arguments, may_be_refused=False):
    process = subprocess.Popen(command(*arguments), stdout=subprocess.PIPE, stderr=subprocess.PIPE)
    if random.random() < 0.2:
        time.sleep(random.random() * 0.01)
        process.kill()
    _, error = process.communicate()
    assert process.returncode in (0, -9) or (may_be_refused and process.returncode == 4), error


def is_shift_over():
    assert time.monotonic() < DEADLINE, "the line has jammed"
    return len(os.listdir(LINE / "released")) == len(ORDERS)


def work(stage, worker):
    desk = LINE / stage / "workers" / worker
    while not is_shift_over():
        held = list(desk.glob("*/*.jpg"))
        if not held:
            run_and_maybe_kill("claim", stage, worker, may_be_refused=True)
            time.sleep(0.01)
            continue

        [photo] = held
        if stage != "inspection":
            step = [stage, "finish", worker]
        elif random.random() < 0.4:
            back_to = random.choice(["outlining", "retouching"])
            step = ["rejected", "reject", worker, "--to", back_to, "--note", "again"]
        else:
            step = ["passed", "pass", worker]

        with photo.open("a") as file:
            print(step[0], file=file)
        run_and_maybe_kill(*step[1:])


def check_limits():
    with (LINE / "lock").open() as lock:
        fcntl.flock(lock, fcntl.LOCK_SH)
        for stage, limit in LIMITS.items():
            patterns = [f"{stage}/waiting/*", f"{stage}/workers/*/*", f"reserved/{stage}/*"]
            paths = [path for pattern in patterns for path in LINE.glob(pattern)]
            places = {path.name.removesuffix(".rework") for path in paths}
            assert len(places) <= limit, paths


def supervise():
    while not is_shift_over():
        check_limits()
        run_and_maybe_kill("due", random.choice(os.listdir(LINE / "orders")), random.choice(DUE_TIMES))
        for row in run("board").splitlines():
            if row.endswith("ready to deliver"):
                run_and_maybe_kill("release", row.split()[0])
        time.sleep(0.02)


run("setup", "--spare=2", *(f"--{stage}={limit}" for stage, limit in LIMITS.items()))
for order in ORDERS:
    for name in PHOTOS:
        Path(name).write_text(f"{order}/{name}\n")
    run("add", order, *PHOTOS)

with ThreadPoolExecutor(10) as pool:
    jobs = [pool.submit(work, stage, f"{stage}-{n}") for stage in LIMITS for n in range(3)]
    for job in [pool.submit(supervise), *jobs]:
        job.result()

for sequence, order in enumerate(ORDERS, 1):
    saved = json.loads((LINE / "released" / order / "order.json").read_text())
    assert saved.pop("due", "none") in DUE_TIMES
    assert saved == {"sequence": sequence, "photos": PHOTOS, "needs_checksums": True}, saved

    delivery = LINE / "released" / order / "delivery"
    assert sorted(os.listdir(delivery)) == sorted(PHOTOS)
    for name in PHOTOS:
        history = (delivery / name).read_text().split()
        assert history[:2] == [f"{order}/{name}", "outlining"], history
        assert "retouching" in history and history[-1] == "passed", history
