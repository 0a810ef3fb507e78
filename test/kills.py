#!/usr/bin/env python3
"""Kills the built recorder again and again on a real disk, while sealed drives go ashore."""
import os
import random
import subprocess
import time
from pathlib import Path

PROGRAM = os.environ["PROGRAM"]
DRIVE_SIZE = 3000
RECORDS_PER_RUN = 300
RUNS = 120

rng = random.Random(7)
bay, shore = Path("bay"), Path("shore")
prepared = 0


def dive(*arguments):
    return subprocess.run([PROGRAM, *arguments], check=True, stdout=subprocess.PIPE).stdout


def stream(first, last):
    return "".join(
        f"{n} {n / 4} section J{n}\n" if n % 15 == 1 else f"{n} {n / 4} reading cp {n}\n"
        for n in range(first, last + 1)
    ).encode()


def stock_bay():
    global prepared
    while len(list(bay.glob("*/dive.blank"))) < 4:
        prepared += 1
        dive("prepare", f"bay/{prepared:04}", "--size", str(DRIVE_SIZE))


def ship_sealed_drives():
    for file in list(bay.glob("*/dive.sealed")):
        assert file.stat().st_size <= DRIVE_SIZE
        file.parent.rename(shore / file.parent.name)


def record_until_killed(saved, first_wait_for):
    """Sends only what hasn't been reported as saved, and returns what the recorder printed."""
    recorder = subprocess.Popen(
        [PROGRAM, "record", "bay"], stdin=subprocess.PIPE, stdout=subprocess.PIPE, bufsize=0
    )
    with recorder:
        recorder.stdin.write(stream(saved + 1, saved + RECORDS_PER_RUN))
        began = time.monotonic()
        output = recorder.stdout.readline()
        startup = time.monotonic() - began
        while first_wait_for not in output and recorder.poll() is None:
            output += recorder.stdout.readline()

        # The delay follows this machine's speed, so that kills fall among the first handoffs.
        time.sleep(rng.random() * 2 * startup)
        recorder.kill()
        output += recorder.stdout.read()

    assert recorder.returncode == -9, output
    return output.decode()


shore.mkdir()
stock_bay()
dive("start", "bay", "line-7")
saved = 0
for run in range(RUNS):
    # Some runs always get as far as a seal, however slow the disk is.
    for line in record_until_killed(saved, b"sealed" if run % 10 == 0 else b"").splitlines():
        if line.startswith("saved "):
            saved = int(line.split()[1])
    ship_sealed_drives()
    stock_bay()

dive("finish", "bay")
ship_sealed_drives()
joined = dive("join", *shore.iterdir())
count = joined.count(b"\n")
assert count >= saved and joined == stream(1, count)
assert len(list(shore.iterdir())) > 10
