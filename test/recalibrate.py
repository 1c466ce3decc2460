#!/usr/bin/env python3
"""Corrects two million readings within a --space that has no room for both of their values."""
import os
import subprocess
import time

PROGRAM = os.environ["PROGRAM"]
BATCHES, READINGS = 200, 10_000
stamps = [
    time.strftime("%Y-%m-%dT%H:%M:%SZ", time.gmtime(1_700_002_800 + tick * 10))
    for tick in range(BATCHES * READINGS)
]


def batch(number, sensor, part, value):
    lines = (f"reading {sensor} {stamp} {value}\n" for stamp in stamps[part * READINGS : (part + 1) * READINGS])
    return f"batch {number}\n{''.join(lines)}end\n"


def run(command, *options, text=""):
    done = subprocess.run([PROGRAM, command, "data", *options], input=text, capture_output=True, text=True, timeout=60)
    assert done.stderr == ""
    return done.stdout


def send(first, sensor, value):
    text = "".join(batch(first + part, sensor, part, value) for part in range(BATCHES))
    return [line.split()[0] for line in run("work", "--space", "100M", text=text).splitlines()[1:]]


assert send(1, "az", 40) == send(201, "az", 41) == ["saved"] * BATCHES
assert run("summary", "--every", "99999999").split()[2:] == ["2000000", "41", "41", "41"]

# New readings get all of the space but the quarter that's kept for merging.
saved = send(401, "el", 1).count("saved")
files = run("files")
assert saved == 127 and sum(int(row.split()[3]) for row in files.splitlines()) == (BATCHES + saved) * READINGS
assert send(601, "dome", 1) == ["refused"] * BATCHES and run("files") == files
