#!/usr/bin/env python3
"""Summarizes and condenses at a real size, with real kills, against Python's exact fractions."""
import os
import random
import subprocess
import time
from fractions import Fraction

PROGRAM = os.environ["PROGRAM"]
START = 1_700_002_800  # a whole hour
rng = random.Random(1)


def stamp(second):
    return time.strftime("%Y-%m-%dT%H:%M:%S.000Z", time.gmtime(START + second))


def batch(number, lines):
    return f"batch {number}\n{lines}end\n"


def lines_for(readings):
    return "".join(f"reading {name} {stamp(at)} {value!r}\n" for (name, at), value in readings.items())


def start(*arguments):
    return subprocess.Popen(
        [PROGRAM, *arguments], stdin=subprocess.PIPE, stdout=subprocess.PIPE, text=True
    )


def send(worker, text):
    worker.stdin.write(text)
    worker.stdin.flush()
    return worker.stdout.readline()


def output(*arguments):
    return subprocess.check_output([PROGRAM, *arguments], stdin=subprocess.DEVNULL, text=True)


def data_bytes(folder):
    return sum(entry.stat().st_size for entry in os.scandir(folder) if entry.name != "files.json")


def check_summary(folder, model, hours):
    steps = {}
    for (name, at), value in model.items():
        steps.setdefault((name, at - at % (hours * 3600)), []).append(value)
    expected = [
        [name, stamp(at), len(values), min(values), max(values)]
        + [float(sum(map(Fraction, values)) / len(values))]
        for (name, at), values in sorted(steps.items())
    ]
    text = output("summary", folder, "--every", str(hours), "--from", stamp(0))
    assert [row[:2] + list(map(float, row[2:])) for row in map(str.split, text.splitlines())] == expected
    return text


def an_hour(hour):
    seconds = range(hour * 3600, (hour + 1) * 3600, 10)
    return {(f"motor{n}", at): round(rng.gauss(n, 3), 3) for n in range(10) for at in seconds}


# The ticket's case: saves fill the space, and condensing makes room.
worker, model, hour = start("work", "full", "--space", "8M"), {}, 0
assert worker.stdout.readline() == "ready 0\n"
while True:
    readings = an_hour(hour)
    answer = send(worker, batch(hour + 1, lines_for(readings)))
    if answer != f"saved {hour + 1}\n":
        break
    model.update(readings)
    hour += 1
assert answer == f"refused {hour + 1} there's no room within --space\n"
before, filled = check_summary("full", model, 1), data_bytes("full")
answers, _ = worker.communicate(
    batch(hour + 2, f"condense {stamp((hour - 1) * 3600)}\n") + batch(hour + 3, lines_for(readings))
)
assert answers == f"saved {hour + 2}\nsaved {hour + 3}\n" and data_bytes("full") < 400 * 1024
assert output("summary", "full", "--every", "1", "--until", stamp(hour * 3600)) == before

start("work", "full").communicate(batch(hour + 4, f"condense {stamp((hour + 1) * 3600)}\n"))
assert data_bytes("full") < 0.02 * filled
assert sum(int(row.split()[3]) for row in output("files", "full").splitlines()) == 10 * (hour + 1)

# Every file overlaps the others, with corrections of any size, and the worker is killed as it works.
HOURS = 40
options = ["work", "late", "--file-size", "400K", "--rate", "4M"]
worker, model = start(*options), {}
assert worker.stdout.readline() == "ready 0\n"
for hour in range(HOURS):
    readings = an_hour(hour)
    for _ in range(100):
        at = rng.randrange((hour + 1) * 360) * 10
        readings[f"motor{rng.randrange(5)}", at] = rng.uniform(-1.7, 1.7) * 10.0 ** rng.randint(-320, 308)
    model.update(readings)
    assert send(worker, batch(hour + 1, lines_for(readings))) == f"saved {hour + 1}\n"
hourly, longer = check_summary("late", model, 1), check_summary("late", model, 7)
for number, until in enumerate([3, 4, 11, 12, 20, 29, 30, HOURS], HOURS + 1):
    assert send(worker, batch(number, f"condense {stamp(until * 3600)}\n")) == f"saved {number}\n"
    time.sleep(rng.random() / 5)
    worker.kill()
    worker.wait()
    assert output("summary", "late", "--every", "1") == hourly
    worker = start(*options)
    assert worker.stdout.readline() == f"ready {number}\n"
    assert output("summary", "late", "--every", "7", "--from", stamp(0)) == longer
worker.communicate("")
assert worker.returncode == 0 and output("summary", "late", "--every", "1") == hourly
assert sum(int(row.split()[3]) for row in output("files", "late").splitlines()) == 10 * HOURS
assert data_bytes("late") < 0.02 * 24 * len(model)
