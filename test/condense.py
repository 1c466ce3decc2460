#!/usr/bin/env python3
"""Summarizes and condenses at a real size, with real kills, against Python's exact fractions."""
import os
import random
import time

from helpers import (
    HOUR, batch, check_summary, condense, kill, listed_readings, output, reading, save, send, stamp, start_worker,
)

FROM_THE_START = ["--from", stamp(0)]
rng = random.Random(1)


def lines_for(readings):
    return "".join(reading(name, at, value) for (name, at), value in readings.items())


def data_bytes(folder):
    return sum(entry.stat().st_size for entry in os.scandir(folder) if entry.name != "files.json")


def an_hour(hour):
    seconds = range(hour * HOUR, (hour + 1) * HOUR, 10)
    return {(f"motor{n}", at): round(rng.gauss(n, 3), 3) for n in range(10) for at in seconds}


# Saves fill the space, and condensing makes room.
worker, model, hour = start_worker(0, "full", "--space", "8M"), {}, 0
while True:
    readings = an_hour(hour)
    answer = send(worker, hour + 1, lines_for(readings))
    if answer != f"saved {hour + 1}\n":
        break
    model.update(readings)
    hour += 1
assert answer == f"refused {hour + 1} there's no room within --space\n"
before, filled = check_summary("full", model, 1, *FROM_THE_START), data_bytes("full")
answers, _ = worker.communicate(
    batch(hour + 2, condense((hour - 1) * HOUR)) + batch(hour + 3, lines_for(readings))
)
assert answers == f"saved {hour + 2}\nsaved {hour + 3}\n" and data_bytes("full") < 400 * 1024
assert output("summary", "full", "--every", "1", "--until", stamp(hour * HOUR)) == before

output("work", "full", text=batch(hour + 4, condense((hour + 1) * HOUR)))
assert data_bytes("full") < 0.02 * filled
assert listed_readings("full") == 10 * (hour + 1)

# Every file overlaps the others, with corrections of any size, and the worker is killed as it works.
HOURS = 40
options = ["late", "--file-size", "400K", "--rate", "4M"]
worker, model = start_worker(0, *options), {}
for hour in range(HOURS):
    readings = an_hour(hour)
    for _ in range(100):
        at = rng.randrange((hour + 1) * 360) * 10
        readings[f"motor{rng.randrange(5)}", at] = rng.uniform(-1.7, 1.7) * 10.0 ** rng.randint(-320, 308)
    model.update(readings)
    save(worker, hour + 1, lines_for(readings))
hourly, longer = check_summary("late", model, 1, *FROM_THE_START), check_summary("late", model, 7, *FROM_THE_START)
for number, until in enumerate([3, 4, 11, 12, 20, 29, 30, HOURS], HOURS + 1):
    save(worker, number, condense(until * HOUR))
    time.sleep(rng.random() / 5)
    kill(worker)
    assert output("summary", "late", "--every", "1") == hourly
    worker = start_worker(number, *options)
    assert output("summary", "late", "--every", "7", *FROM_THE_START) == longer
worker.communicate("")
assert worker.returncode == 0 and output("summary", "late", "--every", "1") == hourly
assert listed_readings("late") == 10 * HOURS
assert data_bytes("late") < 0.02 * 24 * len(model)
