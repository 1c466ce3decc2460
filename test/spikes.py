#!/usr/bin/env python3
"""Deletes by value from overlapping files of many blocks, with real kills, against a plain model."""
import os
import random
import time

from helpers import (
    HOUR, batch, check_summary, condense, delete, kill, listed_readings, output, reading, row, save, start_worker,
)

HOURS, SENSORS = 60, ["az", "el"]
OPTIONS = ["data", "--file-size", "300K", "--rate", "8M"]
rng, model = random.Random(1), {}


def modeled_reading(sensor, second, value):
    model[sensor, second] = value
    return reading(sensor, second, value)


def modeled_delete(sensor, first, until, side, limit):
    for second in range(first, until, 10):
        value = model.get((sensor, second), limit)
        if value > limit if side == "above" else value < limit:
            del model[sensor, second]
    return delete(sensor, first, until, f"{side} {limit}")


def any_value():
    return rng.choice([999, -999]) if rng.random() < 0.2 else rng.randint(30, 50)


# Each batch corrects readings all through the earlier ones, and some replace a whole hour by spikes.
worker = start_worker(0, *OPTIONS)
for number in range(1, HOURS + 1):
    end = number * HOUR
    seconds = list(range(end - HOUR, end, 10)) + [rng.randrange(0, end, 10) for _ in range(200)]
    lines = [modeled_reading(sensor, second, any_value()) for sensor in SENSORS for second in seconds]
    if number % 5 == 0:
        stuck = rng.randrange(number) * HOUR
        lines += [modeled_reading("az", second, 999) for second in range(stuck, stuck + HOUR, 10)]
    if number % 3 == 0:
        side, limit = rng.choice([("above", 900), ("above", 48), ("below", 0)])
        lines.append(modeled_delete(rng.choice(SENSORS), rng.randrange(0, end, 10), end, side, limit))
    save(worker, number, "".join(lines))
    if number % 9 == 0:
        time.sleep(rng.random() / 10)
        kill(worker)
        worker = start_worker(number, *OPTIONS)
        assert output("search", "data") == "".join(row(*key, value) for key, value in sorted(model.items()))

for number, (first, until) in enumerate([(0, 10), (10, 11), (11, 30), (30, HOURS)], HOURS + 1):
    save(worker, number, modeled_delete("az", first * HOUR, until * HOUR, "above", 900) + condense(until * HOUR))
    check_summary("data", model, 1)
worker.communicate("")
assert worker.returncode == 0
check_summary("data", model, 1)
assert listed_readings("data") == len({(sensor, second // HOUR) for sensor, second in model})

# One line removes a quarter of a million spikes, and their space comes back.
rows = [row("az", tick * 10, 999 if tick % 2 else 40) for tick in range(500_000)]
text = batch(1, "".join("reading " + line for line in rows)) + batch(2, delete("az", 0, 5_000_000, "above 900"))
assert output("work", "large", text=text) == "ready 0\nsaved 1\nsaved 2\n"
assert output("search", "large") == "".join(rows[::2])
assert sum(entry.stat().st_size for entry in os.scandir("large")) < 250_000 * 24.1
