#!/usr/bin/env python3
"""Runs the built program on files of many blocks, with real locks and real kills, against a model."""
import fcntl
import math
import os
import random

from helpers import batch, delete, kill, listed_files, output, reading, row, save, stamp, start, start_worker

SENSORS = ["az.current", "el.bearing", "rotator.temp"]
BATCHES = 100
SECONDS_PER_BATCH = 3000
OPTIONS = ["data", "--file-size", "4M", "--space", "40M", "--rate", "50M"]
MARKER = f"last-batch.{BATCHES}"

rng, period_rng = random.Random(1), random.Random(2)
model = {sensor: {} for sensor in SENSORS}


def make_lines(number):
    """Returns a batch's new readings, late ones and perhaps a deletion, and applies them to the model."""
    end = number * SECONDS_PER_BATCH
    seconds = list(range(end - SECONDS_PER_BATCH, end)) + [rng.randrange(end) for _ in range(300)]
    lines = []
    for second in seconds:
        for sensor in rng.sample(SENSORS, 2):
            model[sensor][second] = number
            lines.append(reading(sensor, second, number))
    if number % 7 == 0:
        target, first = rng.choice(SENSORS + ["*"]), rng.randrange(end)
        until = first + rng.randrange(1, 9000)
        lines.append(delete(target, first, until))
        for sensor in SENSORS if target == "*" else [target]:
            for second in range(first, until):
                model[sensor].pop(second, None)
    return "".join(lines)


def expected(sensors=SENSORS, first=0, until=math.inf):
    return "".join(
        row(sensor, second, value)
        for sensor in sensors
        for second, value in sorted(model[sensor].items())
        if first <= second < until
    )


def check_a_period(last_batch):
    """Searches a period that may begin and end anywhere in a block or a file."""
    first = period_rng.randrange(last_batch * SECONDS_PER_BATCH)
    until = first + period_rng.choice([1, 50, 3000, 9000])
    sensor = period_rng.choice(SENSORS)
    period = ["--from", stamp(first), "--until", stamp(until)]
    assert output("search", "data", *period) == expected(SENSORS, first, until)
    assert output("search", "data", "--sensor", sensor, *period) == expected([sensor], first, until)


def listed():
    return sorted(columns[0] for columns in listed_files("data"))


def on_disk():
    return sorted(name for name in os.listdir("data") if name not in ("files.json", MARKER))


worker = start_worker(0, *OPTIONS)
for number in range(1, BATCHES + 1):
    save(worker, number, make_lines(number))

    if number == 1:
        backup = open("data/00000001.readings", "rb")
        fcntl.flock(backup, fcntl.LOCK_SH)
    if number == 30:
        # Nobody reads this search's output until the end, so it stalls with its files held.
        slow_search, slow_expected = start("search", "data"), expected()
        first_line = slow_search.stdout.readline()
    if number % 12 == 0:
        kill(worker)
        worker = start_worker(number, *OPTIONS)
    if number % 3 == 0:
        check_a_period(number)
    if number % 20 == 0:
        assert output("search", "data") == expected()

worker.stdin.close()
assert worker.wait() == 0

replaced = set(on_disk()) - set(listed())
assert "00000001.readings" in replaced and len(replaced) > 1
assert first_line + slow_search.stdout.read() == slow_expected
assert slow_search.wait() == 0
backup.close()

assert output("work", "data") == f"ready {BATCHES}\n"
assert on_disk() == listed() and len(listed()) < 20
assert output("search", "data") == expected()

# One batch of a million readings, whose file is far larger than any buffer.
rows = [row(sensor, second, 1) for sensor in "abcd" for second in range(250_000)]
assert output("work", "large", text=batch(1, "".join("reading " + line for line in rows))) == "ready 0\nsaved 1\n"
assert output("search", "large") == "".join(rows)

# With the allowance exactly full, deleting it all makes room, and strangers are left as they are.
full = str(os.path.getsize("large/00000001.readings"))
os.mkfifo("large/00000002.readings")
with open("large/00000003.readings", "w") as stranger:
    stranger.writelines(rows)
worker = start("work", "large/.", "--space", full)
answers, _ = worker.communicate(batch(2, delete("*", 0, 250_000)) + batch(3, "reading " + rows[0]))
assert answers == "ready 1\nsaved 2\nsaved 3\n" and worker.returncode == 0
assert output("search", "large") == rows[0] and not os.path.exists("large/00000001.readings")
assert open("large/00000003.readings").readlines() == rows
