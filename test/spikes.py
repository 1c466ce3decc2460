#!/usr/bin/env python3
"""Deletes by value from overlapping files of many blocks, with real kills, against a plain model."""
import os
import random
import subprocess
import time
from fractions import Fraction

PROGRAM = os.environ["PROGRAM"]
HOURS, SENSORS = 60, ["az", "el"]
OPTIONS = ["work", "data", "--file-size", "300K", "--rate", "8M"]
rng, model = random.Random(1), {}
stamps = [
    time.strftime("%Y-%m-%dT%H:%M:%S.000Z", time.gmtime(1_700_002_800 + tick * 10))
    for tick in range(500_001)
]


def output(*arguments, text=""):
    return subprocess.check_output([PROGRAM, *arguments], input=text, text=True)


def start():
    worker = subprocess.Popen([PROGRAM, *OPTIONS], stdin=subprocess.PIPE, stdout=subprocess.PIPE, text=True)
    assert worker.stdout.readline().startswith("ready ")
    return worker


def send(worker, number, lines):
    worker.stdin.write(f"batch {number}\n{''.join(lines)}end\n")
    worker.stdin.flush()
    assert worker.stdout.readline() == f"saved {number}\n"


def reading(sensor, tick, value):
    model[sensor, tick] = value
    return f"reading {sensor} {stamps[tick]} {value}\n"


def delete(sensor, first, until, side, limit):
    for tick in range(first, until):
        value = model.get((sensor, tick), limit)
        if value > limit if side == "above" else value < limit:
            del model[sensor, tick]
    return f"delete {sensor} {stamps[first]} {stamps[until]} {side} {limit}\n"


def any_value():
    return rng.choice([999, -999]) if rng.random() < 0.2 else rng.randint(30, 50)


def check_summary():
    hours = {}
    for (sensor, tick), value in model.items():
        hours.setdefault((sensor, tick - tick % 360), []).append(value)
    rows = map(str.split, output("summary", "data", "--every", "1").splitlines())
    assert [row[:2] + list(map(float, row[2:])) for row in rows] == [
        [sensor, stamps[tick], len(values), min(values), max(values), float(Fraction(sum(values), len(values)))]
        for (sensor, tick), values in sorted(hours.items())
    ]


# Each batch corrects readings all through the earlier ones, and some replace a whole hour by spikes.
worker = start()
for number in range(1, HOURS + 1):
    end = number * 360
    ticks = list(range(end - 360, end)) + [rng.randrange(end) for _ in range(200)]
    lines = [reading(sensor, tick, any_value()) for sensor in SENSORS for tick in ticks]
    if number % 5 == 0:
        stuck = rng.randrange(number) * 360
        lines += [reading("az", tick, 999) for tick in range(stuck, stuck + 360)]
    if number % 3 == 0:
        side, limit = rng.choice([("above", 900), ("above", 48), ("below", 0)])
        lines.append(delete(rng.choice(SENSORS), rng.randrange(end), end, side, limit))
    send(worker, number, lines)
    if number % 9 == 0:
        time.sleep(rng.random() / 10)
        worker.kill()
        worker.wait()
        worker = start()
        assert output("search", "data") == "".join(
            f"{sensor} {stamps[tick]} {value}\n" for (sensor, tick), value in sorted(model.items())
        )

for number, until in enumerate([10, 11, 30, HOURS], HOURS + 1):
    first = [0, 10, 11, 30][number - HOURS - 1]
    send(worker, number, [delete("az", first * 360, until * 360, "above", 900), f"condense {stamps[until * 360]}\n"])
    check_summary()
worker.communicate("")
assert worker.returncode == 0
check_summary()
listed = sum(int(row.split()[3]) for row in output("files", "data").splitlines())
assert listed == len({(sensor, tick // 360) for sensor, tick in model})

# One line removes a quarter of a million spikes, and their space comes back.
rows = [f"az {stamp} {999 if tick % 2 else 40}\n" for tick, stamp in enumerate(stamps[:-1])]
text = "batch 1\n" + "".join("reading " + row for row in rows) + "end\n"
text += f"batch 2\ndelete az {stamps[0]} {stamps[-1]} above 900\nend\n"
assert output("work", "large", text=text) == "ready 0\nsaved 1\nsaved 2\n"
assert output("search", "large") == "".join(rows[::2])
assert sum(entry.stat().st_size for entry in os.scandir("large")) < 250_000 * 24.1
