#!/usr/bin/env python3
"""Checks that deletions cost about the same however they're sent, and give the same answers.

It compares the program's own processor time, which a busy machine or a slow disk hardly changes.
slow/deletes.sh runs it on years of readings.
"""
import os
import resource
import shutil
import subprocess
import tempfile
import time

from helpers import DAY, PROGRAM, batch, delete, listed_files, output, readings, start

FULL_SIZE = "FULL_SIZE" in os.environ
DAYS, MINUTES_PER_BATCH = (365, 1) if FULL_SIZE else (30, 10)
SENSORS = ["az", "el", "dome"]


def write_batches(file, first_number, batches):
    for number, lines in enumerate(batches, first_number):
        file.write(batch(number, lines))
    file.seek(0)


def fill(folder, batches, options=()):
    with tempfile.TemporaryFile("w+", dir=".") as text:
        write_batches(text, 1, batches)
        subprocess.run([PROGRAM, "work", folder, *options], stdin=text, stdout=subprocess.DEVNULL, check=True)


def processor_time():
    return resource.getrusage(resource.RUSAGE_CHILDREN).ru_utime


def measure(folder, batches, options, period):
    """Sends the batches to a copy of the folder, and summarizes it as soon as the last is saved."""
    shutil.copytree(folder, "copy")
    with tempfile.TemporaryFile("w+", dir=".") as text:
        write_batches(text, 10_000, batches)
        before, began = processor_time(), time.time()
        with start("work", "copy", *options, stdin=text) as worker:
            assert worker.stdout.readline().startswith("ready ")
            for number in range(10_000, 10_000 + len(batches)):
                assert worker.stdout.readline() == f"saved {number}\n"
            saved = time.time()
            rows = output("summary", "copy", "--every", "24", *period)
            summarized = time.time()
    print(f"  saved in {saved - began:.1f} s, summarized in {summarized - saved:.1f} s, done in {time.time() - began:.1f} s")
    shutil.rmtree("copy")
    return rows, processor_time() - before


def compare(name, folder, easy, hard, options=(), period=()):
    print(f"{name}, the easy way and then the hard way:", flush=True)
    (rows, usual), (found, taken) = (measure(folder, batches, options, period) for batches in (easy, hard))
    assert found == rows

    # While a batch waits for the disk, the worker has time to rewrite a file for the last one's lines.
    assert taken < 3 * usual + 1 + 0.03 * len(hard), f"{name} took {taken:.1f} s against {usual:.1f} s"


def filtered_minutes(start_of, level_of=lambda _: 900):
    """Returns the day after the folder's last, with a filter at the end of each minute."""
    minutes = [
        readings(SENSORS, range(first, first + 60, 10), 40)
        + "".join(
            delete(sensor, start_of(first), first + 60, limit)
            for sensor in SENSORS
            for limit in [f"above {level_of(first)}", f"below -{level_of(first)}"]
        )
        for first in range(2 * DAYS * DAY, (2 * DAYS + 1) * DAY, 60)
    ]
    return ["".join(minutes[first : first + MINUTES_PER_BATCH]) for first in range(0, 1440, MINUTES_PER_BATCH)]


fill("dense", (readings(SENSORS, range(day * DAY, (day + 1) * DAY, 10), 40) for day in range(2 * DAYS)))
own_minutes, standing = filtered_minutes(lambda first: first), filtered_minutes(lambda _: 0)
compare("A standing filter", "dense", own_minutes, standing)

# The last file is cut short, and the summary ends before its period.
shutil.copytree("dense", "damaged")
name, first_time = listed_files("damaged")[-1][:2]
os.truncate(f"damaged/{name}", 100)
compare("A standing filter and a damaged file", "damaged", own_minutes, standing, period=["--until", first_time])

# None of these lines makes an earlier one needless, and one reading in ten is a spike that they match.
fill("spiky", (
    readings(SENSORS, range(day * DAY, (day + 1) * DAY, 20), 40) + readings(SENSORS, range(day * DAY + 10, (day + 1) * DAY, 180), 999)
    for day in range(2 * DAYS)
))
once = own_minutes + ["".join(delete(sensor, 0, 2 * DAYS * DAY, "above 900") for sensor in SENSORS)]
compare("A moving window", "spiky", once, filtered_minutes(lambda first: first % DAY))
compare("A rising limit", "spiky", once, filtered_minutes(lambda _: 0, lambda first: 900 + first % DAY / 1000))

# A stuck sensor's readings are all deleted by their value, in a folder that has many other sensors.
many = [f"s{number}" for number in range(1000)]
fill("wide", (readings(many, range(day * DAY, (day + 1) * DAY, 600 * 365 // DAYS), 40) for day in range(DAYS)))
stuck, spikes = readings(["new"], range(0, 500_000 * 30, 30), 999), delete("new", 0, 500_000 * 30, "above 900")
compare("Spikes in their own batch", "wide", [stuck, spikes], [stuck + spikes])

# The list is saved again for each file that's rewritten. Here there are many, and the spikes come at
# odd times, and correct some of the readings.
small_files = ["--file-size", "400K"]
fill("split", (readings(["new"], range(first, first + 3 * DAY, 30), 40) for first in range(0, 174 * DAY, 3 * DAY)), small_files)
stuck = readings(["new"], (tick * 30 + tick * tick % 7 for tick in range(500_000)), 999)
compare("Spikes among many files", "split", [stuck, spikes], [stuck + spikes], small_files)

os.mkdir("empty")
ticks = range(0, 10 * (1_000_000 if FULL_SIZE else 300_000), 10)
lines, singles = readings(["az"], ticks, 40), "".join(delete("az", tick, tick + 1) for tick in ticks[::10])
compare("Many deletes in a large batch", "empty", [lines, singles], [lines + singles])

# Deletes of every kind come between the readings, and reach back over earlier lines.
rounds = []
for tick in range(10, 150_000):
    sensor = SENSORS[tick % 3]
    rounds.append((
        readings(SENSORS, [tick], tick % 1000),
        delete("*", tick - 9, tick - 8) * (tick % 5 == 0)
        + delete(sensor, tick - 3, tick - 1)
        + "".join(delete(name, 0, tick + 1, "above 990") + delete(name, tick, tick + 1, "below 9") for name in SENSORS),
    ))
compare("Deletes between the readings", "empty", ["".join(part) for part in zip(*rounds)], ["".join(map("".join, rounds))])
