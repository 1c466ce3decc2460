#!/usr/bin/env python3
"""Runs the built program on files of many blocks, with real locks and real kills, against a model."""
import fcntl
import os
import random
import subprocess
import time

PROGRAM = os.environ["PROGRAM"]
SENSORS = ["az.current", "el.bearing", "rotator.temp"]
BATCHES = 100
SECONDS_PER_BATCH = 3000
MARKER = f"last-batch.{BATCHES}"

rng, period_rng = random.Random(1), random.Random(2)
model = {sensor: {} for sensor in SENSORS}
stamps = [
    time.strftime("%Y-%m-%dT%H:%M:%S.000Z", time.gmtime(1_700_000_000 + second))
    for second in range(BATCHES * SECONDS_PER_BATCH + 10_000)
]


def make_batch(number):
    """Returns a batch of new readings, late ones and perhaps a deletion, and applies it to the model."""
    end = number * SECONDS_PER_BATCH
    seconds = list(range(end - SECONDS_PER_BATCH, end)) + [rng.randrange(end) for _ in range(300)]
    lines = [f"batch {number}"]
    for second in seconds:
        for sensor in rng.sample(SENSORS, 2):
            model[sensor][second] = number
            lines.append(f"reading {sensor} {stamps[second]} {number}")
    if number % 7 == 0:
        target, start = rng.choice(SENSORS + ["*"]), rng.randrange(end)
        until = start + rng.randrange(1, 9000)
        lines.append(f"delete {target} {stamps[start]} {stamps[until]}")
        for sensor in SENSORS if target == "*" else [target]:
            for second in range(start, until):
                model[sensor].pop(second, None)
    return "\n".join(lines) + "\nend\n"


def expected(sensors=SENSORS, first=0, until=len(stamps)):
    return "".join(
        f"{sensor} {stamps[second]} {value}\n"
        for sensor in sensors
        for second, value in sorted(model[sensor].items())
        if first <= second < until
    )


def check_a_period(last_batch):
    """Searches a period that may begin and end anywhere in a block or a file."""
    first = period_rng.randrange(last_batch * SECONDS_PER_BATCH)
    until = first + period_rng.choice([1, 50, 3000, 9000])
    sensor = period_rng.choice(SENSORS)
    period = ["--from", stamps[first], "--until", stamps[until]]
    assert output("search", "data", *period) == expected(SENSORS, first, until)
    assert output("search", "data", "--sensor", sensor, *period) == expected([sensor], first, until)


def start(*arguments):
    return subprocess.Popen(
        [PROGRAM, *arguments], stdin=subprocess.PIPE, stdout=subprocess.PIPE, text=True
    )


def output(*arguments):
    return subprocess.check_output([PROGRAM, *arguments], stdin=subprocess.DEVNULL, text=True)


def start_worker(last_batch):
    worker = start("work", "data", "--file-size", "4M", "--space", "40M", "--rate", "50M")
    assert worker.stdout.readline() == f"ready {last_batch}\n"
    return worker


def listed():
    return sorted(line.split()[0] for line in output("files", "data").splitlines())


def on_disk():
    return sorted(name for name in os.listdir("data") if name not in ("files.json", MARKER))


worker = start_worker(0)
for number in range(1, BATCHES + 1):
    worker.stdin.write(make_batch(number))
    worker.stdin.flush()
    assert worker.stdout.readline() == f"saved {number}\n"

    if number == 1:
        backup = open("data/00000001.readings", "rb")
        fcntl.flock(backup, fcntl.LOCK_SH)
    if number == 30:
        # Nobody reads this search's output until the end, so it stalls with its files held.
        slow_search, slow_expected = start("search", "data"), expected()
        first_line = slow_search.stdout.readline()
    if number % 12 == 0:
        worker.kill()
        worker.wait()
        worker = start_worker(number)
    if number % 3 == 0:
        check_a_period(number)
    if number % 20 == 0:
        assert output("search", "data") == expected()

worker.stdin.close()
assert worker.wait() == 0

replaced = set(on_disk()) - set(listed())
assert "00000001.readings" in replaced and len(replaced) > 1
assert first_line + slow_search.stdout.read() == slow_expected
assert slow_search.wait() == 0
backup.close()

assert output("work", "data") == f"ready {BATCHES}\n"
assert on_disk() == listed() and len(listed()) < 20
assert output("search", "data") == expected()

# One batch of a million readings, whose file is far larger than any buffer.
rows = [f"{sensor} {stamp} 1\n" for sensor in "abcd" for stamp in stamps[:250_000]]
worker = start("work", "large")
answers, _ = worker.communicate("batch 1\n" + "".join("reading " + row for row in rows) + "end\n")
assert answers == "ready 0\nsaved 1\n" and output("search", "large") == "".join(rows)

# With the allowance exactly full, deleting it all makes room, and strangers are left as they are.
full = str(os.path.getsize("large/00000001.readings"))
os.mkfifo("large/00000002.readings")
with open("large/00000003.readings", "w") as stranger:
    stranger.writelines(rows)
worker = start("work", "large/.", "--space", full)
answers, _ = worker.communicate(
    f"batch 2\ndelete * {stamps[0]} {stamps[250_000]}\nend\nbatch 3\nreading {rows[0]}end\n"
)
assert answers == "ready 1\nsaved 2\nsaved 3\n" and worker.returncode == 0
assert output("search", "large") == rows[0] and not os.path.exists("large/00000001.readings")
assert open("large/00000003.readings").readlines() == rows
