"""What the scripts share: the lines that a sender writes, and ways to run the built program."""
import os
import subprocess
import time
from fractions import Fraction
from functools import cache

PROGRAM = os.environ["PROGRAM"]
HOUR, DAY = 3600, 86_400


@cache
def date(day):
    return time.strftime("%Y-%m-%d", time.gmtime(1_672_531_200 + day * DAY))


def stamp(second):
    """Returns a time as the program prints it. Seconds are counted from the start of 2023."""
    return f"{date(second // DAY)}T{second % DAY // HOUR:02}:{second % HOUR // 60:02}:{second % 60:02}.000Z"


def row(sensor, second, value):
    """Returns what a search prints for a reading."""
    return f"{sensor} {stamp(second)} {value}\n"


def reading(sensor, second, value):
    return "reading " + row(sensor, second, value)


def readings(sensors, seconds, value):
    return "".join(f"reading {sensor} {at} {value}\n" for at in map(stamp, seconds) for sensor in sensors)


def delete(sensor, first, until, limit=""):
    return f"delete {sensor} {stamp(first)} {stamp(until)} {limit}".rstrip() + "\n"


def condense(until):
    return f"condense {stamp(until)}\n"


def batch(number, lines):
    return f"batch {number}\n{lines}end\n"


def start(*arguments, stdin=subprocess.PIPE, stderr=None):
    return subprocess.Popen([PROGRAM, *arguments], stdin=stdin, stdout=subprocess.PIPE, stderr=stderr, text=True)


def start_worker(last_batch, *arguments, **streams):
    worker = start("work", *arguments, **streams)
    assert worker.stdout.readline() == f"ready {last_batch}\n"
    return worker


def send(worker, number, lines):
    """Sends a batch, and returns the worker's answer."""
    worker.stdin.write(batch(number, lines))
    worker.stdin.flush()
    return worker.stdout.readline()


def save(worker, number, lines):
    assert send(worker, number, lines) == f"saved {number}\n"


def kill(worker):
    worker.kill()
    worker.wait()


def output(*arguments, text="", exit_code=0, timeout=None):
    """Runs a command to its end, with the text as its input. It mustn't report anything."""
    done = subprocess.run([PROGRAM, *arguments], input=text, capture_output=True, text=True, timeout=timeout)
    assert (done.returncode, done.stderr) == (exit_code, ""), (done.returncode, done.stderr)
    return done.stdout


def listed_files(folder):
    """Returns the columns that `files` prints for each file."""
    return [line.split() for line in output("files", folder).splitlines()]


def listed_readings(folder):
    return sum(int(columns[3]) for columns in listed_files(folder))


def check_summary(folder, model, hours, *options):
    """Compares a summary with exact fractions, and returns it. The model maps (sensor, second) to a value."""
    steps = {}
    for (sensor, second), value in model.items():
        steps.setdefault((sensor, second - second % (hours * HOUR)), []).append(value)
    expected = [
        [sensor, stamp(second), len(values), min(values), max(values), float(sum(map(Fraction, values)) / len(values))]
        for (sensor, second), values in sorted(steps.items())
    ]
    text = output("summary", folder, "--every", str(hours), *options)
    assert [columns[:2] + list(map(float, columns[2:])) for columns in map(str.split, text.splitlines())] == expected
    return text
