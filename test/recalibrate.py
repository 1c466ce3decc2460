#!/usr/bin/env python3
"""Corrects two million readings within a --space that has no room for both of their values."""
from helpers import batch, listed_readings, output, readings

BATCHES, READINGS = 200, 10_000


def send_all(first, sensor, value, exit_code=0):
    """Sends a value for each of the times, and returns the first word of each answer."""
    periods = (range(part * READINGS * 10, (part + 1) * READINGS * 10, 10) for part in range(BATCHES))
    text = "".join(batch(number, readings([sensor], seconds, value)) for number, seconds in enumerate(periods, first))
    answers = output("work", "data", "--space", "100M", text=text, exit_code=exit_code, timeout=60)
    return [line.split()[0] for line in answers.splitlines()[1:]]


assert send_all(1, "az", 40) == send_all(201, "az", 41) == ["saved"] * BATCHES
assert output("summary", "data", "--every", "99999999", timeout=60).split()[2:] == ["2000000", "41", "41", "41"]

# New readings get all of the space but the quarter that's kept for merging.
saved = send_all(401, "el", 1, exit_code=1).count("saved")
files = output("files", "data")
assert saved == 127 and listed_readings("data") == (BATCHES + saved) * READINGS
assert send_all(601, "dome", 1, exit_code=1) == ["refused"] * BATCHES and output("files", "data") == files
