#!/usr/bin/env python3
"""Replaces a worker's folder on a real disk, by a link and by a move, in the middle of a merge."""
import os
import shutil
import subprocess
from pathlib import Path

PROGRAM = os.environ["PROGRAM"]


def batch(number):
    lines = (f"reading s{sensor} 2026-01-01T00:00:0{number}Z {number}\n" for sensor in range(50))
    return f"batch {number}\n{''.join(lines)}end\n"


def contents(folder):
    return {file.name: file.read_bytes() for file in Path(folder).iterdir()}


for folder in ["link", "move"]:
    os.mkdir(f"{folder}.old" if folder == "link" else folder)
    if folder == "link":
        os.symlink("link.old", folder)
    pipes = dict(stdin=subprocess.PIPE, stdout=subprocess.PIPE, stderr=subprocess.PIPE, text=True)
    first = subprocess.Popen([PROGRAM, "work", folder, "--rate", "3K"], **pipes)
    assert first.stdout.readline() == "ready 0\n"
    for number in range(1, 5):
        first.stdin.write(batch(number))
        first.stdin.flush()
        assert first.stdout.readline() == f"saved {number}\n"

    # The merge of those four takes two seconds.
    shutil.copytree(folder, f"{folder}.new", ignore=shutil.ignore_patterns(".*"))
    if folder == "link":
        os.remove(folder)
        os.symlink("link.new", folder)
    else:
        os.rename(folder, "move.old")
        os.rename("move.new", folder)
    assert subprocess.check_output([PROGRAM, "work", folder], input=batch(5), text=True) == "ready 4\nsaved 5\n"
    replacement = contents(folder)

    answers, errors = first.communicate(batch(6))
    assert (first.returncode, answers) == (3, "")
    assert errors == f'telemerge: "{folder}": this is no longer the folder that the worker started on\n'
    assert contents(folder) == replacement
    assert len(subprocess.check_output([PROGRAM, "search", folder]).splitlines()) == 5 * 50
    assert len(subprocess.check_output([PROGRAM, "search", f"{folder}.old"]).splitlines()) == 4 * 50
