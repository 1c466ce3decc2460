#!/usr/bin/env python3
"""Replaces a worker's folder on a real disk, by a link and by a move, in the middle of a merge."""
import os
import shutil
import subprocess
from pathlib import Path

from helpers import batch, output, readings, save, start_worker


def lines(number):
    return readings([f"s{sensor}" for sensor in range(50)], [number], number)


def contents(folder):
    return {file.name: file.read_bytes() for file in Path(folder).iterdir()}


for folder in ["link", "move"]:
    os.mkdir(f"{folder}.old" if folder == "link" else folder)
    if folder == "link":
        os.symlink("link.old", folder)
    first = start_worker(0, folder, "--rate", "3K", stderr=subprocess.PIPE)
    for number in range(1, 5):
        save(first, number, lines(number))

    # The merge of those four takes two seconds.
    shutil.copytree(folder, f"{folder}.new", ignore=shutil.ignore_patterns(".*"))
    if folder == "link":
        os.remove(folder)
        os.symlink("link.new", folder)
    else:
        os.rename(folder, "move.old")
        os.rename("move.new", folder)
    assert output("work", folder, text=batch(5, lines(5))) == "ready 4\nsaved 5\n"
    replacement = contents(folder)

    answers, errors = first.communicate(batch(6, lines(6)))
    assert (first.returncode, answers) == (3, "")
    assert errors == f'telemerge: "{folder}": this is no longer the folder that the worker started on\n'
    assert contents(folder) == replacement
    assert len(output("search", folder).splitlines()) == 5 * 50
    assert len(output("search", f"{folder}.old").splitlines()) == 4 * 50
