#!/usr/bin/env python3
"""Runs the built program, $PROGRAM, on 1,200 km of 12 m pipe with one valve, near the far end.

An argument gives another number of sections.
"""
import csv
import math
import os
import random
import subprocess
import sys

SECTIONS = int(sys.argv[1]) if len(sys.argv) > 1 else 100_000
rng = random.Random(1)


def write_tally(path, origin, slip, wave):
    """Returns the ids of the welds that the run saw."""
    features = [(f"W{n}", 12 * n, "weld") for n in range(SECTIONS) if rng.random() > 0.02]
    with open(path, "w") as file:
        file.write("id,distance,type\n")
        for name, at, kind in features + [("V", 12 * SECTIONS - 606, "valve")]:
            reading = origin + at * (1 + slip) + 0.004 * wave * math.sin(at / wave)
            file.write(f"{name},{reading + rng.gauss(0, 0.02):.3f},{kind}\n")
    return {name for name, _, _ in features}


in_both = write_tally("old.csv", 10, -0.003, 900) & write_tally("new.csv", 5000, 0.006, 1700)
command = [os.environ["PROGRAM"], "old.csv", "new.csv", "--csv", "welds"]
done = subprocess.run(command, capture_output=True, text=True, check=True)
assert done.stderr == "", done.stderr
welds = list(csv.DictReader(done.stdout.splitlines()))
assert all(row["old_id"] == row["new_id"] for row in welds), "a weld is matched wrongly"
assert len(welds) == len(in_both), (len(welds), len(in_both))
