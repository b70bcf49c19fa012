#!/usr/bin/env python3
"""Runs the built program, $PROGRAM, on a 1,200 km line, and checks it against the true answer.

An argument gives another number of sections.
"""
import csv
import math
import os
import random
import subprocess
import sys
from fractions import Fraction

SECTIONS = int(sys.argv[1]) if len(sys.argv) > 1 else 100_000
rng = random.Random(1)
old_run, new_run = [], []  # (id, true distance, type, clock in minutes, depth)


def section_length():
    return rng.uniform(3, 11) if rng.random() < 0.02 else rng.gauss(12, 0.25)


def add_pits(name, old_start, new_start, length, is_replaced):
    # One section in 500 is badly corroded. New pipe corrodes where the old pipe had, as a trap.
    for k in range(300 if rng.random() < 0.002 else rng.randrange(4)):
        offset, clock, depth = rng.uniform(0, length), rng.randrange(720), rng.randrange(60)
        old_run.append((f"P{name}.{k}", old_start + offset, "corrosion", clock, depth))
        new_id = f"{'N' if is_replaced else 'P'}{name}.{k}"
        new_run.append((new_id, new_start + offset, "corrosion", clock, depth + 5))


def build_line():
    old_at, new_at = 0.0, 0.0
    for number in range(SECTIONS):
        old_run.append((f"W{number}", old_at, "weld", 0, 0))
        new_run.append((f"W{number}", new_at, "weld", 0, 0))
        length, extra = section_length(), 0
        is_replaced = number % 5000 == 2500
        if is_replaced:
            length, extra = 12, rng.choice([0, 2000])
            for offset in range(4, length + extra, 5):
                new_run.append((f"N{number}-{offset}", new_at + offset, "weld", 0, 0))
        add_pits(number, old_at, new_at, length, is_replaced)
        old_at += length
        new_at += length + extra


def write_tally(path, features, slip, wave):
    with open(path, "w") as file:
        file.write("id,distance,type,clock,depth\n")
        for name, at, kind, clock, depth in features:
            if kind == "weld" and rng.random() < 0.005:
                continue
            reading = at * (1 + slip) + 0.004 * wave * math.sin(at / wave) + rng.gauss(0, 0.01)
            hours, minutes = divmod((clock + rng.randint(-10, 10)) % 720, 60)
            file.write(f"{name},{reading:.3f},{kind},{hours}:{minutes:02},{depth}\n")


def listing(name, *options):
    command = [os.environ["PROGRAM"], "old.csv", "new.csv", "--csv", name, *options]
    done = subprocess.run(command, capture_output=True, text=True, check=True)
    assert done.stderr == "", done.stderr
    return list(csv.DictReader(done.stdout.splitlines()))


build_line()
write_tally("old.csv", old_run, -0.003, 900)
write_tally("new.csv", new_run, 0.006, 1700)

welds = listing("welds")
assert all(row["old_id"] == row["new_id"] for row in welds), "a weld is matched wrongly"
assert len(welds) > 0.98 * SECTIONS, len(welds)

paired, singles = listing("paired"), listing("new") + listing("unmatched")
for run, features in [("old", old_run), ("new", new_run)]:
    listed = [row[run + "_id"] for row in paired] + [r["id"] for r in singles if r["run"] == run]
    assert sorted(listed) == sorted(f[0] for f in features if f[2] == "corrosion"), run

assert not any(row["new_id"].startswith("N") for row in paired), "a pair is in replaced pipe"
right = sum(row["old_id"] == row["new_id"] for row in paired)
lasting = sum(f[0].startswith("P") for f in new_run)
print(f"{len(welds)} welds, {len(paired)} pairs, {right} right, of {lasting} lasting pits")
assert right > 0.98 * lasting


def is_due(depth, growth, head_start):
    """By the options that are passed below. A pit's years left round down to 5.0 from under 5.1."""
    rate = max(Fraction(math.ceil(Fraction(growth) / 7 * 100), 100), Fraction("0.5"))
    return (40 - 10 - Fraction(depth)) / rate - head_start < Fraction("5.1")


due = [("new", r["new_id"]) for r in paired if is_due(r["new_depth"], r["depth_change"], 0)]
for row in singles:
    if row["run"] == "new" and is_due(row["depth"], row["depth"], 0):
        due.append(("new", row["id"]))
    if row["run"] == "old" and row["reason"] != "replaced_pipe" and is_due(row["depth"], 0, 7):
        due.append(("old", row["id"]))

digs = listing("digs", "--years", "7", "--limit", "40")
assert sorted((row["run"], row["id"]) for row in digs) == sorted(due), "the wrong pits are listed"
placed = {(row["dig"], row["weld_id"]) for row in digs if row["weld_id"]}
assert len(placed) == len(dict(placed)) == len({weld for _, weld in placed}), "not a dig to a weld"
print(f"{len(digs)} pits in {digs[-1]['dig']} digs")

# An engineer puts every wrong pair right, and confirms many of the others.
gone = {(row["run"], row["id"]) for row in singles if row["reason"] == "replaced_pipe"}
wrong = [row["new_id"] for row in paired if row["old_id"] != row["new_id"]]
confirmed = [row["new_id"] for row in paired[::10]]
by_hand = [name for name in wrong + confirmed if ("old", name) not in gone]
corrected = listing("paired", *(f"--pair={name}={name}" for name in by_hand))
now_right = {row["new_id"] for row in corrected if row["old_id"] == row["new_id"]}
assert now_right >= set(by_hand), "a pair by hand is missing"
assert len(now_right) >= right + len(set(wrong) & set(by_hand)), "a right pair was lost"
print(f"{len(by_hand)} pairs by hand leave {len(corrected) - len(now_right)} wrong")
