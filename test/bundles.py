#!/usr/bin/env python3
"""Checks `pairs` and `survey`, which take 64 rails at once, against `inspect`, which takes one.

Stet's own tests run vector code a lane at a time, so this is what tries the real instructions.
"""
import csv
import glob
import os
import random
import re
import subprocess

rng = random.Random(1)


def run(*arguments):
    command = [os.environ["PROGRAM"], *arguments]
    return subprocess.run(command, check=True, capture_output=True, text=True).stdout


def roughen(path):
    """Adds a gauge's noise to a profile, and tilts one in ten."""
    with open(path) as file:
        points = [tuple(map(float, line.split(","))) for line in list(file)[1:]]
    tilt = rng.uniform(-0.05, 0.05) if rng.random() < 0.1 else 0
    rows = [f"{y:.3f},{z + tilt * y + rng.gauss(0, 0.01):.3f}\n" for y, z in points]
    with open(path, "w") as file:
        file.write("y_mm,z_mm\n" + "".join(rows))


def extend(path, corners):
    """Carries a profile on from its end on the flange side, by each (across, up) in turn."""
    with open(path) as file:
        points = [tuple(map(float, line.split(","))) for line in list(file)[1:]]
    if points[0] < points[-1]:
        points.reverse()
    for across, up in corners:
        y, z = points[-1]
        points += [(y + across * i / 50, z + up * i / 50) for i in range(1, 51)]
    with open(path, "w") as file:
        file.write("y_mm,z_mm\n" + "".join(f"{y:.3f},{z:.3f}\n" for y, z in points))


def check(*options):
    rows = list(csv.DictReader(run("pairs", "fleet", *options).splitlines()))
    assert len(rows) == 39 * 137
    for row in rng.sample(rows, 150):
        files = f"fleet/wheels/{row['wheel']}.csv", f"fleet/rails/{row['rail']}.csv"
        assert run("inspect", *files, *options).endswith(
            f"Wear band: {row['rail_band_mm']} mm on the rail, {row['wheel_band_mm']} mm on the wheel\n"
            f"Longest jump: {row['jump_mm']} mm\n"
            f"Widest split: {row['split_mm']} mm\n"
            f"Verdict: {row['faults'].replace(' &', ',') or 'good'}\n"
        ), (row, options)

    report = run("survey", "fleet", *options).replace(",", "")
    headings = {"Narrow wear bands": "narrow", "Contact jumps": "jump", "Double contacts": "double"}
    for heading, fault in headings.items():
        weights = [int(row["traffic"]) for row in rows if fault in row["faults"]]
        found = f"{len(weights)} pairings? with traffic {sum(weights)} " if weights else "none"
        assert re.search(f"{heading}: {found}", report), (heading, options)


run("sample", "--out", "fleet", "--wheels", "40", "--rails", "140")
for path in sorted(glob.glob("fleet/*/*.csv")):
    roughen(path)

check()
check("--max-shift", "12", "--shift-step", "0.3")
check("--touch", "0.01", "--band", "4", "--jump", "3", "--split", "2.5")
check("--touch", "0.4", "--band", "30")
check("--jump-clear", "0.1")
check("--touch", "0.02", "--jump", "1", "--jump-clear", "0.75")
check("--jump-clear", "26")
check("--touch", "40", "--max-shift", "0")

# Each rail gets a ledge that's too deep for the rack, and some of the flanges reach it.
for path in sorted(glob.glob("fleet/rails/*.csv")):
    extend(path, [(0, -rng.uniform(25, 30)), (-60, 0)])
for path in sorted(glob.glob("fleet/wheels/*.csv")):
    extend(path, [(-5, -rng.uniform(0, 30))])

check()
