#!/usr/bin/env python3
"""Checks the built program's gaps against exact fractions, starting from the CSV files."""
import csv
import math
import os
import subprocess
from collections import defaultdict
from fractions import Fraction


def run(*arguments):
    command = [os.environ["PROGRAM"], *arguments]
    return subprocess.run(command, check=True, capture_output=True, text=True).stdout


def micrometers(text):
    return int(Fraction(text) * 1000)


def cell_at(y):
    return (y + 50) // 100


class Outline:
    """Points joined by straight lines. The side of a rail's head may be upright or undercut."""

    def __init__(self, path):
        with open(path) as file:
            rows = csv.DictReader(file)
            self.points = [(micrometers(row["y_mm"]), micrometers(row["z_mm"])) for row in rows]
        self.lines_in = defaultdict(list)
        for line in map(sorted, zip(self.points, self.points[1:])):
            for cell in range(cell_at(line[0][0]), cell_at(line[1][0]) + 1):
                self.lines_in[cell].append(line)

    def heights(self, y):
        return [
            az + Fraction(bz - az, by - ay) * (y - ay)
            for (ay, az), (by, bz) in self.lines_in.get(cell_at(y), [])
            if ay <= y <= by and ay < by
        ]

    def cells(self):
        found = {n: self.heights(n * 100 - 50) + self.heights(n * 100 + 50) for n in self.lines_in}
        for y, z in self.points:
            found[cell_at(y)].append(z)
        return found


def check(wheel_path, rail_path):
    wheel, rail = Outline(wheel_path), Outline(rail_path)
    above = {n: math.floor(min(heights)) for n, heights in wheel.cells().items()}
    below = {n: math.ceil(max(heights)) for n, heights in rail.cells().items()}
    rows = run("inspect", wheel_path, rail_path, "--max-shift", "12", "--shift-step", "1.5")
    rows = [row.split() for row in rows.split("\n\n")[0].splitlines()[1:]]
    assert [micrometers(row[0]) for row in rows] == list(range(-12000, 12001, 1500))

    for shift, gap, on_rail, on_wheel, _ in rows:
        shift, gap = micrometers(shift), int(gap)
        expected, cell = min((above[n - shift // 100] - below[n], n) for n in below)
        assert (gap, micrometers(on_rail)) == (expected, cell * 100), (wheel_path, rail_path, shift)
        assert micrometers(on_wheel) == cell * 100 - shift

        # Two outlines are nearest at a corner of one of them. This doesn't use the cells at all.
        gaps = [over - z for y, z in rail.points for over in wheel.heights(y - shift)]
        gaps += [z - under for y, z in wheel.points for under in rail.heights(y + shift)]
        clearance = min(gaps) - gap
        assert clearance >= 0, "the wheel passes through the rail"
        is_on_tread = cell * 100 > -25000
        assert clearance <= (30 if is_on_tread else 300), ("the wheel hovers", float(clearance))


run("sample", "--out", "survey")
check("survey/target-wheel.csv", "survey/target-rail.csv")
for wheel_name, rail_name in [("W22", "R09"), ("W11", "R04"), ("W14", "R04"), ("W01", "R01")]:
    check(f"survey/wheels/{wheel_name}.csv", f"survey/rails/{rail_name}.csv")
