#!/usr/bin/env python3
"""Writes a survey to time the program on: load.py PROGRAM FOLDER [even|normal|varied]

It's the program's own sample of 8,000 wheels and 1,500 rails, with a rougher gauge.
  even    moves each point up or down by as much as 0.01 mm
  normal  moves each point both ways, with a standard deviation of 0.01 mm
  varied  is like even, and also gives each profile its own height, tilt and three more dents
"""
import glob
import math
import random
import subprocess
import sys

program, folder, kind = (sys.argv[1:] + ["even"])[:3]
subprocess.run([program, "sample", "--out", folder, "--wheels", "8000", "--rails", "1500"], check=True)
rng = random.Random(1)


def varied(points):
    lift, tilt = rng.uniform(-5, 5), rng.uniform(-0.01, 0.01)
    dents = [(rng.uniform(-30, 30), rng.uniform(6, 20), rng.uniform(-0.3, 0.3)) for _ in range(3)]
    return [
        (y, z + lift + tilt * y + sum(h * math.exp(-(((y - at) / w) ** 2)) for at, w, h in dents))
        for y, z in points
    ]


for path in sorted(glob.glob(f"{folder}/*/*.csv")):
    with open(path) as file:
        points = [tuple(map(float, line.split(","))) for line in list(file)[1:]]
    if kind == "varied":
        points = varied(points)
    if kind == "normal":
        points = [(rng.gauss(y, 0.01), rng.gauss(z, 0.01)) for y, z in points]
    else:
        points = [(y, z + rng.uniform(-0.01, 0.01)) for y, z in points]
    with open(path, "w") as file:
        file.write("y_mm,z_mm\n" + "".join(f"{y:.3f},{z:.3f}\n" for y, z in points))
