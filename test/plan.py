#!/usr/bin/env python3
"""Checks the built program's plans against a slow one, made from the CSV files and from `pairs`."""
import csv
import os
import random
import re
import shutil
import subprocess
from collections import defaultdict, namedtuple
from fractions import Fraction

Job = namedtuple("Job", "verb names depth cost is_worn is_due")


def run(*arguments):
    """Returns the rows that were printed, and the lines on standard error."""
    command = [os.environ["PROGRAM"], *map(str, arguments)]
    ran = subprocess.run(command, check=True, capture_output=True, text=True)
    return list(csv.DictReader(ran.stdout.splitlines())), ran.stderr.splitlines()


def read(path):
    with open(path) as file:
        return list(csv.DictReader(file))


def write(path, rows):
    with open(path, "w") as file:
        writer = csv.DictWriter(file, list(rows[0]))
        writer.writeheader()
        writer.writerows(rows)


def micrometers(text):
    return round(float(text) * 1000)


def surface(path, outward):
    """How far each cell's metal stands out, rounded outward. `outward` is 1 for up, or -1."""
    points = [(micrometers(row["y_mm"]), outward * micrometers(row["z_mm"])) for row in read(path)]
    found = defaultdict(list)
    for y, z in points:
        found[(y + 50) // 100].append(z)
    for (ay, az), (by, bz) in map(sorted, zip(points, points[1:])):
        for cell in range((ay + 50) // 100, (by + 50) // 100):
            z = az - (az - bz) * (cell * 100 + 50 - ay) // (by - ay)
            found[cell].append(z)
            found[cell + 1].append(z)
    return {cell: max(heights) for cell, heights in found.items()}


def cut(part, name, target, shift):
    outward, reach = (1, 250) if part == "rail" else (-1, 400 + 10 * shift)
    own, wanted = (surface(f"all/{part}s/{each}.csv", outward) for each in (name, target))
    excess = {n: own[n] - wanted[n] for n in own if n in wanted and abs(n) <= reach}
    return (max(excess.values()) if part == "rail" else excess[0]) - min(excess.values())


def spoil(path):
    """Leaves a profile with just one point, so that it's set aside."""
    write(path, [{"y_mm": 0, "z_mm": 0}])


def make_survey(rng):
    """Writes the survey s, and a copy, all, in which the targets are listed with no traffic."""
    for folder in "s", "all":
        shutil.rmtree(folder, ignore_errors=True)
    run("sample", "--out", "s", "--wheels", 20, "--rails", 12, "--seed", rng.randrange(10**6))
    for name in rng.sample(sorted(os.listdir("s/wheels")), rng.choice([0, 2, 6])):
        spoil(f"s/wheels/{name}")
    shutil.copytree("s", "all")
    lists = {}
    for part in "wheel", "rail":
        rows = lists[part] = read(f"s/{part}s.csv")
        axles = rng.sample([*"AABBCCDDEEFFGGHHII", "", "", "", ""], len(rows))
        unit = rng.choice([1, 1_000_000_000])
        for row, axle in zip(rows, axles):
            spare = rng.choice(["", "", "0.02", "0.3"])
            row.update(traffic=unit * rng.randrange(5), spare_mm=spare, axle=axle)
        write(f"s/{part}s.csv", rows)
        write(f"all/{part}s.csv", rows + [{"name": "target", "traffic": 0}])
        shutil.copy(f"s/target-{part}.csv", f"all/{part}s/target.csv")
        luck = rng.random()
        if luck < 0.2:
            os.remove(f"s/target-{part}.csv")
        elif luck < 0.4:
            spoil(f"s/target-{part}.csv")
    return lists


def has_target(part):
    return os.path.exists(f"s/target-{part}.csv") and len(read(f"s/target-{part}.csv")) > 1


def mark_due(rng, lists):
    for part, rows in lists.items():
        share = rng.choice([0.1, 0.4, 1])
        for row in rows:
            row["due"] = "yes" if rng.random() < share else rng.choice(["no", ""])
        write(f"s/{part}s.csv", rows)


class Fleet:
    """The profiles that are surveyed, which of their pairings are bad, and each part's target."""

    def __init__(self, lists, shift):
        pairs, _ = run("pairs", "all", "--max-shift", shift)
        self.bad = {(pair["wheel"], pair["rail"]) for pair in pairs if pair["faults"]}
        self.kept = {
            part: [row for row in rows if any(row["name"] == pair[part] for pair in pairs)]
            for part, rows in lists.items()
        }
        self.targets = {part: "target" if has_target(part) else self.stand_in(part) for part in lists}

    def stand_in(self, part):
        def met(wheel):
            return sum(row["traffic"] for row in self.kept["rail"] if (wheel, row["name"]) in self.bad)

        def borne(rail):
            return sum(row["traffic"] for row in self.kept["wheel"] if (row["name"], rail) in self.bad)

        return min((row["name"] for row in self.kept[part]), key=met if part == "wheel" else borne)

    def bad_traffic(self, jobs):
        """Counts everything again, with these jobs done."""
        done = {name for job in jobs for name in job.names}

        def shape(part, row):
            return self.targets[part] if row["name"] in done else row["name"]

        return sum(
            wheel["traffic"] * rail["traffic"]
            for wheel in self.kept["wheel"]
            for rail in self.kept["rail"]
            if (shape("wheel", wheel), shape("rail", rail)) in self.bad
        )

    def saving(self, done, job):
        return self.bad_traffic(done) - self.bad_traffic(done + [job])


def list_jobs(fleet, shift, turn_cost, pass_cost, pass_depth):
    jobs = []
    for part in "wheel", "rail":
        groups = defaultdict(list)
        for row in fleet.kept[part]:
            groups[part == "wheel" and row["axle"] or row["name"]].append(row)
        for rows in groups.values():
            names = [row["name"] for row in rows]
            depth = max(cut(part, name, fleet.targets[part], shift) for name in names)
            passes = max(1, -(-depth // pass_depth))
            verb, cost = ("turn", turn_cost) if part == "wheel" else ("grind", passes * pass_cost)
            is_worn = any(row["spare_mm"] and depth > micrometers(row["spare_mm"]) for row in rows)
            is_due = any(row.get("due") == "yes" for row in rows)
            jobs.append(Job(verb, names, depth, cost, is_worn, is_due))
    return jobs


def rank(fleet, jobs, budget):
    ranked = []

    def can_do(job):
        fits = sum(each.cost for each in ranked) + job.cost <= budget
        return not job.is_worn and fits and fleet.saving(ranked, job) > 0

    helpful = [job for job in jobs if fleet.saving([], job) > 0]
    for job in helpful:
        if job.is_due and can_do(job):
            ranked.append(job)
    while choices := [job for job in helpful if not job.is_due and can_do(job)]:
        ranked.append(max(choices, key=lambda job: Fraction(fleet.saving(ranked, job), job.cost)))
    return ranked


def plan_rows(fleet, jobs, ranked):
    def work(job):
        return [*(job.names + [""])[:2], job.depth]

    rows = []
    for i, job in enumerate(ranked):
        saves, left = fleet.saving(ranked[:i], job), fleet.bad_traffic(ranked[: i + 1])
        rows.append([i + 1, job.verb, *work(job), job.cost, saves, left])
    for job in jobs:
        if job.is_worn and (saves := fleet.saving([], job)) > 0:
            rows.append(["", f"too worn to {job.verb}", *work(job), "", saves, ""])
    return [[str(cell) for cell in row] for row in rows]


def stand_in_warnings(fleet):
    return [
        f"no target for {part}s: cuts are to the shape of {name}"
        for part, name in fleet.targets.items()
        if name != "target"
    ]


def mate_warnings(wheels, ranked):
    """The lathe cuts every wheel that's listed on the axle, so any that a job leaves out is named."""
    axle_of = {row["name"]: row["axle"] for row in wheels}
    return [
        f"unchecked mate: turning {job.names[0]} also cuts {other}, which is set aside"
        for job in ranked
        if job.verb == "turn" and axle_of[job.names[0]]
        for other, axle in axle_of.items()
        if axle == axle_of[job.names[0]] and other not in job.names
    ]


def due_warnings(jobs, ranked, money):
    warnings = []
    for job in (job for job in jobs if job.is_due):
        if job in ranked:
            money -= job.cost
            continue
        why = "too worn" if job.is_worn else "over the budget" if job.cost > money else "doesn't help"
        warnings.append(f"due but not ranked: {job.verb} {' and '.join(job.names)}: {why}")
    return warnings


def slow_plan(lists, shift, turn_cost, pass_cost, pass_depth, budget):
    """Returns the rows, and the warnings that follow the lines for what's set aside."""
    fleet = Fleet(lists, shift)
    jobs = list_jobs(fleet, shift, turn_cost, pass_cost, pass_depth)
    ranked = rank(fleet, jobs, budget)
    warnings = stand_in_warnings(fleet) + mate_warnings(lists["wheel"], ranked)
    return plan_rows(fleet, jobs, ranked), warnings + due_warnings(jobs, ranked, budget)


def forgotten(lists, plan, logged):
    """The profiles marked due that are neither ranked, set aside nor named as having no rank."""
    named = {row[cell] for row in plan if row["rank"] for cell in ("name", "mate")}
    for line in logged:
        if line.startswith(("set aside", "due but not ranked")):
            named |= set(re.findall(r"[WR]\d+", line))
    return {row["name"] for rows in lists.values() for row in rows if row.get("due") == "yes"} - named


seen, warned = set(), set()
for seed in range(int(os.environ.get("SURVEYS", 20))):
    rng = random.Random(seed)
    lists = make_survey(rng)
    shift, turn_cost, pass_cost = rng.choice([0, 3, 5, 8]), rng.randint(1, 4), rng.randint(1, 3)
    pass_depth, budget = rng.choice([1, 150, 200, 5000]), rng.choice([None, rng.randrange(20)])
    options = ["--max-shift", shift, "--turn-cost", turn_cost, "--pass-cost", pass_cost]
    options += ["--pass-depth", pass_depth / 1000] + ([] if budget is None else ["--budget", budget])

    money = float("inf") if budget is None else budget
    _, set_aside = run("pairs", "s", "--max-shift", shift)
    for has_due in False, True:
        if has_due:
            mark_due(rng, lists)
        plan, logged = run("plan", "s", *options)
        printed = [list({**row, "cut_mm": str(micrometers(row["cut_mm"]))}.values()) for row in plan]
        expected, warnings = slow_plan(lists, shift, turn_cost, pass_cost, pass_depth, money)
        assert printed == expected, (seed, has_due)
        assert not (lost := forgotten(lists, plan, logged)), (seed, sorted(lost))
        assert logged == set_aside + warnings, (seed, has_due, logged, warnings)
        warned |= {re.sub(r"[WR]\d+", "NAME", line) for line in warnings}
        seen |= {(row["job"], row["mate"] != "", has_due) for row in plan}

assert len(seen) == 12, ("some kind of row never came up", seen)
assert len(warned) == 12, ("some kind of warning never came up", warned)
