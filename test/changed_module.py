#!/usr/bin/env python3
"""Changes the old module's three days and its seven, in a copy of the built program.

Each time, a vanished warning has to be marked just if the changed function skips its day.
"""

import csv
import os
import random
import re
import shutil
import subprocess
from datetime import date, datetime, timedelta, timezone
from pathlib import Path

shutil.copy(os.environ["PROGRAM"], "main")
shutil.copytree(os.environ["PROGRAM"] + ".foreign", "main.foreign")
subprocess.check_call(["chmod", "-R", "u+w", "main.foreign"])
[shipped] = Path("main.foreign").glob("src.old_report.*/project/milk_report.py")
original = shipped.read_text()


def run(command):
    return subprocess.check_output(["./main", command, "log.csv", "--zone", "UTC", "--max-gap", "30h"], text=True)


def install(days, min_days):
    """Ships the module with these numbers, and returns its flagging function."""
    source = re.sub(r"(?m)^BASELINE_DAYS = \d+", f"BASELINE_DAYS = {days}", original)
    source = re.sub(r"(?m)^MIN_BASELINE_DAYS = \d+", f"MIN_BASELINE_DAYS = {min_days}", source)
    shipped.write_text(source)
    shutil.rmtree(shipped.parent / "__pycache__", ignore_errors=True)
    module = {}
    exec(source, module)
    return module["flag_drops"]


# Frequent gaps leave each cow with a patchwork of covered days.
rng = random.Random(1)
with open("log.csv", "w") as file:
    file.write("cow,ended_at,grams,outcome\n")
    for number in range(60):
        now = datetime(2027, 1, 1, tzinfo=timezone.utc)
        for _ in range(60):
            hours = 31 if rng.random() < 0.12 else rng.randint(6, 18)
            now += timedelta(hours=hours)
            file.write(f"cow{number},{now.isoformat()},{1000 * hours},complete\n")

full_days = {}
for row in csv.DictReader(run("totals").splitlines()):
    if row["kind"] == "full_day":
        full_days.setdefault(row["cow"], {})[date.fromisoformat(row["date"])] = int(row["grams"])

for numbers in [(7, 3), (7, 2), (7, 4), (6, 3), (8, 3), (1, 1), (14, 9)]:
    flag_drops = install(*numbers)
    seen = set()
    for row in run("compare").split("\n\n")[1].splitlines()[2:]:
        cow, day = row.split()[0], date.fromisoformat(row.split()[1])

        # A day that's judged at all is flagged if its total is below zero.
        is_judged = any(drop.day == day for drop in flag_drops({cow: {**full_days[cow], day: -1}}))
        expected = ["not covered"] if day not in full_days[cow] else [] if is_judged else ["not judged"]
        assert re.findall(r"not \w+", row) == expected, (numbers, row)
        seen.add(tuple(expected))

    assert len(seen) == 3, f"with {numbers}, the herd should have each kind of vanished warning"
