#!/usr/bin/env python3
"""Runs a large, shuffled log through the built program, and checks it against a plain model.

The model works in exact fractions, a day at a time. Pass a number of cows to try another size.
"""

import csv
import os
import random
import subprocess
import sys
from collections import Counter
from datetime import date, datetime, time, timedelta
from fractions import Fraction
from pathlib import Path
from zoneinfo import ZoneInfo

sys.dont_write_bytecode = True
sys.path.insert(0, str(Path(__file__).resolve().parent.parent / "barn"))

import milk_report

COWS = int(sys.argv[1]) if len(sys.argv) > 1 else 120
ZONE = ZoneInfo("Europe/Amsterdam")
MAX_GAP_HOURS = 72
HOUR = 3600
DAY = timedelta(days=1)


def midnight(day):
    return int(datetime.combine(day, time(), ZONE).timestamp())


def local(seconds):
    return datetime.fromtimestamp(seconds, ZONE)


def year_of_visits(rng):
    """One cow's (seconds, grams, outcome), with some sick spells, long absences and dry periods."""
    now, end, hourly = midnight(date(2026, 1, 1)), midnight(date(2027, 1, 1)), rng.randint(800, 1800)
    visits, in_udder, sick_until = [], 0, 0
    while now < end:
        longest_hours = rng.choices([13, 50, 1500], [990, 9, 1])[0]
        wait = rng.randint(4 * HOUR, longest_hours * HOUR)
        now += wait
        if rng.random() < 0.01:
            sick_until = now + 48 * HOUR
        in_udder += min(wait, 24 * HOUR) * hourly // HOUR * (65 if now < sick_until else 100) // 100
        outcome = "interrupted" if rng.random() < 0.06 else "complete"
        grams = in_udder if outcome == "complete" else rng.randint(0, in_udder)
        in_udder -= grams
        visits.append((now, grams, outcome))
    return visits


def model(visits):
    """Returns each day's exact grams, and the days that are fully covered."""
    grams, seconds = Counter(), Counter()
    milkings = [index for index, (_, _, outcome) in enumerate(visits) if outcome == "complete"]
    for first, last in zip(milkings, milkings[1:]):
        start, end = visits[first][0], visits[last][0]
        if end - start > MAX_GAP_HOURS * HOUR:
            continue
        pooled = sum(amount for _, amount, _ in visits[first + 1 : last + 1])
        day = local(start).date()
        while midnight(day) < end:
            overlap = min(end, midnight(day + DAY)) - max(start, midnight(day))
            grams[day] += Fraction(pooled * overlap, end - start)
            seconds[day] += overlap
            day += DAY
    return grams, {day for day in seconds if seconds[day] == midnight(day + DAY) - midnight(day)}


def run(command):
    arguments = [command, "log.csv", "--zone", ZONE.key, "--max-gap", f"{MAX_GAP_HOURS}h"]
    return subprocess.check_output([os.environ["PROGRAM"], *arguments], text=True)


def check_totals(herd):
    """Returns the program's totals for the fully covered days."""
    rows = {cow: [] for cow in herd}
    for row in csv.DictReader(run("totals").splitlines()):
        rows[row["cow"]].append(row)

    full_days = {}
    for cow, visits in herd.items():
        assert sum(int(row["grams"]) for row in rows[cow]) == sum(grams for _, grams, _ in visits), cow
        exact, covered = model(visits)
        days = [(date.fromisoformat(row["date"]), int(row["grams"]), row["kind"]) for row in rows[cow] if row["date"]]
        assert [day for day, _, _ in days] == sorted(exact), cow
        for day, grams, kind in days:
            assert abs(grams - exact[day]) < 1, (cow, day)
            assert kind == ("full_day" if day in covered else "partial_day"), (cow, day)
        full_days[cow] = {day: grams for day, grams, _ in days if day in covered}
    return full_days


def flagged(totals):
    return {(drop.cow, drop.day.isoformat()) for drop in milk_report.flag_drops(totals)}


def check_warnings(log, full_days):
    old = flagged(milk_report.daily_totals((cow, ended_at, grams) for cow, ended_at, grams, _ in log))
    new = flagged(full_days)
    appear, vanish, stay, _cows, _milk = run("compare").split("\n\n")
    for section, expected in [(appear, new - old), (vanish, old - new), (stay, old & new)]:
        heading, _columns, *rows = section.splitlines()
        assert expected and [tuple(row.split()[:2]) for row in rows] == sorted(expected), heading


rng = random.Random(1)
herd = {f"cow{number}": year_of_visits(rng) for number in range(COWS)}
log = [(cow, local(at), grams, outcome) for cow, visits in herd.items() for at, grams, outcome in visits]
rng.shuffle(log)
with open("log.csv", "w") as file:
    file.write("cow,ended_at,grams,outcome\n")
    file.writelines(f"{cow},{at.isoformat()},{grams},{outcome}\n" for cow, at, grams, outcome in log)

check_warnings(log, check_totals(herd))
