#!/usr/bin/env python3
"""Gives a month's log some milkings in the wrong years, as a reset clock or a typing mistake would.

Wherever they land, they mustn't add a day to the totals, or make a command much slower.
"""

import os
import random
import resource
import subprocess
from datetime import date, timedelta

COWS = [f"cow{number}" for number in range(120)]
MONTH = [
    f"{cow},{date(2027, 1, 1) + timedelta(days)}T{hour}:00:00Z,8000,complete\n"
    for cow in COWS
    for days in range(30)
    for hour in ["05", "13", "21"]
]
COMMANDS = ["totals", "compare", "morning", "morning --fallback"]


def cpu_seconds():
    usage = resource.getrusage(resource.RUSAGE_CHILDREN)
    return usage.ru_utime + usage.ru_stime


def run(command, strays):
    """Returns the output and the processor time, which a busy machine doesn't stretch."""
    log = ["cow,ended_at,grams,outcome\n", *MONTH]
    log += [f"{cow},{year:04}-01-01T05:00:00Z,8000,complete\n" for cow, year in strays]
    arguments = [os.environ["PROGRAM"], *command.split(), "-", "--zone", "Europe/Amsterdam"]
    start = cpu_seconds()
    output = subprocess.check_output(arguments, input="".join(log), text=True, timeout=60)
    return output, cpu_seconds() - start


def days_in(totals):
    return [row for row in totals.splitlines() if row.endswith("_day")]


rng = random.Random(1)
wrong_years = [*range(2, 2026, 2), *range(2030, 9999, 2)]  # No two are within 365 days.
kinds = {
    "a reset clock": [(cow, 1970) for cow in COWS],
    "one mistyped year": [(COWS[0], 9027)],
    "any years": [(cow, year) for cow in COWS for year in rng.sample(wrong_years, 3)],
}
for command in COMMANDS:
    clean_output, clean_seconds = run(command, [])
    for kind, strays in kinds.items():
        output, seconds = run(command, strays)
        assert seconds < 2 * clean_seconds + 1, f"{command} took {seconds:.1f} s with {kind}, and {clean_seconds:.1f} s without"
        if command == "totals":
            assert days_in(output) == days_in(clean_output), kind
