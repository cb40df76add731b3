#!/usr/bin/env python3
"""Runs a large, shuffled log through the built program, and checks it against a plain model.

The model works in exact fractions, a day at a time. Pass a number of cows to try another size.
"""

import csv
import math
import os
import random
import subprocess
import sys
from collections import Counter, namedtuple
from datetime import date, datetime, time, timedelta
from fractions import Fraction
from itertools import count
from pathlib import Path
from zoneinfo import ZoneInfo

sys.dont_write_bytecode = True
sys.path.insert(0, str(Path(__file__).resolve().parent.parent / "barn"))

import milk_report

COWS = int(sys.argv[1]) if len(sys.argv) > 1 else 120
SHORT_STAYS = 200  # In a whole year, nearly every cow is flagged by both sets of totals.
ZONE = ZoneInfo("Europe/Amsterdam")
MAX_GAP_HOURS = 72
HOUR = 3600
DAY = timedelta(days=1)
KINDS = {
    "full_day": "on fully covered days",
    "partial_day": "on partly covered days",
    "unassigned_no_start": "unassigned, up to a cow's first complete milking",
    "unassigned_no_end": "unassigned, with no complete milking after it",
    "unassigned_long_gap": "unassigned, after a gap longer than --max-gap",
    "unassigned_away": "unassigned, after time away",
}

Interval = namedtuple("Interval", "start end grams")
Production = namedtuple("Production", "intervals remainders")

# What the model and the program each get. `herd` has each cow's visits, `away` the dates that she
# left on, and `files` the arguments that name the same in the files that were written.
Records = namedtuple("Records", "herd away files")


def midnight(day):
    return int(datetime.combine(day, time(), ZONE).timestamp())


def local(seconds):
    return datetime.fromtimestamp(seconds, ZONE)


def visits_between(first_day, last_day, rng):
    """One cow's (seconds, grams, outcome), with some sick spells, long absences and dry periods."""
    now, end, hourly = midnight(first_day), midnight(last_day + DAY), rng.randint(800, 1800)
    visits, in_udder, sick_until = [], 0, 0
    while now < end:
        longest_hours = rng.choices([13, 50, 1500], [990, 9, 1])[0]
        wait = rng.randint(4 * HOUR, longest_hours * HOUR)
        now += wait
        if rng.random() < 0.01:
            sick_until = now + 48 * HOUR
        in_udder += min(wait, 24 * HOUR) * hourly // HOUR * (65 if now < sick_until else 100) // 100
        outcome = "interrupted" if rng.random() < 0.06 else "complete"
        grams = in_udder if outcome == "complete" else rng.randint(0, in_udder)
        in_udder -= grams
        visits.append((now, grams, outcome))
    return visits


def collected(visits):
    return sum(grams for _, grams, _ in visits)


def departures_of(visits, rng):
    """Some of the dates that she went missing on, her last among them, and a few that mean little."""
    dates = [local(at).date() for at, _, _ in visits]
    last_days = [day for day, after in zip(dates, dates[1:] + [date.max]) if after - day > DAY]
    strays = [rng.choice(dates) + rng.randint(-3, 3) * DAY for _ in range(rng.randrange(3))]
    return [day for day in last_days if rng.random() < 0.6] + strays


def spans_time_away(start, end, left_on):
    first, last = local(start).date(), local(end).date()
    return any(first <= day < last for day in left_on)


def production_of(visits, left_on):
    """Parts her milk into the intervals that are spread, and the remainders."""
    intervals = []
    milkings = [index for index, (_, _, outcome) in enumerate(visits) if outcome == "complete"]
    remainders = {
        "unassigned_no_start": collected(visits[: milkings[0] + 1] if milkings else []),
        "unassigned_no_end": collected(visits[milkings[-1] + 1 :] if milkings else visits),
        "unassigned_long_gap": 0,
        "unassigned_away": 0,
    }
    for first, last in zip(milkings, milkings[1:]):
        start, end = visits[first][0], visits[last][0]
        pooled = collected(visits[first + 1 : last + 1])
        if spans_time_away(start, end, left_on):
            remainders["unassigned_away"] += pooled
        elif end - start > MAX_GAP_HOURS * HOUR:
            remainders["unassigned_long_gap"] += pooled
        else:
            intervals.append(Interval(start, end, pooled))
    return Production(intervals, remainders)


def spread_intervals(herd, away):
    return {cow: production_of(visits, away.get(cow, [])).intervals for cow, visits in herd.items()}


def overlaps(start, end):
    """Each day that has some of that time, with how many seconds of it."""
    day = local(start).date()
    while midnight(day) < end:
        yield day, min(end, midnight(day + DAY)) - max(start, midnight(day))
        day += DAY


def exact_days(intervals):
    totals = Counter()
    for start, end, grams in intervals:
        for day, seconds in overlaps(start, end):
            totals[day] += Fraction(grams * seconds, end - start)
    return totals


def whole_gram_days(intervals):
    """Her days, with each interval's running total rounded down at each midnight."""
    totals = Counter()
    for start, end, grams in intervals:
        elapsed, made = 0, 0
        for day, seconds in overlaps(start, end):
            elapsed += seconds
            before, made = made, grams * elapsed // (end - start)
            totals[day] += made - before
    return totals


def covered_seconds(intervals):
    totals = Counter()
    for start, end, _ in intervals:
        for day, seconds in overlaps(start, end):
            totals[day] += seconds
    return totals


def fully_covered(seconds):
    return {day for day in seconds if seconds[day] == midnight(day + DAY) - midnight(day)}


def long_interval_note(intervals, day):
    day_start, day_end = midnight(day), midnight(day + DAY)
    longest = max(end - start for start, end, _ in intervals if start < day_end and day_start < end)
    return f"{longest // HOUR}h interval" if longest > 24 * HOUR else ""


def run(command, records, *options):
    arguments = [command, *records.files, "--zone", ZONE.key, "--max-gap", f"{MAX_GAP_HOURS}h", *options]
    return subprocess.check_output([os.environ["PROGRAM"], *arguments], text=True)


def check_totals(records):
    """Returns the program's totals for the fully covered days, and its grams of each kind."""
    herd, away = records.herd, records.away
    sheet = list(csv.DictReader(run("totals", records).splitlines()))
    assert sheet == sorted(sheet, key=lambda row: row["cow"])

    rows, by_kind = {cow: [] for cow in herd}, Counter()
    for row in sheet:
        rows[row["cow"]].append(row)
        by_kind[row["kind"]] += int(row["grams"])

    full_days = {}
    for cow, visits in herd.items():
        assert sum(int(row["grams"]) for row in rows[cow]) == collected(visits), cow
        intervals, remainders = production_of(visits, away.get(cow, []))
        exact, covered = exact_days(intervals), fully_covered(covered_seconds(intervals))
        undated = [(row["kind"], int(row["grams"])) for row in rows[cow] if not row["date"]]
        assert undated == [(kind, grams) for kind, grams in remainders.items() if grams], cow
        days = [(date.fromisoformat(row["date"]), int(row["grams"]), row["kind"]) for row in rows[cow] if row["date"]]
        assert [day for day, _, _ in days] == sorted(exact), cow
        for day, grams, kind in days:
            assert abs(grams - exact[day]) < 1, (cow, day)
            assert kind == ("full_day" if day in covered else "partial_day"), (cow, day)
        full_days[cow] = {day: grams for day, grams, _ in days if day in covered}
    return full_days, by_kind


def in_grams(amount, if_missing=""):
    return if_missing if amount is None else f"{amount:,} g"


def table(rows, right_columns=()):
    """Lines up the cells, with those columns to the right and the others to the left."""
    widths = [max(map(len, column)) for column in zip(*rows)]
    pads = [str.rjust if index in right_columns else str.ljust for index in range(len(widths))]
    return ["  ".join(pad(cell, width) for pad, cell, width in zip(pads, row, widths)).rstrip() for row in rows]


class Verdict:
    """A set of totals, and the usual yield for each (cow, day) that the old function flags in it."""

    def __init__(self, totals):
        self.totals = totals
        self.usual = {(drop.cow, drop.day): drop.usual_grams for drop in milk_report.flag_drops(totals)}
        self.flagged = set(self.usual)

    def judges(self, cow, day):
        """Whether the old function would flag the day if its total were low enough."""
        nearby = {each: grams for each, grams in self.totals[cow].items() if day - 30 * DAY < each < day}
        drops = milk_report.flag_drops({cow: {**nearby, day: -1}})
        return day in self.totals[cow] and any(drop.day == day for drop in drops)

    def cells(self, cow, day, if_missing):
        return [in_grams(self.totals[cow].get(day), if_missing), in_grams(self.usual.get((cow, day)))]


def warning_section(change, days, old, new, notes):
    assert days, f"the herd should have warnings that {change}"
    rows = [["cow", "date", "midnight", "usual", "spread", "usual", "note" if days & notes.keys() else ""]]
    for cow, day in sorted(days):
        cells = [*old.cells(cow, day, "no visit"), *new.cells(cow, day, "not covered")]
        rows.append([cow, str(day), *cells, notes.get((cow, day), "")])
    return [f"Warnings that {change}: {len(days)}", *table(rows, right_columns=range(2, 6))]


def cow_section(old, new, unjudged):
    by_old = {cow for cow, day in old.flagged - unjudged if day in new.totals[cow]}
    by_new = {cow for cow, _ in new.flagged}
    lists = {
        "only by spread totals": by_new - by_old,
        "only by midnight totals": by_old - by_new,
        "by both": by_old & by_new,
        "not judged by spread totals": {cow for cow, _ in unjudged},
    }
    assert all(lists.values()), "the herd should have a cow for each list"
    rows = [[f"  {label}", ", ".join(sorted(cows))] for label, cows in lists.items()]
    return ["Cows flagged on fully covered days", *table(rows)]


def milk_section(herd, by_kind, away):
    kinds = [kind for kind in KINDS if away or kind != "unassigned_away"]
    assert all(by_kind[kind] for kind in kinds), "the herd should have milk of each kind"
    rows = [["Milk collected", in_grams(sum(map(collected, herd.values())))]]
    rows += [[f"  {KINDS[kind]}", in_grams(by_kind[kind])] for kind in kinds]
    return table(rows, right_columns=[1])


def midnight_verdict(herd):
    by_date = {cow: Counter() for cow in herd}
    for cow, visits in herd.items():
        for at, grams, _ in visits:
            by_date[cow][local(at).date()] += grams
    return Verdict(by_date)


def check_totals_and_report(records):
    """Checks every row of `totals`, and then every line that `compare` prints."""
    herd, away = records.herd, records.away
    full_days, by_kind = check_totals(records)
    old, new = midnight_verdict(herd), Verdict(full_days)
    vanished = old.flagged - new.flagged
    unjudged = {(cow, day) for cow, day in vanished if day in full_days[cow] and not new.judges(cow, day)}
    notes = dict.fromkeys(unjudged, "not judged")
    intervals = spread_intervals(herd, away)
    for cow, day in new.flagged:
        if note := long_interval_note(intervals[cow], day):
            notes[cow, day] = note
    expected = [
        warning_section("appear", new.flagged - old.flagged, old, new, notes),
        warning_section("vanish", vanished, old, new, notes),
        warning_section("stay", old.flagged & new.flagged, old, new, notes),
        ["A long interval may be a dry period or a hole in the log. See --max-gap."],
        cow_section(old, new, unjudged),
        milk_section(herd, by_kind, away),
    ]
    for section, expected_lines in zip(run("compare", records).split("\n\n"), expected, strict=True):
        for line, expected_line in zip(section.splitlines(), expected_lines, strict=True):
            assert line == expected_line, (line, expected_line)


def waiting(visits, now):
    """The seconds since her last complete milking, and her cells in either table."""
    last = max((at for at, _, outcome in visits if outcome == "complete"), default=-math.inf)
    attempts = sum(at > last for at, _, _ in visits)
    return now - last, ["never" if last == -math.inf else f"{(now - last) // HOUR}h", str(attempts)]


def has_slowed(yesterday, grams, seconds, covered):
    if yesterday in covered or not seconds[yesterday] or not seconds[yesterday - DAY]:
        return False
    rate, earlier_rate = (Fraction(grams[day], seconds[day]) for day in [yesterday, yesterday - DAY])
    return earlier_rate - rate > earlier_rate / 5


def morning_groups(herd, away, now, overdue_hours, fallback):
    """Returns each group's (sort key, cells), for visits that all end by `now`."""
    today = local(now).date()
    intervals = spread_intervals(herd, away)
    full_days, in_doubt = {}, set()
    for cow in herd:
        grams, seconds = whole_gram_days(intervals[cow]), covered_seconds(intervals[cow])
        covered = fully_covered(seconds)
        full_days[cow] = {day: grams[day] for day in covered}
        recent_totals = [grams[day] for day in [today - 2 * DAY, today - DAY] if day in covered]
        if has_slowed(today - DAY, grams, seconds, covered) or recent_totals[-1:] == [0]:
            in_doubt.add(cow)

    spread = Verdict(full_days)
    flagged_by = dict.fromkeys(spread.flagged, spread)
    if fallback:
        old = midnight_verdict(herd)
        unjudged = {(cow, day) for cow, day in old.flagged if not spread.judges(cow, day)}
        # Whatever the midnight totals say, a day that isn't fully covered is never a drop.
        flagged_by |= {(cow, day): old for cow, day in unjudged if day in spread.totals[cow]}

    groups = {title: [] for title in ["Dropping", "Overdue", "Not judged", "Away", "Fine"]}
    for cow, visits in herd.items():
        left_on, recent = away.get(cow, []), [today - 2 * DAY, today - DAY]
        flagged = [day for day in recent if (cow, day) in flagged_by]
        seconds, cells = waiting(visits, now)
        if any(day < today and all(local(at).date() <= day for at, _, _ in visits) for day in left_on):
            groups["Away"].append((0, [cow]))
        elif flagged:
            day = flagged[-1]
            verdict = flagged_by[cow, day]
            down = math.floor(100 - Fraction(100 * verdict.totals[cow][day], verdict.usual[cow, day]))
            days = next(back for back in count() if (cow, day - back * DAY) not in flagged_by)
            cells += [str(day), *verdict.cells(cow, day, ""), f"{down}%", str(days)]
            note = long_interval_note(intervals[cow], day) if verdict is spread else "midnight total"
            groups["Dropping"].append((-down, [cow, *cells, note]))
        elif seconds > overdue_hours * HOUR:
            groups["Overdue"].append((-seconds, [cow, *cells]))
        elif cow in in_doubt or not any(spread.judges(cow, day) for day in recent):
            groups["Not judged"].append((0, [cow]))
        else:
            groups["Fine"].append((0, [cow]))
    return groups


def check_morning(records, now, overdue_hours, fallback):
    """Checks every line that `morning` prints."""
    herd, away = records.herd, records.away
    seen = {cow: [visit for visit in visits if visit[0] <= now] for cow, visits in herd.items() if visits[0][0] <= now}
    expected = [f"Cows at {local(now):%Y-%m-%d %H:%M}: {len(seen)}"]
    for title, members in morning_groups(seen, away, now, overdue_hours, fallback).items():
        rows = [cells for _, cells in sorted(members)]
        assert rows, f"the herd should have a cow who is {title}"
        expected += ["", f"{title}: {len(rows)}"]
        header = ["cow", "waiting", "attempts"]
        if title == "Dropping":
            header += ["date", "spread", "usual", "down", "days", "note" if any(row[-1] for row in rows) else ""]
        if title in ("Dropping", "Overdue"):
            expected += table([header, *rows], right_columns=[1, 2, 4, 5, 6, 7])
        elif title != "Fine":
            expected.append(", ".join(cow for [cow] in rows))

    options = ["--at", local(now).isoformat(), "--overdue", f"{overdue_hours}h"] + ["--fallback"] * fallback
    output = run("morning", records, *options)
    for line, expected_line in zip(output.splitlines(), expected, strict=True):
        assert line == expected_line, (line, expected_line)
    return output


def draw_herd(rng):
    herd = {f"cow{number}": visits_between(date(2026, 1, 1), date(2026, 12, 31), rng) for number in range(COWS)}
    for number in range(SHORT_STAYS):
        arrival = date(2026, 1, 1) + rng.randrange(365) * DAY
        herd[f"guest{number}"] = visits_between(arrival, arrival + rng.randrange(12) * DAY, rng)

    # Some cows give nothing for up to three weeks, which end around the morning list of 26 October.
    for number in range(COWS // 6):
        first, last = midnight(date(2026, 10, 5) + number * DAY), midnight(date(2026, 10, 24) + number % 4 * DAY)
        cow = f"cow{number}"
        herd[cow] = [(at, 0 if first <= at < last else grams, outcome) for at, grams, outcome in herd[cow]]
    return herd


def with_outage(herd):
    """A copy whose log is down from 25 January until the afternoon of the 29th, for all but a few cows."""
    down, back = midnight(date(2026, 1, 25)), midnight(date(2026, 1, 29)) + 15 * HOUR
    cows = [f"cow{number}" for number in range(COWS // 10, COWS)]
    return herd | {cow: [visit for visit in herd[cow] if not down <= visit[0] < back] for cow in cows}


def write_shuffled(name, header, rows, rng):
    rng.shuffle(rows)
    Path(name).write_text("\n".join([header, *rows, ""]))


def write_log(name, herd, rng):
    rows = [f"{cow},{local(at).isoformat()},{grams},{outcome}" for cow in herd for at, grams, outcome in herd[cow]]
    write_shuffled(name, "cow,ended_at,grams,outcome", rows, rng)


def write_away(name, away, rng):
    rows = [f"{cow},{day}" for cow, days in away.items() for day in days for _ in range(rng.randint(1, 2))]
    write_shuffled(name, "cow,left_on", rows, rng)


def check_usual_mornings(records):
    # The first is just after a midnight, and the others follow the changes of the clocks.
    for day, hours, overdue_hours in [(date(2026, 2, 1), 0, 12), (date(2026, 3, 29), 5, 9), (date(2026, 10, 26), 6, 12)]:
        for fallback in [False, True]:
            check_morning(records, midnight(day) + hours * HOUR + 59, overdue_hours, fallback)


def check_mornings_after_outage(records):
    # The old report flags most cows on 29 January, which isn't fully covered. The spread totals judge
    # again from 2 February.
    for day in [date(2026, 1, 31), date(2026, 2, 2), date(2026, 2, 3)]:
        output = check_morning(records, midnight(day) + 6 * HOUR, 12, fallback=True)
        assert "midnight total" in output, "the herd should have a cow that only the midnight totals flag"


def main():
    rng = random.Random(1)
    herd = draw_herd(rng)
    write_log("year.csv", herd, rng)
    away = {cow: departures_of(visits, rng) for cow, visits in herd.items()} | {"stranger": [date(2026, 6, 1)]}
    write_away("away.csv", away, rng)
    outage_herd = with_outage(herd)
    write_log("outage.csv", outage_herd, rng)

    year = Records(herd, {}, ["year.csv"])
    year_with_away = Records(herd, away, ["year.csv", "--away", "away.csv"])
    outage_with_away = Records(outage_herd, away, ["outage.csv", "--away", "away.csv"])

    check_totals_and_report(year)
    check_totals_and_report(year_with_away)
    check_usual_mornings(year_with_away)
    check_mornings_after_outage(outage_with_away)


main()
