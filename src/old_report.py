"""The Python side of old_report.stet. It only converts to and from the old module's types."""

from datetime import datetime, time

import milk_report
from stet import Baseline, CowDay, Drop, Total


def wall_clock(visit):
    clock = visit.time
    return datetime.combine(visit.date, time(clock.hour, clock.minute, clock.second))


def daily_totals(log):
    totals = milk_report.daily_totals((visit.cow, wall_clock(visit), visit.grams) for visit in log)
    return [Total(CowDay(cow, day), grams) for cow, days in totals.items() for day, grams in days.items()]


def baseline():
    return Baseline(milk_report.BASELINE_DAYS, milk_report.MIN_BASELINE_DAYS)


def flag_drops(totals):
    by_cow = {}
    for total in totals:
        by_cow.setdefault(total.day.cow, {})[total.day.date] = total.grams
    return [Drop(CowDay(drop.cow, drop.day), drop.usual_grams) for drop in milk_report.flag_drops(by_cow)]
