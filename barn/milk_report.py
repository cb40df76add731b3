"""The barn's older milk report: totals from midnight to midnight, and warnings of falling yields."""

from collections import namedtuple
from datetime import timedelta

BASELINE_DAYS = 7  # how far back to look for a cow's usual yield
MIN_BASELINE_DAYS = 3  # with fewer totals than this in that time, a day isn't judged
DROP_PERCENT = 20  # how far below her usual yield a cow may fall without a warning

Drop = namedtuple("Drop", "cow day grams usual_grams")


def daily_totals(visits):
    """Adds up (cow, datetime, grams) visits by their date, as {cow: {date: grams}}.

    A date on which a cow made no visit gets no total.
    """
    totals = {}
    for cow, ended_at, grams in visits:
        days = totals.setdefault(cow, {})
        day = ended_at.date()
        days[day] = days.get(day, 0) + grams
    return totals


def flag_drops(totals):
    """Lists the days in {cow: {date: grams}} that fall well below the cow's recent average."""
    drops = []
    for cow, days in sorted(totals.items()):
        for day, grams in sorted(days.items()):
            earlier = (day - timedelta(days=back) for back in range(1, BASELINE_DAYS + 1))
            baseline = [days[each] for each in earlier if each in days]
            if len(baseline) < MIN_BASELINE_DAYS:
                continue

            usual_grams = sum(baseline) // len(baseline)
            if grams * 100 < usual_grams * (100 - DROP_PERCENT):
                drops.append(Drop(cow, day, grams, usual_grams))
    return drops
