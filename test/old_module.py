#!/usr/bin/env python3
"""Pins down what the barn's older module does by itself."""

import sys
import unittest
from datetime import date, datetime
from pathlib import Path

sys.dont_write_bytecode = True
sys.path.insert(0, str(Path(__file__).resolve().parent.parent / "barn"))

from milk_report import Drop, daily_totals, flag_drops


def january(*grams):
    """One cow's totals from 1 January on. None stands for a date with no total."""
    return {date(2027, 1, day): each for day, each in enumerate(grams, 1) if each is not None}


class DailyTotals(unittest.TestCase):
    def test_a_visit_counts_whole_on_its_date(self):
        visits = [
            ("Bella", datetime(2027, 1, 1, 8, 0), 10),
            ("Bella", datetime(2027, 1, 3, 0, 0), 12),
            ("Clover", datetime(2027, 1, 1, 9, 0), 7),
            ("Bella", datetime(2027, 1, 1, 23, 59), 11),
        ]
        self.assertEqual(daily_totals(visits), {"Bella": january(21, None, 12), "Clover": january(7)})


class FlagDrops(unittest.TestCase):
    def test_a_drop_is_more_than_a_fifth_below_the_average(self):
        totals = {"Bella": january(90, 100, 110, 79), "Clover": january(90, 100, 110, 80)}
        self.assertEqual(flag_drops(totals), [Drop("Bella", date(2027, 1, 4), 79, 100)])

    def test_it_takes_three_earlier_totals_to_judge_a_day(self):
        self.assertEqual(flag_drops({"Bella": january(100, None, 100, 1)}), [])

    def test_the_average_looks_back_seven_dates(self):
        totals = {"Bella": january(9000, 130, None, None, None, None, 100, 100, 50)}
        with_the_first = Drop("Bella", date(2027, 1, 8), 100, 3076)
        without_the_first = Drop("Bella", date(2027, 1, 9), 50, 110)
        self.assertEqual(flag_drops(totals), [with_the_first, without_the_first])

    def test_a_cow_with_no_usual_yield_cannot_drop(self):
        self.assertEqual(flag_drops({"Bella": january(0, 0, 0, 0)}), [])


unittest.main()
