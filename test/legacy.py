#!/usr/bin/env python3
"""Tests the older Python module by itself, against figures worked out by hand."""

import sys
import unittest
from datetime import date
from pathlib import Path

sys.dont_write_bytecode = True
sys.path.insert(0, str(Path(__file__).resolve().parent.parent / "legacy"))

import mileage


def chart(since, economy):
    cabins = {"economy": economy, "business": 150}
    return dict(carrier="ZA", since=since, minimum=500, cabins=cabins, statuses={"gold": 50})


CHARTS = [chart(date(2026, 7, 1), 50), chart(date(2026, 1, 1), 100), chart(date(2027, 1, 1), 0)]


def award(status="basic", **changes):
    leg = dict(date=date(2026, 3, 1), carrier="ZA", origin="JFK", destination="LAX", cabin="economy")
    return mileage.award([leg | changes], status, CHARTS)


class Distances(unittest.TestCase):
    def test_they_are_near_the_published_ones(self):
        # Published distances allow for the Earth's flattening, and the module doesn't.
        published = [("JFK", "LAX", 2475), ("JFK", "LHR", 3451), ("LAX", "SYD", 7488)]
        for origin, destination, miles in published:
            self.assertAlmostEqual(mileage.distance(origin, destination), miles, delta=miles / 200)

    def test_they_are_the_same_both_ways(self):
        for a in mileage.AIRPORTS:
            for b in mileage.AIRPORTS:
                self.assertEqual(mileage.distance(a, b), mileage.distance(b, a))
                self.assertEqual(mileage.distance(a, b) == 0, a == b)


class Awards(unittest.TestCase):
    def test_a_chart_starts_on_its_date(self):
        self.assertEqual(award(date=date(2025, 12, 31)), 0)
        self.assertEqual(award(date=date(2026, 6, 30)), 2469)
        self.assertEqual(award(date=date(2026, 7, 1)), 1235)

    def test_a_short_leg_earns_the_minimum(self):
        self.assertEqual(award(destination="BOS"), 500)

    def test_a_leg_that_does_not_earn_gets_no_minimum(self):
        self.assertEqual(award(date=date(2027, 1, 1)), 0)
        self.assertEqual(award(carrier="XX"), 0)

    def test_both_bonuses_come_from_the_base(self):
        self.assertEqual(award("gold", cabin="business"), 2469 + 1235 + 1235)


unittest.main()
