#!/usr/bin/env python3
"""Runs the built program on many trips and on one very long one, and checks their exact totals.

There are 500 charts: 20 for each of 25 airlines. Pass a number of trips and a number of legs to try
other sizes.
"""

import json
import os
import string
import subprocess
import sys
from datetime import date, timedelta

trip_count, leg_count = map(int, sys.argv[1:] or (20_000, 1_000))

NONSTOP, VIA_MIAMI = 2469, 1092 + 2338


def leg(day, number, origin, destination, **more):
    when = date(2026, 1, 1) + timedelta(day)
    route = {"from": origin, "to": destination}
    return dict(date=str(when), carrier="ZA", number=number, cabin="economy", **route, **more)


def trip(member, crossings):
    """Each crossing was booked through Miami, and the airline made it a nonstop."""
    booked, flown = [], []
    for day in range(crossings):
        start, end = ("LAX", "JFK") if day % 2 else ("JFK", "LAX")
        booked.append(leg(day, 1, start, "MIA", changed_by="airline"))
        booked.append(leg(day, 2, "MIA", end, changed_by="airline"))
        flown.append(leg(day, 3, start, end))
    return dict(name="Crossings", member=f"M{member}", status="basic", booked=booked, flown=flown)


def check(trips, crossings):
    with open("trips.json", "w") as file:
        json.dump(trips, file)
    report = subprocess.check_output([os.environ["PROGRAM"], "charts.json", "trips.json"], text=True)
    old, new = crossings * NONSTOP, crossings * VIA_MIAMI
    total = report.splitlines()[-1]
    assert total.split() == ["Total", f"{old:,}", f"{new:,}", f"{new - old:,}"], total
    assert report.count("top-up") == crossings


cabins = dict(economy=100, premium=100, business=100, first=100)
carriers = [f"Z{letter}" for letter in string.ascii_uppercase[:25]]
charts = [
    dict(carrier=carrier, since=f"{year}-01-01", cabins=cabins)
    for carrier in carriers
    for year in range(2007, 2027)
]
with open("charts.json", "w") as file:
    json.dump(charts, file)

check([trip(member, 2) for member in range(trip_count)], 2 * trip_count)
check([trip(0, leg_count // 2)], leg_count // 2)
