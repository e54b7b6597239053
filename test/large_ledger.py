#!/usr/bin/env python3
"""Settles against ledgers of a million lines with the built program, and checks every printed line.

All the lines are one member's, so that searching a member's entries for each trip would be too slow.
Pass a number of lines and a number of trips to try other sizes.
"""

import json
import os
import subprocess
import sys
from datetime import date, timedelta

line_count, trip_count = map(int, sys.argv[1:] or (1_000_000, 10_000))

NONSTOP = 2469


def day_and_number(flight):
    day, number = divmod(flight, 50_000)
    return str(date(2026, 1, 1) + timedelta(day)), number


def line(name, flight, miles):
    day, number = day_and_number(flight)
    return f"M1,{name},flown,{day},ZA,{number},JFK,LAX,{miles}\n"


def trip(name, flights):
    route = {"carrier": "ZA", "from": "JFK", "to": "LAX", "cabin": "economy"}
    legs = [dict(date=day, number=number, **route) for day, number in map(day_and_number, flights)]
    return dict(name=name, member="M1", status="basic", booked=legs, flown=legs)


def check(had, trips, expected, options=()):
    with open("trips.json", "w") as file:
        json.dump(trips, file)
    with open("ledger.csv", "w") as file:
        file.writelines(had)

    command = [os.environ["PROGRAM"], "--settle", "ledger.csv", *options, "charts.json", "trips.json"]
    printed = subprocess.check_output(command, text=True)
    assert printed == "".join(expected), printed[:500]

    with open("ledger.csv", "a") as file:
        file.write(printed)
    assert subprocess.check_output(command) == b""


with open("charts.json", "w") as file:
    cabins = dict(economy=100, premium=100, business=100, first=100)
    json.dump([dict(carrier="ZA", since="2026-01-01", cabins=cabins)], file)

# Each line is a trip of its own, and some of those are in the file.
listed = range(0, line_count, line_count // trip_count)
check(
    (line(f"Trip {n}", n, 2000) for n in range(line_count)),
    [trip(f"Trip {n}", [n]) for n in listed],
    (line(f"Trip {n}", n, NONSTOP - 2000) for n in listed),
)

# The same, but the trips after the middle line's day wait.
through, _ = day_and_number(line_count // 2)
check(
    (line(f"Trip {n}", n, 2000) for n in range(line_count)),
    [trip(f"Trip {n}", [n]) for n in listed],
    (line(f"Trip {n}", n, NONSTOP - 2000) for n in listed if day_and_number(n)[0] <= through),
    ["--through", through],
)

# One trip has all the lines, and a leg a day from the last line's on. Only that line is kept.
flights = [line_count - 1 + 50_000 * day for day in range(trip_count)]
check(
    (line("Long", n, NONSTOP) for n in range(line_count)),
    [trip("Long", flights)],
    [line("Long", n, NONSTOP) for n in flights[1:]]
    + [line("Long", n, -NONSTOP) for n in range(line_count - 1)],
)

# One trip has all the lines, and they're all taken back.
check(
    (line("Long", n, NONSTOP) for n in range(line_count)),
    [trip("Long", [])],
    (line("Long", n, -NONSTOP) for n in range(line_count)),
)
