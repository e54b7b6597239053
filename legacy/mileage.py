"""The older frequent flyer calculation. It measures distances, and credits only what was flown.

A leg is a dict with "date", "carrier", "origin", "destination" and "cabin".

A chart is a dict with "carrier", "since" (a date), "minimum" (miles), "cabins" (the percent of the
distance that each cabin earns) and "statuses" (the percent that each status adds).
"""

import math
from collections import namedtuple

EARTH_RADIUS_MILES = 3958.8

Airport = namedtuple("Airport", "city latitude longitude")

AIRPORTS = {
    "AKL": Airport("Auckland", -37.0081, 174.7917),
    "AMS": Airport("Amsterdam", 52.3086, 4.7639),
    "ATL": Airport("Atlanta", 33.6367, -84.4281),
    "BOS": Airport("Boston", 42.3643, -71.0052),
    "CDG": Airport("Paris", 49.0097, 2.5478),
    "DCA": Airport("Washington", 38.8521, -77.0377),
    "DEN": Airport("Denver", 39.8617, -104.6732),
    "DFW": Airport("Dallas", 32.8968, -97.0380),
    "DXB": Airport("Dubai", 25.2528, 55.3644),
    "EWR": Airport("New York", 40.6925, -74.1687),
    "FRA": Airport("Frankfurt", 50.0333, 8.5706),
    "GRU": Airport("Sao Paulo", -23.4356, -46.4731),
    "HKG": Airport("Hong Kong", 22.3089, 113.9146),
    "HND": Airport("Tokyo", 35.5523, 139.7797),
    "HNL": Airport("Honolulu", 21.3187, -157.9225),
    "IAD": Airport("Washington", 38.9445, -77.4558),
    "JFK": Airport("New York", 40.6398, -73.7789),
    "JNB": Airport("Johannesburg", -26.1392, 28.2460),
    "LAX": Airport("Los Angeles", 33.9425, -118.4081),
    "LGA": Airport("New York", 40.7772, -73.8726),
    "LGW": Airport("London", 51.1481, -0.1903),
    "LHR": Airport("London", 51.4775, -0.4614),
    "MAD": Airport("Madrid", 40.4936, -3.5668),
    "MIA": Airport("Miami", 25.7932, -80.2906),
    "NRT": Airport("Tokyo", 35.7647, 140.3864),
    "ORD": Airport("Chicago", 41.9786, -87.9048),
    "ORY": Airport("Paris", 48.7253, 2.3594),
    "SEA": Airport("Seattle", 47.4490, -122.3093),
    "SFO": Airport("San Francisco", 37.6190, -122.3749),
    "SIN": Airport("Singapore", 1.3502, 103.9944),
    "SYD": Airport("Sydney", -33.9461, 151.1772),
    "YYZ": Airport("Toronto", 43.6772, -79.6306),
}


def distance(origin, destination):
    """Returns the great-circle distance in whole miles. An unknown airport is a KeyError."""
    start, end = AIRPORTS[origin], AIRPORTS[destination]
    start_latitude, end_latitude = math.radians(start.latitude), math.radians(end.latitude)
    across = math.radians(end.longitude - start.longitude)
    haversine = (
        math.sin((end_latitude - start_latitude) / 2) ** 2
        + math.cos(start_latitude) * math.cos(end_latitude) * math.sin(across / 2) ** 2
    )
    return round(2 * EARTH_RADIUS_MILES * math.asin(math.sqrt(haversine)))


def percent_of(miles, percent):
    """Half a mile rounds up."""
    return (miles * percent + 50) // 100


def leg_award(leg, status, charts):
    started = [
        chart
        for chart in charts
        if chart["carrier"] == leg["carrier"] and chart["since"] <= leg["date"]
    ]
    if not started:
        return 0

    chart = max(started, key=lambda chart: chart["since"])
    percent = chart["cabins"][leg["cabin"]]
    if percent == 0:
        return 0

    miles = distance(leg["origin"], leg["destination"])
    base = max(percent_of(miles, min(percent, 100)), chart["minimum"])
    total = base
    if percent > 100:
        total += percent_of(base, percent - 100)
    total += percent_of(base, chart["statuses"].get(status, 0))
    return total


def award(flown, status, charts):
    """Returns the miles for the legs that were flown. It never sees what was booked."""
    return sum(leg_award(leg, status, charts) for leg in flown)
