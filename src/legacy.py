"""The Python side of legacy.stet. It turns Stet's records into the older module's dicts."""

import mileage


def city(airport):
    known = mileage.AIRPORTS.get(airport)
    return known.city if known else None


def distance(origin, destination):
    return mileage.distance(origin, destination)


def chart_dict(chart):
    return chart._asdict() | {"cabins": chart.cabins._asdict(), "statuses": chart.statuses._asdict()}


def award(flown, status, charts):
    legs = [leg._asdict() for leg in flown]
    return mileage.award(legs, status, [chart_dict(chart) for chart in charts])
