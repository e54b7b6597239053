# Miles for Disrupted Trips

Rewrites a frequent flyer calculation so that it matches flown legs with booked ones. The older
calculation is legacy/mileage.py.
