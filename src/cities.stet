// Which city each airport is in. Only Python knows, so it's asked once for each airport.
import ./legacy { Legacy }
import ./legs { Airport, Leg }
import ./trips { Trip }

// This leaves out the airports that Python doesn't know. They're refused when their legs are rated.
pub type Cities = Map<Airport, Text>

spec fn calls_at(leg: Leg, airport: Airport) -> Bool {
  leg.origin == airport or leg.destination == airport
}

spec fn visits(trip: Trip, airport: Airport) -> Bool {
  trip.flown.any(leg => calls_at(leg, airport))
    or trip.booked.any(booking => calls_at(booking.leg.value, airport))
}

fn airports_in(trips: [Trip]) -> Set<Airport> {
  claim every airport: Airport {
    if trips.any(trip => visits(trip, airport)) { result.has(airport) }
  }

  var airports = Set<Airport>()
  for trip in trips {
    for leg in trip.booked_then_flown() {
      airports.add(leg.origin)
      airports.add(leg.destination)
    }
  }

  airports
}

pub fn cities_in(trips: [Trip]) -> Cities {
  claim every airport: Airport {
    if trips.any(trip => visits(trip, airport)) {
      any Legacy.city(asked) returned city { asked == airport and result.get(airport) == city }
    }
  }

  airports = airports_in(trips).keys()
  var cities = Map<Airport, Text>()
  for at, airport in airports {
    invariant every known, _ in cities { airports[..at].has(known) }
    invariant every i in 0..at {
      any Legacy.city(asked) returned city { asked == airports[i] and cities.get(asked) == city }
    }

    if Legacy.city(airport) is some(city) { cities[airport] = city }
  }

  cities
}
