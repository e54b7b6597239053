// Refuses records that can't be right, or that would credit a flight twice.
import time
import ./charts { Chart }
import ./cities { Cities, cities_in }
import ./legs { DatedRoute, Leg }
import ./refusals { BadLeg, RepeatedChart, RepeatedName }
import ./trips { Trip, TripId }

// Returns the position of the first item whose key an earlier item has.
fn first_repeat<T, K: Key + Copy>(items: [T], key: pure fn(T) -> K) -> Size? {
  claim (result is none) == items.all_distinct(key)

  var seen = Set<K>()
  for at, item in items {
    invariant every known in seen {
      any before in 0..at { key(items[before]) == known }
    }

    if seen.has(key(item)) { return at }
    seen.add(key(item))
  }

  none
}

pub fn check_charts(charts: [Chart]) {
  // With no ties, the chart in force doesn't depend on the order of the file.
  claim succeeds == charts.all_distinct(chart => (chart.carrier, chart.since))

  if first_repeat(charts, chart => (chart.carrier, chart.since)) is some(at) {
    fail RepeatedChart { chart: charts[at] }
  }
}

// The ledger couldn't tell two trips with one member and name apart.
pub fn check_repeated_names(trips: [Trip]) {
  claim succeeds == trips.all_distinct(trip => (trip.member, trip.name))

  if first_repeat(trips, trip => trip.id()) is some(at) {
    fail RepeatedName { trip: trips[at].id() }
  }
}

// An earlier leg has this one's date and route, and no leg in between lands in its origin's city.
spec fn is_codeshare(earlier: [Leg], leg: Leg, cities: Cities) -> Bool {
  any at, twin in earlier {
    twin.date == leg.date
      and twin.origin == leg.origin
      and twin.destination == leg.destination
      and every later in at + 1..earlier.size {
        cities.get(earlier[later].destination) != cities.get(leg.origin)
      }
  }
}

spec fn has_codeshare(journey: [Leg], cities: Cities) -> Bool {
  any at, leg in journey { is_codeshare(journey[..at], leg, cities) }
}

fn first_codeshare(journey: [Leg], cities: Cities) -> Size? {
  claim (result is not none) == has_codeshare(journey, cities)

  // These say where the latest leg is, on each route and into each city.
  var departures = Map<DatedRoute, Size>(), arrivals = Map<Text?, Size>()
  for at, leg in journey {
    invariant every route, i in departures { i < at and journey[i].dated_route() == route }
    invariant every city, i in arrivals { i < at and cities.get(journey[i].destination) == city }
    invariant every i in 0..at { (departures.get(journey[i].dated_route()) else -1) >= i }
    invariant every i in 0..at {
      (arrivals.get(cities.get(journey[i].destination)) else -1) >= i
    }

    invariant every i in 0..at { not is_codeshare(journey[..i], journey[i], cities) }

    if departures.get(leg.dated_route()) is some(left) {
      has_returned = arrivals.get(cities.get(leg.origin)) is some(back) and back > left
      if not has_returned { return at }
    }

    departures[leg.dated_route()] = at
    arrivals[cities.get(leg.destination)] = at
  }

  none
}

pub spec fn is_possible(journey: [Leg]) -> Bool {
  journey.all_distinct(leg => leg.flight())
    and journey.all(leg => leg.origin != leg.destination)
    and every at, leg in journey {
      every earlier in 0..at { time.days_between(leg.date, journey[earlier].date) <= 1 }
    }
}

// Checks a trip's booked legs, or its flown ones.
fn check_journey(trip: Str, journey: [Leg], cities: Cities) {
  claim succeeds == (is_possible(journey) and not has_codeshare(journey, cities))

  if first_repeat(journey, leg => leg.flight()) is some(at) {
    fail BadLeg { trip, leg: journey[at], fault: :repeated }
  }

  var latest = journey.first()?.date else return
  for at, leg in journey {
    invariant every i in 0..at { time.days_between(journey[i].date, latest) >= 0 }
    invariant latest == journey[0].date or any i in 0..at { journey[i].date == latest }

    if leg.origin == leg.destination { fail BadLeg { trip, leg, fault: :goes_nowhere } }

    // Dates are local, so crossing the date line can take them back a day.
    if time.days_between(leg.date, latest) > 1 {
      fail BadLeg { trip, leg, fault: :after_later_leg }
    }

    if leg.date > latest { latest = leg.date }
  }

  if first_codeshare(journey, cities) is some(at) {
    fail BadLeg { trip, leg: journey[at], fault: :codeshare }
  }
}

// Each booked leg was flown as booked, or says who changed it.
pub spec fn is_explained(trip: Trip) -> Bool {
  every booking in trip.booked {
    booking.changed_by is not none or trip.flown.has(booking.leg.value)
  }
}

// The flights that were both booked and flown come in the same order in both lists.
pub spec fn keeps_order(trip: Trip) -> Bool {
  every later, booking in trip.booked {
    every earlier in 0..later {
      every x in 0..trip.flown.size {
        every y in 0..trip.flown.size {
          if trip.flown[x].flight() == trip.booked[earlier].leg.value.flight()
              and trip.flown[y].flight() == booking.leg.value.flight() {
            x <= y
          }
        }
      }
    }
  }
}

// Guessing who made a change would either withhold miles that are owed, or reward a no-show.
fn check_changes(trip: Trip) {
  proved require trip.flown.all_distinct(leg => leg.flight())
  claim succeeds == (is_explained(trip) and keeps_order(trip))

  positions = trip.flown_positions()
  var previous = -1
  for done, booking in trip.booked {
    invariant every i in 0..done {
      (positions.get(trip.booked[i].leg.value.flight()) else -1) <= previous
    }

    invariant previous == -1
      or any i in 0..done { positions.get(trip.booked[i].leg.value.flight()) == previous }

    leg = booking.leg.value
    var is_as_booked = false
    if positions.get(leg.flight()) is some(at) {
      if at < previous { fail BadLeg { trip: trip.name, leg, fault: :swapped } }

      previous = at
      is_as_booked = trip.flown[at] == leg
    }

    if not is_as_booked and booking.changed_by is none {
      fail BadLeg { trip: trip.name, leg, fault: :unexplained }
    }
  }
}

pub spec fn is_sound(trip: Trip) -> Bool {
  is_possible(trip.booked.map(booking => booking.leg.value))
    and is_possible(trip.flown)
    and is_explained(trip)
    and keeps_order(trip)
}

pub fn check_trips(trips: [Trip]) {
  claim any cities_in(asked) returned known {
    asked == trips
      and succeeds == trips.all(trip => {
        is_sound(trip)
          and not has_codeshare(trip.booked.map(booking => booking.leg.value), known)
          and not has_codeshare(trip.flown, known)
      })
  }

  cities = cities_in(trips)
  for trip in trips {
    check_journey(trip.name, trip.booked_legs(), cities)
    check_journey(trip.name, trip.flown, cities)
    check_changes(trip)
  }
}
