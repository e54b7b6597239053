// Refuses a settlement that would take miles back by mistake.
import time
import ./charts { Chart }
import ./checks
import ./ledger { Balances, Ledger }
import ./legs { Leg }
import ./postings { Entry, Kind, Posting }
import ./refusals { BadLeg, ReusedName }
import ./trips { Name, Trip }

// The claims join the legs by themselves, so that a slip in the code's joining can't change both.
spec fn all_legs(trip: Trip) -> [Leg] { trip.booked.map(booking => booking.leg.value) + trip.flown }

// The ledger pays this trip for something within a day of one of its legs.
spec fn is_recognized(trip: Trip, posted: Ledger) -> Bool {
  any entry: Entry {
    posted.balance(trip.id(), entry) > 0
      and all_legs(trip).any(leg => -1 <= time.days_between(leg.date, entry.segment.date) <= 1)
  }
}

// A trip loses miles only if it was emptied, or it's the journey that the ledger paid for.
pub spec fn spares_namesakes(lines: [Posting], trips: [Trip], posted: Ledger) -> Bool {
  every line in lines {
    every trip in trips {
      if line.trip == trip.id() and line.miles.value() < 0 {
        all_legs(trip).is_empty() or is_recognized(trip, posted)
      }
    }
  }
}

pub spec fn has_reused_name(trip: Trip, posted: Ledger) -> Bool {
  not all_legs(trip).is_empty()
    and (any entry: Entry { posted.balance(trip.id(), entry) > 0 })
    and not is_recognized(trip, posted)
}

fn reuses_name(trip: Trip, posted: Ledger) -> Bool {
  claim result == has_reused_name(trip, posted)

  balances = posted.by_trip.get(trip.id()) else return false
  days = Set.of(trip.booked_then_flown().map(leg => Int(leg.date.day_number())))
  not days.is_empty()
    and balances.by_entry.any((_, miles) => miles.sign() > 0)
    and not balances.by_entry.any((entry, miles) => {
      day = Int(entry.segment.date.day_number())
      miles.sign() > 0 and (days.has(day - 1) or days.has(day) or days.has(day + 1))
    })
}

pub fn check_reused_names(trips: [Trip], posted: Ledger) {
  claim fails == trips.any(trip => has_reused_name(trip, posted))

  for trip in trips {
    if reuses_name(trip, posted) { fail ReusedName { trip: trip.name } }
  }
}

spec fn is_charted(leg: Leg, charts: [Chart]) -> Bool {
  charts.any(chart => chart.carrier == leg.carrier and chart.since <= leg.date)
}

// A listed leg loses miles only if it has a chart.
pub spec fn spares_uncharted(lines: [Posting], trips: [Trip], charts: [Chart]) -> Bool {
  every line in lines {
    every trip in trips {
      if line.trip == trip.id() and line.miles.value() < 0 {
        all_legs(trip).all(leg => leg.segment() != line.entry.segment or is_charted(leg, charts))
      }
    }
  }
}

pub spec fn has_lost_chart(trip: Trip, charts: [Chart], posted: Ledger) -> Bool {
  any leg in all_legs(trip) {
    not is_charted(leg, charts) and any entry: Entry {
      entry.segment == leg.segment() and posted.balance(trip.id(), entry) > 0
    }
  }
}

fn is_paid(leg: Leg, balances: Balances) -> Bool {
  claim result == any entry: Entry { entry.segment == leg.segment() and balances.of(entry) > 0 }

  Kind.all.any(kind => {
    balances.by_entry.get(Entry { kind, segment: leg.segment() }) is some(miles)
      and miles.sign() > 0
  })
}

pub fn check_lost_charts(trips: [Trip], charts: [Chart], posted: Ledger) {
  claim fails == trips.any(trip => has_lost_chart(trip, charts, posted))

  for trip in trips {
    balances = posted.by_trip.get(trip.id()) else continue
    for leg in trip.booked_then_flown() {
      if is_paid(leg, balances)
          and not charts.any(chart => chart.has_started(leg.carrier, leg.date)) {
        fail BadLeg { trip: trip.name, leg, fault: :uncharted }
      }
    }
  }
}
