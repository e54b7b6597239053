// When a settlement may take miles back.
import time
import ./ledger { Ledger }
import ./legs { Leg }
import ./postings { Entry, Posting }
import ./trips { Trip }

spec fn all_legs(trip: Trip) -> [Leg] { trip.booked.map(booking => booking.leg.value) + trip.flown }

// The ledger pays this trip for something within a day of one of its legs.
spec fn is_recognized(trip: Trip, posted: Ledger) -> Bool {
  any entry: Entry {
    posted.balance(trip.id(), entry) > 0
      and all_legs(trip).any(leg => -1 <= time.days_between(leg.date, entry.segment.date) <= 1)
  }
}

// A trip loses miles only if it was emptied, or it's the journey that the ledger paid for.
pub spec fn spares_namesakes(lines: [Posting], trips: [Trip], posted: Ledger) -> Bool {
  every line in lines {
    every trip in trips {
      if line.trip == trip.id() and line.miles.value() < 0 {
        all_legs(trip).is_empty() or is_recognized(trip, posted)
      }
    }
  }
}
