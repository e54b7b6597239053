// Works out both awards for a trip, and holds the rewrite to the older module's answer.
import ./align { RatedBooking }
import ./award { Award, award }
import ./charts { Chart }
import ./earning { rate }
import ./legacy { Legacy }
import ./trips { Trip }

pub data Comparison { trip: Trip, old_miles: Size, award: Award }

// The two calculations disagree about the flown legs, so one of them has a bug.
pub data Mismatch { in_python: Int, in_stet: Int }

pub fn compare(trip: Trip, charts: [Chart]) -> Comparison {
  // The legs that are credited are the trip's own.
  claim if succeeds {
    result.award.credits.flat_map(each => each.legs.flown).map(each => each.leg) == trip.flown
  }

  claim if succeeds {
    spec covered = result.award.credits.flat_map(each => each.legs.booked)
    covered.size == trip.booked.size and every at, booking in trip.booked {
      covered[at].rated.leg == booking.leg.value and covered[at].changed_by == booking.changed_by
    }
  }

  // The awards differ by the top-ups alone, so the new one is never the smaller.
  claim if succeeds {
    result.award.miles == result.old_miles + result.award.credits.sum(each => each.top_up)
  }

  claim if succeeds { result.award.miles >= result.old_miles }

  flown = trip.flown.map(leg => rate(leg, trip.status, charts))
  booked = trip.booked.map(booking => RatedBooking {
    rated: rate(booking.leg.value, trip.status, charts),
    changed_by: booking.changed_by,
  })

  in_python = Legacy.award(trip.flown, trip.status, charts)
  in_stet = flown.sum(leg => leg.miles())
  if in_stet != in_python { fail Mismatch { in_python, in_stet } }

  Comparison { trip, old_miles: in_python, award: award(booked, flown) }
}
