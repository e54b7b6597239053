// Works out both awards for a trip, and holds the rewrite to the older module's answer.
import ./align { RatedBooking, is_in_step }
import ./award { Award, award }
import ./charts { Chart }
import ./checks { is_sound }
import ./earning { RatedLeg, earns_its_worth, rate, was_measured }
import ./legacy { Legacy }
import ./legs { Leg }
import ./trips { Trip }
import ./worth { worth }

pub data Comparison { trip: Trip, old_miles: Size, award: Award }

// The award is the sum of its credits, and those are for the trip's own flown legs.
pub spec fn adds_up(compared: Comparison) -> Bool {
  compared.award.miles == compared.award.credits.sum(credit => credit.miles)
    and compared.award.credits.flat_map(each => each.legs.flown).map(each => each.leg)
      == compared.trip.flown
}

// The two calculations disagree about the flown legs, so one of them has a bug.
pub data Mismatch { in_python: Int, in_stet: Int }

Mismatch is Shown {
  fn text(self) -> Text {
    "the flown legs earn {@in_stet}, but Python says {@in_python}"
  }
}

// Python is asked about a leg just once, so one that was both booked and flown has one value.
fn rate_legs(trip: Trip, charts: [Chart]) -> Map<Leg, RatedLeg> {
  claim if succeeds {
    every leg, rated in result {
      rated.leg == leg and was_measured(rated) and earns_its_worth(rated, trip.status, charts)
    }
  }

  var ratings = Map<Leg, RatedLeg>()
  for leg in trip.flown_then_booked() {
    if not ratings.has(leg) { ratings[leg] = rate(leg, trip.status, charts) }
  }

  ratings
}

pub fn compare(trip: Trip, charts: [Chart]) -> Comparison {
  claim if succeeds { result.trip == trip and adds_up(result) }

  // The legs that are credited are the trip's own.
  claim if succeeds {
    result.award.credits.flat_map(each => each.legs.flown).map(each => each.leg) == trip.flown
  }

  claim if succeeds {
    spec covered = result.award.credits.flat_map(each => each.legs.booked)
    covered.size == trip.booked.size and every at, booking in trip.booked {
      covered[at].rated.leg == booking.leg.value and covered[at].changed_by == booking.changed_by
    }
  }

  // Every leg, booked or flown, is valued by its own route, date and cabin, and the member's
  // status.
  claim if succeeds {
    every rated in result.award.credits.flat_map(each => each.legs.flown) {
      was_measured(rated) and earns_its_worth(rated, trip.status, charts)
    }
  }

  claim if succeeds {
    every booking in result.award.credits.flat_map(each => each.legs.booked) {
      was_measured(booking.rated) and earns_its_worth(booking.rated, trip.status, charts)
    }
  }

  // **Forced changes.** The member gets all that the booking was worth, less what they changed.
  claim if succeeds and is_sound(trip) {
    result.award.miles >= result.award.credits.flat_map(each => each.legs.booked).sum(booking => {
      if booking.changed_by == :passenger {
        0
      } else {
        worth(booking.rated.leg, booking.rated.distance, trip.status, charts)
      }
    })
  }

  // **A flight that was flown covers its booking,** whether it was kept or diverted.
  claim if succeeds and is_sound(trip) {
    every booking in trip.booked {
      every leg in trip.flown {
        if leg.flight() == booking.leg.value.flight() {
          result.award.credits.any(credit => {
            credit.legs.booked.any(each => each.rated.leg == booking.leg.value)
              and credit.legs.flown.any(each => each.leg == leg)
          })
        }
      }
    }
  }

  // The old award is Python's answer for this trip. It's given every chart of the airlines that
  // were flown, and no others.
  claim if succeeds {
    any Legacy.award(legs, status, given_charts) returned miles {
      legs == trip.flown
        and status == trip.status
        and miles == result.old_miles
        and every chart: Chart {
          given_charts.has(chart)
            == (charts.has(chart) and legs.any(leg => leg.carrier == chart.carrier))
        }
    }
  }

  // The awards differ by the top-ups alone, so the new one is never the smaller.
  claim if succeeds {
    result.award.miles == result.old_miles + result.award.credits.sum(each => each.top_up)
  }

  claim if succeeds { result.award.miles >= result.old_miles }

  // **Undisrupted trips** get exactly the old award.
  claim if succeeds and trip.booked.map(booking => booking.leg.value) == trip.flown {
    result.award.miles == result.old_miles
  }

  // **Chosen changes** earn just what was flown. If the airline changed nothing, that's the old
  // award.
  claim if succeeds and trip.booked.all(booking => booking.changed_by != :airline) {
    result.award.miles == result.old_miles
  }

  ratings = rate_legs(trip, charts)
  flown = trip.flown.map(leg => ratings[leg])
  booked = trip.booked.map(booking => RatedBooking {
    rated: ratings[booking.leg.value],
    changed_by: booking.changed_by,
  })

  prove if is_sound(trip) { is_in_step(booked, flown) }

  // Copying a chart to Python is slow, so it gets only those that it can use.
  flown_charts = charts.filter(chart => trip.flown.any(leg => leg.carrier == chart.carrier))
  in_python = Legacy.award(trip.flown, trip.status, flown_charts)
  in_stet = flown.sum(leg => leg.miles())
  if in_stet != in_python { fail Mismatch { in_python, in_stet } }

  Comparison { trip, old_miles: in_python, award: award(booked, flown) }
}
