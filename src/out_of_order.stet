// Refuses a flown leg that's listed too early or too late to cover the booking that it replaced.
import ./award { Award }
import ./checks
import ./comparison { Comparison }
import ./legs { DatedRoute, Leg }
import ./refusals { BadLeg }

// One date and route is paid both as canceled by the airline and as added.
pub spec fn pays_both_ways(earned: Award) -> Bool {
  any canceled in earned.credits {
    canceled.legs.flown.is_empty() and any booking in canceled.legs.booked {
      booking.changed_by == :airline and any added in earned.credits {
        added.legs.booked.is_empty() and any rated in added.legs.flown {
          rated.leg.date == booking.rated.leg.date
            and rated.leg.origin == booking.rated.leg.origin
            and rated.leg.destination == booking.rated.leg.destination
        }
      }
    }
  }
}

fn canceled_routes(earned: Award) -> Set<DatedRoute> {
  claim every route: DatedRoute {
    result.has(route) == earned.credits.any(credit => {
      credit.legs.flown.is_empty()
        and credit.legs.booked.any(
          booking => booking.changed_by == :airline and booking.rated.leg.dated_route() == route
        )
    })
  }

  var routes = Set<DatedRoute>()
  for credit in earned.credits {
    if not credit.legs.flown.is_empty() { continue }

    for booking in credit.legs.booked {
      if booking.changed_by == :airline { routes.add(booking.rated.leg.dated_route()) }
    }
  }

  routes
}

fn first_out_of_order(earned: Award) -> Leg? {
  claim (result is not none) == pays_both_ways(earned)

  canceled = canceled_routes(earned)
  prove every credit in earned.credits {
    every booking in credit.legs.booked {
      if credit.legs.flown.is_empty() and booking.changed_by == :airline {
        canceled.has(booking.rated.leg.dated_route())
      }
    }
  }

  for credit in earned.credits {
    if not credit.legs.booked.is_empty() { continue }

    for added in credit.legs.flown {
      if canceled.has(added.leg.dated_route()) { return added.leg }
    }
  }

  none
}

pub fn check_out_of_order(comparisons: [Comparison]) {
  claim fails == comparisons.any(compared => pays_both_ways(compared.award))

  for compared in comparisons {
    if first_out_of_order(compared.award) is some(leg) {
      fail BadLeg { trip: compared.trip.name, leg, fault: :out_of_order }
    }
  }
}
