// Refuses a flight that would earn miles in two of one member's trips in the file.
//
// This comes after the awards, since only they show which booked legs a top-up pays for.
import ./checks
import ./comparison { Comparison }
import ./legs { Carrier, DatedRoute, Flight, Leg, Segment }
import ./refusals { BadLeg }
import ./trips { Member }

// The leg was flown on this trip, or the airline took it away, or a top-up pays for it.
pub spec fn earns_in(compared: Comparison, leg: Leg) -> Bool {
  compared.trip.flown.has(leg)
    or compared.trip.booked.any(
      booking => booking.changed_by == :airline and booking.leg.value == leg
    )
    or compared.award.credits.any(credit => {
      credit.top_up > 0 and credit.legs.booked.any(booking => booking.rated.leg == leg)
    })
}

// The files can't tell a codeshare from two airlines' flights on one route and day.
pub spec fn is_one_flight(a: Segment, b: Segment) -> Bool {
  a.date == b.date
    and a.origin == b.origin
    and if a.carrier == b.carrier { a.number == b.number } else { a.destination == b.destination }
}

// The trip earns for this leg's flight, under its number or another.
pub spec fn earns_for(compared: Comparison, leg: Segment) -> Bool {
  any earning: Leg {
    earns_in(compared, earning) and is_one_flight(leg, earning.segment())
  }
}

spec fn share_a_flight(a: Comparison, b: Comparison) -> Bool {
  a.trip.member == b.trip.member
    and any leg: Leg { earns_in(a, leg) and earns_for(b, leg.segment()) }
}

pub spec fn has_overlap(comparisons: [Comparison]) -> Bool {
  any i in 0..comparisons.size {
    any j in 0..i { share_a_flight(comparisons[i], comparisons[j]) }
  }
}

// A top-up can pay for a leg that the passenger changed, if it shares a replacement with a forced
// one.
pub fn earning_legs(compared: Comparison) -> List<Leg> {
  claim every leg: Leg { result.has(leg) == earns_in(compared, leg) }

  taken_away = compared.trip.booked
    .filter(booking => booking.changed_by == :airline)
    .map(booking => booking.leg.value)
  topped_up = compared.award.credits
    .filter(credit => credit.top_up > 0)
    .flat_map(credit => credit.legs.booked)
    .map(booking => booking.rated.leg)
  compared.trip.flown + taken_away + topped_up
}

// What has earned so far: the flights, and the carriers on each day's routes.
pub type Credited {
  flights: Set<(Member, Flight)> = Set(),
  carriers: Map<(Member, DatedRoute), List<Carrier>> = Map(),
}

pub fn Credited.new() -> Credited { Credited {} }

pub fn Credited.has(self, member: Member, leg: Segment) -> Bool {
  if @flights.has((member, leg.flight())) { return true }

  carriers = @carriers.get((member, leg.dated_route())) else return false
  carriers.any(carrier => carrier != leg.carrier)
}

pub fn Credited.add(edit self, member: Member, legs: [Leg]) {
  claim every anyone: Member {
    every other: Segment {
      @has(anyone, other)
        == ((old self).has(anyone, other)
          or (anyone == member and legs.any(leg => is_one_flight(other, leg.segment()))))
    }
  }

  for leg in legs {
    @flights.add((member, leg.flight()))
    @carriers.get_or_insert((member, leg.dated_route()), []).push_unique(leg.carrier)
  }
}

pub fn check_overlaps(comparisons: [Comparison]) {
  // **Credited once.** A flight earns in only one of a member's trips, under any airline's number.
  claim fails == has_overlap(comparisons)

  var credited = Credited()
  for at, compared in comparisons {
    invariant every member: Member {
      every leg: Segment {
        credited.has(member, leg) == any j in 0..at {
          comparisons[j].trip.member == member and earns_for(comparisons[j], leg)
        }
      }
    }

    trip = compared.trip
    earning = earning_legs(compared)
    if earning.first_where(leg => credited.has(trip.member, leg.segment())) is some(leg) {
      fail BadLeg { trip: trip.name, leg, fault: :other_trip }
    }

    credited.add(trip.member, earning)
  }
}
