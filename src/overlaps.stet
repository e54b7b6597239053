// Refuses a flight that would earn miles in two of one member's trips.
//
// This comes after the awards, since only they show which booked legs a top-up pays for.
import ./checks
import ./comparison { Comparison }
import ./ledger { Ledger }
import ./legs { Carrier, DatedRoute, Flight, Leg, Segment }
import ./postings { Entry }
import ./refusals { AlreadyPaid, BadLeg }
import ./trips { Member, Name, TripId }

// The leg was flown on this trip, or the airline took it away, or a top-up pays for it.
pub spec fn earns_in(compared: Comparison, leg: Leg) -> Bool {
  compared.trip.flown.has(leg)
    or compared.trip.booked.any(
      booking => booking.changed_by == :airline and booking.leg.value == leg
    )
    or compared.award.credits.any(credit => {
      credit.top_up > 0 and credit.legs.booked.any(booking => booking.rated.leg == leg)
    })
}

// The files can't tell a codeshare from two airlines' flights on one route and day.
pub spec fn is_one_flight(a: Segment, b: Segment) -> Bool {
  a.date == b.date
    and a.origin == b.origin
    and if a.carrier == b.carrier { a.number == b.number } else { a.destination == b.destination }
}

// The trip earns for this leg's flight, under its number or another.
pub spec fn earns_for(compared: Comparison, leg: Segment) -> Bool {
  any earning: Leg {
    earns_in(compared, earning) and is_one_flight(leg, earning.segment())
  }
}

spec fn share_a_flight(a: Comparison, b: Comparison) -> Bool {
  a.trip.member == b.trip.member
    and any leg: Leg { earns_in(a, leg) and earns_for(b, leg.segment()) }
}

pub spec fn has_overlap(comparisons: [Comparison]) -> Bool {
  any i in 0..comparisons.size {
    any j in 0..i { share_a_flight(comparisons[i], comparisons[j]) }
  }
}

// A top-up can pay for a leg that the passenger changed, if it shares a replacement with a forced
// one.
fn earning_legs(compared: Comparison) -> List<Leg> {
  claim every leg: Leg { result.has(leg) == earns_in(compared, leg) }

  taken_away = compared.trip.booked
    .filter(booking => booking.changed_by == :airline)
    .map(booking => booking.leg.value)
  topped_up = compared.award.credits
    .filter(credit => credit.top_up > 0)
    .flat_map(credit => credit.legs.booked)
    .map(booking => booking.rated.leg)
  compared.trip.flown + taken_away + topped_up
}

// What has earned so far: the flights, and the carriers on each day's routes.
type Credited {
  flights: Set<(Member, Flight)> = Set(),
  carriers: Map<(Member, DatedRoute), List<Carrier>> = Map(),
}

fn Credited.has(self, member: Member, leg: Segment) -> Bool {
  if @flights.has((member, leg.flight())) { return true }

  carriers = @carriers.get((member, leg.dated_route())) else return false
  carriers.any(carrier => carrier != leg.carrier)
}

fn Credited.add(edit self, member: Member, legs: [Leg]) {
  claim every anyone: Member {
    every other: Segment {
      @has(anyone, other)
        == ((old self).has(anyone, other)
          or (anyone == member and legs.any(leg => is_one_flight(other, leg.segment()))))
    }
  }

  for leg in legs {
    @flights.add((member, leg.flight()))
    @carriers.get_or_insert((member, leg.dated_route()), []).push_unique(leg.carrier)
  }
}

pub fn check_overlaps(comparisons: [Comparison]) {
  // **Credited once.** A flight earns in only one of a member's trips, under any airline's number.
  claim fails == has_overlap(comparisons)

  var credited = Credited {}
  for at, compared in comparisons {
    invariant every member: Member {
      every leg: Segment {
        credited.has(member, leg) == any j in 0..at {
          comparisons[j].trip.member == member and earns_for(comparisons[j], leg)
        }
      }
    }

    trip = compared.trip
    earning = earning_legs(compared)
    if earning.first_where(leg => credited.has(trip.member, leg.segment())) is some(leg) {
      fail BadLeg { trip: trip.name, leg, fault: :other_trip }
    }

    credited.add(trip.member, earning)
  }
}

// A leg that earns in the file is one flight with an entry that's paid in a trip outside it.
pub spec fn has_paid_flight(comparisons: [Comparison], posted: Ledger) -> Bool {
  any trip: TripId {
    any entry: Entry {
      posted.balance(trip, entry) > 0
        and comparisons.all(compared => compared.trip.id() != trip)
        and comparisons.any(
          compared => compared.trip.member == trip.member and earns_for(compared, entry.segment)
        )
    }
  }
}

// Finds the first of the file's legs that would earn for a flight that's been paid.
fn already_paid(comparisons: [Comparison], paid_in: TripId, paid_as: Segment) -> AlreadyPaid {
  for compared in comparisons {
    for leg in earning_legs(compared) {
      var alone = Credited {}
      alone.add(compared.trip.member, [leg])
      if alone.has(paid_in.member, paid_as) {
        return AlreadyPaid { trip: compared.trip.name, leg, paid_in: paid_in.name, paid_as }
      }
    }
  }

  panic("some trip earns for that flight")
}

fn all_credited(comparisons: [Comparison]) -> Credited {
  claim every member: Member {
    every leg: Segment {
      result.has(member, leg)
        == comparisons.any(compared => compared.trip.member == member and earns_for(compared, leg))
    }
  }

  var credited = Credited {}
  for compared in comparisons { credited.add(compared.trip.member, earning_legs(compared)) }
  credited
}

// The entries of a trip that's in the file don't count, since they're about to be corrected.
pub fn check_already_paid(comparisons: [Comparison], posted: Ledger) {
  claim fails == has_paid_flight(comparisons, posted)

  credited = all_credited(comparisons)
  listed = Set.of(comparisons.map(compared => compared.trip.id()))
  for trip, balances in posted.by_trip {
    if listed.has(trip) { continue }

    for entry, miles in balances.by_entry {
      if miles.sign() > 0 and credited.has(trip.member, entry.segment) {
        fail already_paid(comparisons, trip, entry.segment)
      }
    }
  }
}
