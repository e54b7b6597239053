// Refuses a flight that would earn in the file, while it stays paid in a trip that's only in the
// ledger. overlaps.stet says which legs earn, and when two of them are one flight.
import ./comparison { Comparison }
import ./ledger { Ledger }
import ./legs { Segment }
import ./overlaps { Credited, earning_legs, earns_for }
import ./postings { Entry }
import ./refusals { AlreadyPaid }
import ./trips { Member, TripId }

// A leg that earns in the file is one flight with an entry that's paid in a trip outside it.
pub spec fn has_paid_flight(comparisons: [Comparison], posted: Ledger) -> Bool {
  any trip: TripId {
    any entry: Entry {
      posted.balance(trip, entry) > 0
        and comparisons.all(compared => compared.trip.id() != trip)
        and comparisons.any(
          compared => compared.trip.member == trip.member and earns_for(compared, entry.segment)
        )
    }
  }
}

// Finds the first of the file's legs that would earn for a flight that's been paid.
fn name_paid_leg(comparisons: [Comparison], paid_in: TripId, paid_as: Segment) -> AlreadyPaid {
  for compared in comparisons {
    for leg in earning_legs(compared) {
      var alone = Credited()
      alone.add(compared.trip.member, [leg])
      if alone.has(paid_in.member, paid_as) {
        return AlreadyPaid { trip: compared.trip.name, leg, paid_in: paid_in.name, paid_as }
      }
    }
  }

  panic("some trip earns for that flight")
}

fn all_credited(comparisons: [Comparison]) -> Credited {
  claim every member: Member {
    every leg: Segment {
      result.has(member, leg)
        == comparisons.any(compared => compared.trip.member == member and earns_for(compared, leg))
    }
  }

  var credited = Credited()
  for compared in comparisons { credited.add(compared.trip.member, earning_legs(compared)) }
  credited
}

// The entries of a trip that's in the file don't count, since they're about to be corrected.
pub fn check_already_paid(comparisons: [Comparison], posted: Ledger) {
  claim fails == has_paid_flight(comparisons, posted)

  credited = all_credited(comparisons)
  listed = Set.of(comparisons.map(compared => compared.trip.id()))
  for trip, balances in posted.by_trip {
    if listed.has(trip) { continue }

    for entry, miles in balances.by_entry {
      if miles.sign() > 0 and credited.has(trip.member, entry.segment) {
        fail name_paid_leg(comparisons, trip, entry.segment)
      }
    }
  }
}
