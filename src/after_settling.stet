// What holds once the lines that `settle` returns are appended to the ledger. The two public proofs
// are the promises, and the rest are steps toward them. Nothing here runs.
part of settlement

spec fn is_appended(before: Ledger, lines: [Posting], after: Ledger) -> Bool {
  every trip: TripId {
    every entry: Entry {
      after.balance(trip, entry) == before.balance(trip, entry) + added_to(lines, trip, entry)
    }
  }
}

// **Settling again prints nothing,** and isn't refused for a flight that's already paid.
pub proof fn settling_again_prints_nothing(
  comparisons: List<Comparison>,
  through: Date?,
  before: Ledger,
  after: Ledger,
) {
  require comparisons.all(compared => adds_up(compared))
  require comparisons.all_distinct(compared => compared.trip.id())
  require not has_paid_flight(comparisons, before)

  claim if settle(comparisons, before, through) returns lines {
    if is_appended(before, lines, after) {
      not has_paid_flight(comparisons, after)
        and not stays_paid(comparisons, after, through)
        and if settle(comparisons, after, through) returns again { again.is_empty() }
    }
  }

  ready = not_waiting(comparisons, through)
  if settle(comparisons, before, through) returns lines and is_appended(before, lines, after) {
    prove every trip: TripId {
      every entry: Entry {
        ready.any(compared => compared.trip.id() == trip) or added_to(lines, trip, entry) == 0
      }
    }

    prove not has_paid_flight(comparisons, after)
    prove stays_paid(comparisons, after, through) == stays_paid(comparisons, before, through)
  }
}

// **Never paid twice.** A flight that's paid in a settled trip is paid in no other trip of that
// member, whether that trip was settled too, waits or is only in the ledger.
pub proof fn no_flight_stays_paid_twice(
  comparisons: List<Comparison>,
  through: Date?,
  before: Ledger,
  after: Ledger,
  settled: Comparison,
  entry: Entry,
  other_trip: TripId,
  other_entry: Entry,
) {
  require comparisons.all(compared => adds_up(compared))
  require comparisons.all_distinct(compared => compared.trip.id())
  require not has_overlap(comparisons), not has_paid_flight(comparisons, before)
  require comparisons.has(settled), not settled.trip.waits(through)
  require other_trip.member == settled.trip.member, other_trip.name != settled.trip.name
  require is_one_flight(entry.segment, other_entry.segment)

  claim if settle(comparisons, before, through) returns lines {
    if is_appended(before, lines, after) {
      after.balance(settled.trip.id(), entry) <= 0 or after.balance(other_trip, other_entry) <= 0
    }
  }

  ready = not_waiting(comparisons, through)
  prove ready.has(settled)
  only_earning_legs_are_due(settled, entry)
  if ready.first_where(compared => compared.trip.id() == other_trip) is some(other) {
    only_earning_legs_are_due(other, other_entry)
    prove due_to(dues(settled.award), entry) == 0 or due_to(dues(other.award), other_entry) == 0
  } else {
    prove if settle(comparisons, before, through) returns lines {
      added_to(lines, other_trip, other_entry) == 0
    }
  }
}

// Whatever the entry is due is for a leg that earns in the trip.
spec fn is_earned(compared: Comparison, entry: Entry) -> Bool {
  due_to(dues(compared.award), entry) == 0
    or any leg: Leg { earns_in(compared, leg) and leg.segment() == entry.segment }
}

proof fn only_earning_legs_are_due(compared: Comparison, entry: Entry) {
  require adds_up(compared)

  claim is_earned(compared, entry)

  due = dues(compared.award).first_where(each => each.entry == entry and each.miles != 0)
    else return
  credit = compared.award.credits.first_where(each => pays(each, due)) else return
  if credit.legs.flown.first_where(each => each.leg.segment() == entry.segment) is some(rated) {
    prove compared.award.credits.flat_map(each => each.legs.flown).has(rated)
    prove earns_in(compared, rated.leg)
  } else if credit.legs.booked.first_where(each => each.rated.leg.segment() == entry.segment)
      is some(booking) {
    prove earns_in(compared, booking.rated.leg)
  }
}
