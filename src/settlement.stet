// Works out the lines that bring the ledger to what each trip is due.
import big { Integer }
import ./already_paid { check_already_paid, has_paid_flight }
import ./comparison { Comparison, adds_up }
import ./dues { Due, due_to, dues, pays }
import ./ledger { Balances, Ledger }
import ./legs { Date, Leg }
import ./overlaps { earns_for, earns_in, has_overlap, is_one_flight }
import ./postings { Entry, Posting, added_in, added_to }
import ./refusals { PaidInWaitingTrip }
import ./trips { TripId }

fn as_balances(listed: [Due]) -> Balances {
  claim every entry: Entry { result.of(entry) == due_to(listed, entry) }
  claim result.total() == listed.sum(due => due.miles)

  var balances = Balances()
  for due in listed { balances.add(due.entry, Integer.from_int(due.miles)) }

  balances
}

// Each entry's due less its balance. The trip's own legs come first, and then its other entries.
fn still_owed(compared: Comparison, posted: Ledger) -> Balances {
  claim every entry: Entry {
    result.of(entry)
      == due_to(dues(compared.award), entry) - posted.balance(compared.trip.id(), entry)
  }

  claim if adds_up(compared) {
    result.total() == compared.award.miles - posted.total(compared.trip.id())
  }

  var owed = as_balances(dues(compared.award))
  if posted.by_trip.get(compared.trip.id()) is some(paid) { owed.subtract(paid) }
  owed
}

fn lines_for(trip: TripId, owed: Balances) -> List<Posting> {
  claim every line in result {
    line.trip == trip and line.miles.value() == owed.of(line.entry) and line.miles.value() != 0
  }

  claim every entry: Entry { added_to(result, trip, entry) == owed.of(entry) }
  claim added_in(result, trip) == owed.total()

  var lines = List<Posting>()
  for entry, miles in owed.by_entry {
    if not miles.is_zero() { lines.push(Posting { trip, entry, miles }) }
  }

  lines
}

spec fn corrects(line: Posting, compared: Comparison, posted: Ledger) -> Bool {
  line.trip == compared.trip.id()
    and line.miles.value() != 0
    and line.miles.value()
      == due_to(dues(compared.award), line.entry) - posted.balance(line.trip, line.entry)
}

pub fn settle(comparisons: [Comparison], posted: Ledger) -> List<Posting> {
  proved require comparisons.all(compared => adds_up(compared))
  proved require comparisons.all_distinct(compared => compared.trip.id())

  // With these lines, each entry of a trip in the file has what it's due.
  claim every compared in comparisons {
    every entry: Entry {
      posted.balance(compared.trip.id(), entry) + added_to(result, compared.trip.id(), entry)
        == due_to(dues(compared.award), entry)
    }
  }

  // **Exactly its new award,** whatever it had before.
  claim every compared in comparisons {
    posted.total(compared.trip.id()) + added_in(result, compared.trip.id()) == compared.award.miles
  }

  // Each line is the whole correction of a wrong balance, in a trip that's in the file.
  claim every line in result {
    comparisons.any(compared => corrects(line, compared, posted))
  }

  // Miles are taken back only from a balance above 0.
  claim every line in result {
    line.miles.value() > 0 or posted.balance(line.trip, line.entry) > 0
  }

  var lines = List<Posting>()
  for compared in comparisons {
    lines.append(lines_for(compared.trip.id(), still_owed(compared, posted)))
  }

  lines
}

spec fn not_waiting(comparisons: [Comparison], through: Date?) -> [Comparison] {
  comparisons.filter(compared => not compared.trip.waits(through))
}

// A trip that's settled now earns for a flight that's paid in one of the member's waiting trips.
spec fn stays_paid(comparisons: [Comparison], posted: Ledger, through: Date?) -> Bool {
  any waiting in comparisons {
    waiting.trip.waits(through) and any entry: Entry {
      posted.balance(waiting.trip.id(), entry) > 0 and comparisons.any(compared => {
        not compared.trip.waits(through)
          and compared.trip.member == waiting.trip.member
          and earns_for(compared, entry.segment)
      })
    }
  }
}

// Settles the trips that don't wait.
pub fn settle_through(
  take comparisons: List<Comparison>,
  posted: Ledger,
  through: Date?,
) -> List<Posting> {
  proved require comparisons.all(compared => adds_up(compared))
  proved require comparisons.all_distinct(compared => compared.trip.id())
  proved require not has_paid_flight(comparisons, posted)

  claim fails == stays_paid(old comparisons, posted, through)

  // The other trips get just the lines that they would in a file of their own.
  claim if succeeds {
    result == settle(not_waiting(old comparisons, through), posted)
      and not has_paid_flight(not_waiting(old comparisons, through), posted)
  }

  // **Exactly its new award,** unless it waits. **A waiting trip's miles stay as they were.**
  claim if succeeds {
    every compared in old comparisons {
      spec trip = compared.trip.id()
      if compared.trip.waits(through) {
        result.all(line => line.trip != trip)
      } else {
        posted.total(trip) + added_in(result, trip) == compared.award.miles
      }
    }
  }

  ready = comparisons.into_filtered(compared => not compared.trip.waits(through))

  // Nothing is taken back from a waiting trip, so its flights stay paid, like those of a trip
  // that's only in the ledger.
  if through is not none {
    check_already_paid(ready, posted) catch paid { fail PaidInWaitingTrip { paid } }
  }

  settle(ready, posted)
}

spec fn is_appended(before: Ledger, lines: [Posting], after: Ledger) -> Bool {
  every trip: TripId {
    every entry: Entry {
      after.balance(trip, entry) == before.balance(trip, entry) + added_to(lines, trip, entry)
    }
  }
}

pub proof fn settling_again_prints_nothing(
  comparisons: [Comparison],
  before: Ledger,
  after: Ledger,
) {
  require comparisons.all(compared => adds_up(compared))
  require comparisons.all_distinct(compared => compared.trip.id())

  claim if is_appended(before, settle(comparisons, before), after) {
    settle(comparisons, after).is_empty()
  }
}

// Whatever the entry is due is for a leg that earns in the trip.
spec fn is_earned(compared: Comparison, entry: Entry) -> Bool {
  due_to(dues(compared.award), entry) == 0
    or any leg: Leg { earns_in(compared, leg) and leg.segment() == entry.segment }
}

proof fn only_earning_legs_are_due(compared: Comparison, entry: Entry) {
  require adds_up(compared)

  claim is_earned(compared, entry)

  due = dues(compared.award).first_where(each => each.entry == entry and each.miles != 0)
    else return
  credit = compared.award.credits.first_where(each => pays(each, due)) else return
  if credit.legs.flown.first_where(each => each.leg.segment() == entry.segment) is some(rated) {
    prove compared.award.credits.flat_map(each => each.legs.flown).has(rated)
    prove earns_in(compared, rated.leg)
  } else if credit.legs.booked.first_where(each => each.rated.leg.segment() == entry.segment)
      is some(booking) {
    prove earns_in(compared, booking.rated.leg)
  }
}

// **Never paid twice.** Afterward, a flight that's paid in one of the file's trips is paid in no
// other trip of that member, whether that's in the file or only in the ledger.
pub proof fn no_flight_stays_paid_twice(
  comparisons: [Comparison],
  before: Ledger,
  after: Ledger,
  trip: TripId,
  entry: Entry,
  other_trip: TripId,
  other_entry: Entry,
) {
  require comparisons.all(compared => adds_up(compared))
  require comparisons.all_distinct(compared => compared.trip.id())
  require not has_overlap(comparisons), not has_paid_flight(comparisons, before)
  require comparisons.any(compared => compared.trip.id() == trip)
  require other_trip.member == trip.member, other_trip.name != trip.name
  require is_one_flight(entry.segment, other_entry.segment)

  claim if is_appended(before, settle(comparisons, before), after) {
    after.balance(trip, entry) <= 0 or after.balance(other_trip, other_entry) <= 0
  }

  ours = comparisons.find_where(compared => compared.trip.id() == trip) else return
  only_earning_legs_are_due(comparisons[ours], entry)
  if comparisons.find_where(compared => compared.trip.id() == other_trip) is some(other) {
    only_earning_legs_are_due(comparisons[other], other_entry)
    prove due_to(dues(comparisons[ours].award), entry) == 0
      or due_to(dues(comparisons[other].award), other_entry) == 0
  } else {
    prove due_to(dues(comparisons[ours].award), entry) == 0
      or before.balance(other_trip, other_entry) <= 0
    prove added_to(settle(comparisons, before), other_trip, other_entry) == 0
  }
}

// **Never paid twice,** even if the other trip waits.
pub proof fn waiting_pays_no_flight_twice(
  comparisons: List<Comparison>,
  through: Date?,
  before: Ledger,
  after: Ledger,
  settled: Comparison,
  entry: Entry,
  other_trip: TripId,
  other_entry: Entry,
) {
  require comparisons.all(compared => adds_up(compared))
  require comparisons.all_distinct(compared => compared.trip.id())
  require not has_overlap(comparisons), not has_paid_flight(comparisons, before)
  require comparisons.has(settled), not settled.trip.waits(through)
  require other_trip.member == settled.trip.member, other_trip.name != settled.trip.name
  require is_one_flight(entry.segment, other_entry.segment)

  claim if settle_through(comparisons, before, through) returns lines {
    if is_appended(before, lines, after) {
      after.balance(settled.trip.id(), entry) <= 0 or after.balance(other_trip, other_entry) <= 0
    }
  }

  ready = not_waiting(comparisons, through)
  if has_paid_flight(ready, before) { return }
  no_flight_stays_paid_twice(
    ready,
    before,
    after,
    settled.trip.id(),
    entry,
    other_trip,
    other_entry,
  )
}

// The second run isn't refused either.
pub proof fn settling_through_again_prints_nothing(
  comparisons: List<Comparison>,
  through: Date?,
  before: Ledger,
  after: Ledger,
) {
  require comparisons.all(compared => adds_up(compared))
  require comparisons.all_distinct(compared => compared.trip.id())
  require not has_paid_flight(comparisons, before)

  claim if settle_through(comparisons, before, through) returns lines {
    if is_appended(before, lines, after) {
      not has_paid_flight(comparisons, after)
        and not stays_paid(comparisons, after, through)
        and if settle_through(comparisons, after, through) returns again { again.is_empty() }
    }
  }

  ready = not_waiting(comparisons, through)
  settling_again_prints_nothing(ready, before, after)
  if is_appended(before, settle(ready, before), after) {
    prove every trip: TripId {
      every entry: Entry {
        ready.any(compared => compared.trip.id() == trip)
          or added_to(settle(ready, before), trip, entry) == 0
      }
    }

    prove not has_paid_flight(comparisons, after)
    prove stays_paid(comparisons, after, through) == stays_paid(comparisons, before, through)
  }
}
