// Works out the lines that bring the ledger to what each trip is due.
//
// The claims of `settle` are the promises about one run. Those about the ledger afterward are in
// after_settling.stet.
part after_settling

import big { Integer }
import ./already_paid { check_already_paid, has_paid_flight }
import ./comparison { Comparison, adds_up }
import ./dues { Due, due_to, dues, pays }
import ./ledger { Balances, Ledger }
import ./legs { Date, Leg }
import ./overlaps { earns_for, earns_in, has_overlap, is_one_flight }
import ./postings { Entry, Posting, added_in, added_to }
import ./refusals { PaidInWaitingTrip }
import ./trips { TripId }

fn as_balances(listed: [Due]) -> Balances {
  claim every entry: Entry { result.of(entry) == due_to(listed, entry) }
  claim result.total() == listed.sum(due => due.miles)

  var balances = Balances()
  for due in listed { balances.add(due.entry, Integer.from_int(due.miles)) }

  balances
}

// Each entry's due less its balance. The trip's own legs come first, and then its other entries.
fn still_owed(compared: Comparison, posted: Ledger) -> Balances {
  claim every entry: Entry {
    result.of(entry)
      == due_to(dues(compared.award), entry) - posted.balance(compared.trip.id(), entry)
  }

  claim if adds_up(compared) {
    result.total() == compared.award.miles - posted.total(compared.trip.id())
  }

  var owed = as_balances(dues(compared.award))
  if posted.by_trip.get(compared.trip.id()) is some(paid) { owed.subtract(paid) }
  owed
}

fn lines_for(trip: TripId, owed: Balances) -> List<Posting> {
  claim every line in result {
    line.trip == trip and line.miles.value() == owed.of(line.entry) and line.miles.value() != 0
  }

  claim every entry: Entry { added_to(result, trip, entry) == owed.of(entry) }
  claim added_in(result, trip) == owed.total()

  var lines = List<Posting>()
  for entry, miles in owed.by_entry {
    if not miles.is_zero() { lines.push(Posting { trip, entry, miles }) }
  }

  lines
}

spec fn corrects(line: Posting, compared: Comparison, posted: Ledger) -> Bool {
  line.trip == compared.trip.id()
    and line.miles.value() != 0
    and line.miles.value()
      == due_to(dues(compared.award), line.entry) - posted.balance(line.trip, line.entry)
}

spec fn not_waiting(comparisons: [Comparison], through: Date?) -> [Comparison] {
  comparisons.filter(compared => not compared.trip.waits(through))
}

// A trip that's settled now earns for a flight that's paid in one of the member's waiting trips.
spec fn stays_paid(comparisons: [Comparison], posted: Ledger, through: Date?) -> Bool {
  any waiting in comparisons {
    waiting.trip.waits(through) and any entry: Entry {
      posted.balance(waiting.trip.id(), entry) > 0 and comparisons.any(compared => {
        not compared.trip.waits(through)
          and compared.trip.member == waiting.trip.member
          and earns_for(compared, entry.segment)
      })
    }
  }
}

// Returns the lines for the trips that don't wait. With no date, that's all of them.
pub fn settle(take comparisons: List<Comparison>, posted: Ledger, through: Date?) -> List<Posting> {
  proved require comparisons.all(compared => adds_up(compared))
  proved require comparisons.all_distinct(compared => compared.trip.id())
  proved require not has_paid_flight(comparisons, posted)

  claim fails == stays_paid(old comparisons, posted, through)

  // With these lines, each entry of a trip that doesn't wait has what it's due.
  claim if succeeds {
    every compared in not_waiting(old comparisons, through) {
      every entry: Entry {
        posted.balance(compared.trip.id(), entry) + added_to(result, compared.trip.id(), entry)
          == due_to(dues(compared.award), entry)
      }
    }
  }

  // **Exactly its new award,** unless it waits. **A waiting trip's miles stay as they were.**
  claim if succeeds {
    every compared in old comparisons {
      spec trip = compared.trip.id()
      if compared.trip.waits(through) {
        result.all(line => line.trip != trip)
      } else {
        posted.total(trip) + added_in(result, trip) == compared.award.miles
      }
    }
  }

  // Each line is the whole correction of a wrong balance, in a trip of the file that doesn't wait.
  claim if succeeds {
    every line in result {
      not_waiting(old comparisons, through).any(compared => corrects(line, compared, posted))
    }
  }

  // Miles are taken back only from a balance above 0.
  claim if succeeds {
    every line in result {
      line.miles.value() > 0 or posted.balance(line.trip, line.entry) > 0
    }
  }

  // No settled trip earns for a flight that's paid in a trip that isn't settled.
  claim if succeeds {
    not has_paid_flight(not_waiting(old comparisons, through), posted)
  }

  ready = comparisons.into_filtered(compared => not compared.trip.waits(through))

  // Nothing is taken back from a waiting trip, so its flights stay paid, like those of a trip
  // that's only in the ledger. With no date, no trip waits, so this would only repeat the caller's
  // check, at the cost of another pass over the ledger.
  if through is not none {
    check_already_paid(ready, posted) catch paid { fail PaidInWaitingTrip { paid } }
  }

  prove ready.all_distinct(compared => compared.trip.id())
  var lines = List<Posting>()
  for at, compared in ready {
    invariant every line in lines { ready[..at].any(done => corrects(line, done, posted)) }
    invariant every done in ready[..at] {
      every entry: Entry {
        posted.balance(done.trip.id(), entry) + added_to(lines, done.trip.id(), entry)
          == due_to(dues(done.award), entry)
      }
    }

    invariant every done in ready[..at] {
      posted.total(done.trip.id()) + added_in(lines, done.trip.id()) == done.award.miles
    }

    lines.append(lines_for(compared.trip.id(), still_owed(compared, posted)))
  }

  lines
}
