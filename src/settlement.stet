// Works out the lines that bring the ledger to what each trip is due.
import big { Integer }
import ./comparison { Comparison }
import ./dues { dues }
import ./ledger { Balances, Ledger }
import ./postings { Posting }

// Each entry's due less its balance. The trip's own legs come first, and then its other entries.
fn still_owed(compared: Comparison, posted: Ledger) -> Balances {
  var owed = Balances()
  for due in dues(compared.award) { owed.add(due.entry, Integer.from_int(due.miles)) }
  if posted.by_trip.get(compared.trip.id()) is some(paid) {
    for entry, miles in paid.by_entry { owed.add(entry, miles.neg()) }
  }

  owed
}

fn settle_trip(compared: Comparison, posted: Ledger) -> List<Posting> {
  still_owed(compared, posted).by_entry
    .map((entry, miles) => Posting { trip: compared.trip.id(), entry, miles })
    .filter(posting => not posting.miles.is_zero())
}

pub fn settle(comparisons: [Comparison], posted: Ledger) -> List<Posting> {
  comparisons.flat_map(compared => settle_trip(compared, posted))
}
