// What has been posted so far: the balance of each trip's entries.
import big { Integer }
import ./postings { Entry, Posting, each_posting }
import ./trips { TripId }

// The entries stay in the order that they first came in, even when their balance is 0.
pub type Balances { pub readonly by_entry: Map<Entry, Integer> = Map() }

pub fn Balances.new() -> Balances { Balances {} }

pub fn Balances.add(edit self, entry: Entry, miles: Integer) {
  @by_entry[entry] = if @by_entry.get(entry) is some(had) { had.add(miles) } else { miles }
}

pub type Ledger { pub readonly by_trip: Map<TripId, Balances> = Map() }

pub fn Ledger.new() -> Ledger { Ledger {} }

pub fn Ledger.post(edit self, posting: Posting) {
  @by_trip.get_or_insert(posting.trip, Balances()).add(posting.entry, posting.miles)
}

pub fn Ledger.decode(source: [u8]) -> Ledger {
  var ledger = Ledger()
  each_posting(source, posting => ledger.post(posting))
  ledger
}
