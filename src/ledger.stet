// What has been posted so far: the balance of each trip's entries.
import big { Integer }
import ./postings { Entry, Posting, added_in, added_to, each_posting }
import ./trips { TripId }

// The entries stay in the order that they first came in, even when their balance is 0.
pub type Balances { pub readonly by_entry: Map<Entry, Integer> = Map() }

pub fn Balances.new() -> Balances { Balances {} }

pub spec fn Balances.of(self, entry: Entry) -> Int {
  if @by_entry.get(entry) is some(miles) { miles.value() } else { 0 }
}

pub spec fn Balances.total(self) -> Int { @by_entry.values().sum(miles => miles.value()) }

pub fn Balances.add(edit self, entry: Entry, miles: Integer) {
  claim every other: Entry {
    @of(other) == (old self).of(other) + if other == entry { miles.value() } else { 0 }
  }

  claim @total() == (old self).total() + miles.value()

  @by_entry[entry] = if @by_entry.get(entry) is some(had) { had.add(miles) } else { miles }
}

pub fn Balances.subtract(edit self, paid: Balances) {
  claim every entry: Entry { @of(entry) == (old self).of(entry) - paid.of(entry) }
  claim @total() == (old self).total() - paid.total()

  for entry, miles in paid.by_entry { @add(entry, miles.neg()) }
}

pub type Ledger { pub readonly by_trip: Map<TripId, Balances> = Map() }

pub fn Ledger.new() -> Ledger { Ledger {} }

pub spec fn Ledger.balance(self, trip: TripId, entry: Entry) -> Int {
  if @by_trip.get(trip) is some(balances) { balances.of(entry) } else { 0 }
}

pub spec fn Ledger.total(self, trip: TripId) -> Int {
  if @by_trip.get(trip) is some(balances) { balances.total() } else { 0 }
}

pub fn Ledger.post(edit self, posting: Posting) {
  // A line adds its miles to its own entry, and to no other.
  claim every trip: TripId {
    every entry: Entry {
      @balance(trip, entry) == (old self).balance(trip, entry) + added_to([posting], trip, entry)
    }
  }

  claim every trip: TripId {
    @total(trip) == (old self).total(trip) + added_in([posting], trip)
  }

  @by_trip.get_or_insert(posting.trip, Balances()).add(posting.entry, posting.miles)
}

pub fn Ledger.decode(source: [u8]) -> Ledger {
  var ledger = Ledger()
  each_posting(source, posting => ledger.post(posting))
  ledger
}
