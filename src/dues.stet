// Splits a trip's award among the entries that it's posted to.
import ./award { Award, Credit, miles_taken }
import ./earning { RatedLeg }
import ./postings { Entry, Kind }

pub data Due { entry: Entry, miles: Int }

fn entry_for(kind: Kind, rated: RatedLeg) -> Entry { Entry { kind, segment: rated.leg.segment() } }

fn own_miles(credit: Credit) -> List<Due> {
  claim result.size == credit.legs.flown.size and every at, rated in credit.legs.flown {
    result[at].entry == Entry { kind: :flown, segment: rated.leg.segment() }
      and result[at].miles == rated.miles()
  }

  credit.legs.flown.map(rated => Due { entry: entry_for(:flown, rated), miles: rated.miles() })
}

// Every booked leg gets a share, if only of 0, since that gives its entry its place in the output.
fn shares(credit: Credit) -> List<Due> {
  // In booked order, each leg that the airline changed takes what's left, up to its own miles.
  claim result.size == credit.legs.booked.size and every at, booking in credit.legs.booked {
    spec unshared = max(credit.top_up - miles_taken(credit.legs.booked[..at]), 0)
    result[at].entry == Entry { kind: :top_up, segment: booking.rated.leg.segment() }
      and result[at].miles == min(unshared, miles_taken([booking]))
  }

  // No mile of the top-up is lost or made up.
  claim result.sum(due => due.miles) == credit.top_up

  var shared = List<Due>(), left = credit.top_up
  for at, booking in credit.legs.booked {
    invariant left == max(credit.top_up - miles_taken(credit.legs.booked[..at]), 0)
    invariant shared.sum(due => due.miles) + left == credit.top_up

    miles = if booking.changed_by == :airline { min(left, booking.rated.miles()) } else { 0 }
    shared.push(Due { entry: entry_for(:top_up, booking.rated), miles })
    left -= miles
  }

  shared
}

pub spec fn pays(credit: Credit, due: Due) -> Bool {
  match due.entry.kind {
    :flown => credit.legs.flown.any(
      rated => rated.leg.segment() == due.entry.segment and rated.miles() == due.miles
    )
    :top_up => credit.top_up > 0
      and credit.legs.booked.any(booking => booking.rated.leg.segment() == due.entry.segment)
  }
}

// Lists the flown legs, and then the booked ones.
pub fn dues(earned: Award) -> List<Due> {
  claim result
    == earned.credits.flat_map(credit => own_miles(credit))
      + earned.credits.flat_map(credit => shares(credit))
  claim result.sum(due => due.miles) == earned.credits.sum(credit => credit.miles)

  // Miles are due only for a leg that was flown, or that a top-up pays for.
  claim every due in result {
    due.miles == 0 or earned.credits.any(credit => pays(credit, due))
  }

  claim every due in result { due.miles >= 0 }

  var flown = List<Due>(), top_ups = List<Due>()
  for at, credit in earned.credits {
    invariant (flown + top_ups).sum(due => due.miles)
      == earned.credits[..at].sum(done => done.miles)

    flown.append(own_miles(credit))
    top_ups.append(shares(credit))
  }

  flown + top_ups
}

// This is 0 for an entry that isn't listed.
pub spec fn due_to(listed: [Due], entry: Entry) -> Int {
  listed.sum(due => if due.entry == entry { due.miles } else { 0 })
}
