// Splits a trip's award among the entries that it's posted to.
import ./award { Award, Credit }
import ./earning { RatedLeg }
import ./postings { Entry, Kind }

pub data Due { entry: Entry, miles: Int }

fn entry_for(kind: Kind, rated: RatedLeg) -> Entry { Entry { kind, segment: rated.leg.segment() } }

// Every booked leg gets a share, if only of 0, since that gives its entry its place in the output.
fn shares(credit: Credit) -> List<Due> {
  var shared = List<Due>(), left = credit.top_up
  for booking in credit.legs.booked {
    miles = if booking.changed_by == :airline { min(left, booking.rated.miles()) } else { 0 }
    shared.push(Due { entry: entry_for(:top_up, booking.rated), miles })
    left -= miles
  }

  shared
}

// Lists the flown legs, and then the booked ones.
pub fn dues(earned: Award) -> List<Due> {
  flown = earned.credits
    .flat_map(credit => credit.legs.flown)
    .map(rated => Due { entry: entry_for(:flown, rated), miles: rated.miles() })
  flown + earned.credits.flat_map(credit => shares(credit))
}
