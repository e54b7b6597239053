// Where a booked and a flown journey must be split, and where they mustn't. None of this is a
// guess.
import ./earning { RatedLeg }
import ./meetings { Meeting }

// Returns the point just before each flight that's in both journeys, wherever it landed.
pub fn shared_flights(booked: [RatedLeg], flown: [RatedLeg]) -> List<Meeting> {
  claim every i in 0..booked.size {
    every j in 0..flown.size {
      if booked[i].leg.flight() == flown[j].leg.flight() {
        result.has(Meeting { booked: i, flown: j })
      }
    }
  }

  var found = List<Meeting>()
  for j, rated in flown {
    flight = rated.leg.flight()
    for i, booking in booked {
      if booking.leg.flight() == flight { found.push(Meeting { booked: i, flown: j }) }
    }
  }

  found
}

// A split here would put one of the shared flights on one side, and its booking on the other.
pub fn parts_a_flight(split: Meeting, shared: [Meeting]) -> Bool {
  shared.any(own => (own.booked < split.booked) != (own.flown < split.flown))
}
