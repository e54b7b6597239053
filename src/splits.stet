// Chooses where to split a stretch of a trip. align.stet says how this fits into the lining up.
//
// Two rules come before the guess. A diverted flight starts a match with its booking, and so does a
// flown leg that follows a gap with a booked leg that leaves its city that day.
import ./earning { RatedLeg }
import ./guess { Split, fill_in, guess_splits }

// Returns the split just before each diverted flight. A stretch has no kept flights, so that's
// every flight that's in both of its journeys.
fn diversions(booked: [RatedLeg], flown: [RatedLeg]) -> List<Split> {
  claim every i in 0..booked.size {
    every j in 0..flown.size {
      if booked[i].leg.flight() == flown[j].leg.flight() {
        result.has(Split { booked: i, flown: j })
      }
    }
  }

  var found = List<Split>()
  for j, rated in flown {
    flight = rated.leg.flight()
    for i, booking in booked {
      if booking.leg.flight() == flight { found.push(Split { booked: i, flown: j }) }
    }
  }

  found
}

// The split would put a diverted flight on one side, and its booking on the other.
fn parts_a_flight(split: Split, diverted: [Split]) -> Bool {
  diverted.any(flight => (flight.booked < split.booked) != (flight.flown < split.flown))
}

fn leave_together(a: RatedLeg, b: RatedLeg) -> Bool {
  a.leg.date == b.leg.date and a.origin_city == b.origin_city
}

// Returns the splits that the two rules call for, in order.
fn required_splits(
  booked: [RatedLeg],
  flown: [RatedLeg],
  diverted: [Split],
  previous: RatedLeg?,
) -> List<Split> {
  var required = List<Split>(), first_left = 0
  for at, rated in flown {
    landed_in = if at == 0 { previous?.destination_city } else { flown[at - 1].destination_city }
    follows_gap = landed_in is some(city) and city != rated.origin_city
    if follows_gap
        and booked[first_left..].find_where(leg => leave_together(leg, rated)) is some(skipped) {
      split = Split { booked: first_left + skipped, flown: at }
      if not parts_a_flight(split, diverted) {
        required.push(split)
        first_left = split.booked + 1
      }
    }

    if diverted.first_where(flight => flight.flown == at) is some(split) {
      required.push(split)
      first_left = split.booked + 1
    }
  }

  required
}

// A split needn't be listed to be made. Between two splits that have no flown leg between them,
// each booked leg stands alone, so every point from the one to the other is a split too.
fn has_split(found: [Split], wanted: Split) -> Bool {
  // The start of the stretch counts as a split, though `found` needn't list it.
  has_one_before = wanted.flown == 0
    or found.any(split => split.flown == wanted.flown and split.booked <= wanted.booked)
  has_one_after = found.any(split => split.flown == wanted.flown and split.booked >= wanted.booked)
  has_one_before and has_one_after
}

pub spec fn parts_no_flight(split: Split, booked: [RatedLeg], flown: [RatedLeg]) -> Bool {
  every i in 0..booked.size {
    every j in 0..flown.size {
      if booked[i].leg.flight() == flown[j].leg.flight() { (i < split.booked) == (j < split.flown) }
    }
  }
}

// Splits a stretch of the trip, given the flights on each side of it that were kept. The splits
// are in order, and one may be listed more than once.
pub fn splits(
  booked: [RatedLeg],
  flown: [RatedLeg],
  kept_before: RatedLeg?,
  kept_after: RatedLeg?,
) -> List<Split> {
  claim every split in result { parts_no_flight(split, booked, flown) }

  diverted = diversions(booked, flown)

  // The kept flight that follows may be either leg of a split after a gap.
  required = if kept_after is some(kept) {
    required_splits(booked + [kept], flown + [kept], diverted, kept_before)
  } else {
    required_splits(booked, flown, diverted, kept_before)
  }

  // A guess from the whole stretch has more to go on, so it stands unless it breaks a rule.
  guessed = guess_splits(booked, flown)
  if required.all(split => has_split(guessed, split))
      and not guessed.any(split => parts_a_flight(split, diverted)) {
    return guessed
  }

  // The filter keeps each flight with its booking, however the guess scores their pieces.
  fill_in(booked, flown, required, guess_splits)
    .filter(split => not parts_a_flight(split, diverted))
}
