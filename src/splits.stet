// Where a booked and a flown journey are split. Two rules come first, and the rest is a guess.
import ./earning { RatedLeg }
import ./guess { Split, fill_in, guess_splits }

// Returns the point just before each flight that's in both journeys, wherever it landed.
fn shared_flights(booked: [RatedLeg], flown: [RatedLeg]) -> List<Split> {
  claim every i in 0..booked.size {
    every j in 0..flown.size {
      if booked[i].leg.flight() == flown[j].leg.flight() {
        result.has(Split { booked: i, flown: j })
      }
    }
  }

  var found = List<Split>()
  for j, rated in flown {
    flight = rated.leg.flight()
    for i, booking in booked {
      if booking.leg.flight() == flight { found.push(Split { booked: i, flown: j }) }
    }
  }

  found
}

// A split here would put one of the shared flights on one side, and its booking on the other.
fn parts_a_flight(split: Split, shared: [Split]) -> Bool {
  shared.any(own => (own.booked < split.booked) != (own.flown < split.flown))
}

fn leave_together(a: RatedLeg, b: RatedLeg) -> Bool {
  a.leg.date == b.leg.date and a.origin_city == b.origin_city
}

// Returns, in order, the points just before each shared flight, and before each flown leg that
// follows a gap, if a booked leg leaves its city that day.
fn required_splits(booked: [RatedLeg], flown: [RatedLeg], previous: RatedLeg?) -> List<Split> {
  shared = shared_flights(booked, flown)
  var required = List<Split>(), first_left = 0
  for at, rated in flown {
    landed_in = if at == 0 { previous?.destination_city } else { flown[at - 1].destination_city }
    follows_gap = landed_in is some(city) and city != rated.origin_city
    if follows_gap
        and booked[first_left..].find_where(leg => leave_together(leg, rated)) is some(skipped) {
      split = Split { booked: first_left + skipped, flown: at }
      if not parts_a_flight(split, shared) {
        required.push(split)
        first_left = split.booked + 1
      }
    }

    if shared.first_where(own => own.flown == at) is some(split) {
      required.push(split)
      first_left = split.booked + 1
    }
  }

  required
}

// Booked legs that nothing replaced stand alone, so the journeys are also split between those.
fn has_split(found: [Split], split: Split) -> Bool {
  (split.flown == 0 or found.any(at => at.flown == split.flown and at.booked <= split.booked))
    and found.any(at => at.flown == split.flown and at.booked >= split.booked)
}

pub spec fn parts_no_flight(split: Split, booked: [RatedLeg], flown: [RatedLeg]) -> Bool {
  every i in 0..booked.size {
    every j in 0..flown.size {
      if booked[i].leg.flight() == flown[j].leg.flight() { (i < split.booked) == (j < split.flown) }
    }
  }
}

// Splits a stretch of the trip, given the flights on each side of it that were kept. The splits
// are in order, and one may be listed more than once.
pub fn splits(
  booked: [RatedLeg],
  flown: [RatedLeg],
  kept_before: RatedLeg?,
  kept_after: RatedLeg?,
) -> List<Split> {
  claim every split in result { parts_no_flight(split, booked, flown) }

  // The kept flight that follows may be either leg of a split after a gap.
  required = if kept_after is some(kept) {
    required_splits(booked + [kept], flown + [kept], kept_before)
  } else {
    required_splits(booked, flown, kept_before)
  }

  // A guess from the whole stretch has more to go on, so it stands unless it breaks a rule.
  shared = shared_flights(booked, flown)
  guessed = guess_splits(booked, flown)
  if required.all(split => has_split(guessed, split))
      and not guessed.any(split => parts_a_flight(split, shared)) {
    return guessed
  }

  // The filter keeps each flight with its booking, however the guess scores their pieces.
  fill_in(booked, flown, required, guess_splits).filter(split => not parts_a_flight(split, shared))
}
