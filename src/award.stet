// The new award: what was flown, plus a top-up wherever the airline's change would have cost miles.
import ./align {
  Match, RatedBooking, align, all_booked, all_flown, flights_cover_bookings, is_as_booked,
  is_in_step, is_as_booked_or_changed,
}
import ./earning { RatedLeg }

pub spec fn miles_flown(legs: [RatedLeg]) -> Int { legs.sum(leg => leg.miles()) }
pub spec fn miles_booked(legs: [RatedBooking]) -> Int { legs.sum(leg => leg.rated.miles()) }

// What the booked legs would have earned, apart from those that the passenger changed.
pub spec fn miles_owed(legs: [RatedBooking]) -> Int {
  legs.sum(leg => if leg.changed_by == :passenger { 0 } else { leg.rated.miles() })
}

// What the booked legs that the airline changed would have earned.
pub spec fn miles_taken(legs: [RatedBooking]) -> Int {
  legs.sum(leg => if leg.changed_by == :airline { leg.rated.miles() } else { 0 })
}

// `miles` is all that the match earns, with its top-up.
pub type Credit { pub readonly legs: Match, pub readonly top_up: Int, pub readonly miles: Int }
  claim @top_up >= 0 and @miles == miles_flown(@legs.flown) + @top_up

  // **Forced changes** never earn less than the airline took away, and no top-up is more than that.
  claim @miles >= miles_taken(@legs.booked)
  claim @top_up <= miles_taken(@legs.booked)

  // Only that cap leaves a match short of all its booked legs.
  claim @miles >= miles_booked(@legs.booked) or @top_up == miles_taken(@legs.booked)

  // **Chosen changes** earn just what was flown, unless they share a match with a forced one.
  claim @top_up == 0 or @legs.booked.any(leg => leg.changed_by == :airline)

  // **Bonuses never earn further bonuses.** A top-up never goes past the booked miles.
  claim @top_up == 0 or @miles <= miles_booked(@legs.booked)

fn credit(legs: Match) -> Credit {
  claim result.legs == legs
  claim if is_as_booked_or_changed(legs) { result.miles >= miles_owed(legs.booked) }
  claim if is_as_booked(legs.booked, legs.flown) { result.top_up == 0 }

  flown = legs.flown.sum(leg => leg.miles())
  booked = legs.booked.sum(leg => leg.rated.miles())
  taken = legs.booked.sum(leg => if leg.changed_by == :airline { leg.rated.miles() } else { 0 })
  top_up = min(max(booked - flown, 0), taken)
  Credit { legs, top_up, miles: flown + top_up }
}

pub data Award { credits: List<Credit>, miles: Int }

pub fn award(booked: [RatedBooking], flown: [RatedLeg]) -> Award {
  // **Credited once.** The award is each flown leg's miles, once, and the top-ups.
  claim result.credits.flat_map(each => each.legs.flown) == flown
  claim result.credits.flat_map(each => each.legs.booked) == booked
  claim result.miles == miles_flown(flown) + result.credits.sum(each => each.top_up)
  claim result.miles == result.credits.sum(each => each.miles)

  // However the legs are lined up, the member loses nothing, and gains no more than was taken away.
  claim if is_in_step(booked, flown) { result.miles >= miles_owed(booked) }
  claim miles_flown(flown) <= result.miles <= miles_flown(flown) + miles_taken(booked)

  // **Undisrupted trips** earn just what was flown.
  claim if is_as_booked(booked, flown) { result.miles == miles_flown(flown) }

  claim if is_in_step(booked, flown) {
    flights_cover_bookings(result.credits.map(each => each.legs), booked, flown)
  }

  matches = align(booked, flown)
  var credits = List<Credit>(), miles = 0
  for at, legs in matches {
    invariant credits.flat_map(each => each.legs.flown) == all_flown(matches[..at])
    invariant miles == miles_flown(all_flown(matches[..at])) + credits.sum(each => each.top_up)
    invariant if is_in_step(booked, flown) { miles >= miles_owed(all_booked(matches[..at])) }
    invariant 0 <= credits.sum(each => each.top_up) <= miles_taken(all_booked(matches[..at]))
    invariant if is_as_booked(booked, flown) { credits.sum(each => each.top_up) == 0 }

    earned = credit(legs)
    miles += earned.miles
    credits.push(earned)
  }

  Award { credits, miles }
}
