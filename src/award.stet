// The new award: what was flown, plus a top-up wherever the airline's change would have cost miles.
import ./align { Match, RatedBooking, align, all_booked, all_flown, is_as_booked, is_in_step }
import ./earning { RatedLeg }

pub spec fn miles_flown(legs: [RatedLeg]) -> Int { legs.sum(leg => leg.miles()) }
pub spec fn miles_booked(legs: [RatedBooking]) -> Int { legs.sum(leg => leg.rated.miles()) }

// What the booked legs would have earned, apart from those that the passenger changed.
pub spec fn miles_owed(legs: [RatedBooking]) -> Int {
  legs.sum(leg => if leg.changed_by == :passenger { 0 } else { leg.rated.miles() })
}

// What the booked legs that the airline changed would have earned.
pub spec fn miles_taken(legs: [RatedBooking]) -> Int {
  legs.sum(leg => if leg.changed_by == :airline { leg.rated.miles() } else { 0 })
}

// The guarantee is lost only if the passenger changed every booked leg in the match.
fn is_guaranteed(booked: [RatedBooking]) -> Bool { booked.any(leg => leg.changed_by != :passenger) }

// `miles` is all that the match earns, with its top-up.
pub type Credit { pub readonly legs: Match, pub readonly top_up: Int, pub readonly miles: Int }
  claim @top_up >= 0 and @miles == miles_flown(@legs.flown) + @top_up

  // **Forced changes.** They never earn less than the booked legs that they cover.
  claim if @legs.booked.any(leg => leg.changed_by == :airline) {
    @miles >= miles_booked(@legs.booked)
  }

  // A top-up is never more than the airline took away.
  claim @top_up <= miles_taken(@legs.booked)

  // **Chosen changes** earn just what was flown.
  claim if @legs.booked.all(leg => leg.changed_by == :passenger) { @top_up == 0 }

  // **Bonuses never earn further bonuses.** A top-up makes up the booked miles, and no more.
  claim @top_up == 0 or @miles == miles_booked(@legs.booked)

// Only a change by the airline is topped up.
pub spec fn is_topped_up_only_if_forced(credit: Credit) -> Bool {
  credit.top_up == 0 or credit.legs.booked.any(leg => leg.changed_by == :airline)
}

fn credit(legs: Match) -> Credit {
  claim result.legs == legs
  claim result.miles >= miles_owed(legs.booked)
  claim if is_as_booked(legs.booked, legs.flown) { result.top_up == 0 }

  flown = legs.flown.sum(leg => leg.miles())
  booked = legs.booked.sum(leg => leg.rated.miles())
  miles = if is_guaranteed(legs.booked) { max(flown, booked) } else { flown }
  Credit { legs, top_up: miles - flown, miles }
}

pub data Award { credits: List<Credit>, miles: Int }

pub fn award(booked: [RatedBooking], flown: [RatedLeg]) -> Award {
  // **Credited once.** The award is each flown leg's miles, once, and the top-ups.
  claim result.credits.flat_map(each => each.legs.flown) == flown
  claim result.credits.flat_map(each => each.legs.booked) == booked
  claim result.miles == miles_flown(flown) + result.credits.sum(each => each.top_up)
  claim result.miles == result.credits.sum(each => each.miles)

  // However the legs are lined up, the member loses nothing, and no booked leg is paid for twice.
  claim result.miles >= miles_owed(booked)
  claim miles_flown(flown) <= result.miles <= miles_flown(flown) + miles_booked(booked)

  // **Undisrupted trips** earn just what was flown.
  claim if is_as_booked(booked, flown) { result.miles == miles_flown(flown) }

  // **Chosen changes** earn just what was flown, unless they share a match with a forced one.
  claim if is_in_step(booked, flown) {
    result.credits.all(each => is_topped_up_only_if_forced(each))
  }

  matches = align(booked, flown)
  var credits = List<Credit>(), miles = 0
  for at, legs in matches {
    invariant credits.flat_map(each => each.legs.flown) == all_flown(matches[..at])
    invariant miles == miles_flown(all_flown(matches[..at])) + credits.sum(each => each.top_up)
    invariant miles >= miles_owed(all_booked(matches[..at]))
    invariant 0 <= credits.sum(each => each.top_up) <= miles_booked(all_booked(matches[..at]))
    invariant if is_as_booked(booked, flown) { credits.sum(each => each.top_up) == 0 }
    invariant if is_in_step(booked, flown) {
      credits.all(each => is_topped_up_only_if_forced(each))
    }

    earned = credit(legs)
    miles += earned.miles
    credits.push(earned)
  }

  Award { credits, miles }
}
