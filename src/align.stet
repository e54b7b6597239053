// Lines a trip's flown legs up with its booked ones, as matches. README.md calls a match a
// replacement.
//
// A flight that's in both journeys was *kept* if it landed where it was booked to, in any cabin,
// and otherwise it was *diverted*. A *split* is a point in both journeys where one match ends and
// the next starts. The work takes three files, and each calls the next:
// 1. This one gives each kept flight a match of its own, and makes the other matches from the
//    splits of each *stretch* of legs that's left between those.
// 2. splits.stet chooses a stretch's splits, so that they follow README.md's two rules.
// 3. guess.stet guesses all that those rules leave open, by cities, dates and distances.
import ./earning { RatedLeg }
import ./legs { Leg }
import ./splits { splits }
import ./trips { Party }

pub data RatedBooking { rated: RatedLeg, changed_by: Party? }

// Some flown legs, and the booked legs that they cover. One of the lists may be empty.
pub data Match { booked: List<RatedBooking>, flown: List<RatedLeg> }

pub spec fn all_booked(matches: [Match]) -> [RatedBooking] { matches.flat_map(each => each.booked) }
pub spec fn all_flown(matches: [Match]) -> [RatedLeg] { matches.flat_map(each => each.flown) }

pub spec fn is_as_booked(booked: [RatedBooking], flown: [RatedLeg]) -> Bool {
  booked.size == flown.size and every at in 0..flown.size { booked[at].rated == flown[at] }
}

// A diverted flight doesn't stand alone as a kept one does, since it's the start of a rerouting.
fn is_kept(booked: Leg, flown: Leg) -> Bool {
  booked.flight() == flown.flight() and booked.destination == flown.destination
}

// Each booked leg that nobody changed was flown, and no two flights have swapped places.
pub spec fn is_in_step(booked: [RatedBooking], flown: [RatedLeg]) -> Bool {
  flown.all_distinct(rated => rated.leg.flight())
    and booked.all_distinct(booking => booking.rated.leg.flight())
    and booked.all(booking => booking.changed_by is not none or flown.has(booking.rated))
    and every later in 0..booked.size {
      every earlier in 0..later {
        every x in 0..flown.size {
          every y in 0..x {
            flown[x].leg.flight() != booked[earlier].rated.leg.flight()
              or flown[y].leg.flight() != booked[later].rated.leg.flight()
          }
        }
      }
    }
}

// Either the match was flown as booked, or someone changed each of its booked legs.
pub spec fn is_as_booked_or_changed(legs: Match) -> Bool {
  is_as_booked(legs.booked, legs.flown)
    or legs.booked.all(booking => booking.changed_by is not none)
}

pub spec fn Match.has_both(self, booking: RatedBooking, rated: RatedLeg) -> Bool {
  @booked.has(booking) and @flown.has(rated)
}

// Each flight that was kept or diverted is in one match with its booking.
pub spec fn flights_cover_bookings(
  matches: [Match],
  booked: [RatedBooking],
  flown: [RatedLeg],
) -> Bool {
  every booking in booked {
    every rated in flown {
      if booking.rated.leg.flight() == rated.leg.flight() {
        matches.any(each => each.has_both(booking, rated))
      }
    }
  }
}

// No flight is parted from its booking at this point, and the matches cover those before it.
spec fn covers_up_to(
  matches: [Match],
  booked: [RatedBooking],
  flown: [RatedLeg],
  booked_done: Int,
  flown_done: Int,
) -> Bool {
  every i in 0..booked.size {
    every j in 0..flown.size {
      if booked[i].rated.leg.flight() == flown[j].leg.flight() {
        (i < booked_done) == (j < flown_done)
          and (i >= booked_done or matches.any(each => each.has_both(booked[i], flown[j])))
      }
    }
  }
}

// Matches the legs between two splits. Booked legs that nothing replaced stand alone, so that one
// which the passenger skipped gets no guarantee from one which the airline canceled.
fn between_splits(booked: [RatedBooking], flown: [RatedLeg]) -> List<Match> {
  claim all_booked(result) == booked and all_flown(result) == flown
  claim flights_cover_bookings(result, booked, flown)

  if flown.is_empty() {
    return booked.map(booking => Match { booked: [booking], flown: [] })
  }

  [Match { booked: copy booked, flown: copy flown }]
}

// Matches a stretch, which has a kept flight on each side unless it starts or ends the trip.
fn match_stretch(
  booked: [RatedBooking],
  flown: [RatedLeg],
  kept_before: RatedLeg?,
  kept_after: RatedLeg?,
) -> List<Match> {
  claim all_booked(result) == booked and all_flown(result) == flown
  claim if booked.is_empty() and flown.is_empty() { result.is_empty() }
  claim if booked.all(booking => booking.changed_by is not none) {
    result.all(each => is_as_booked_or_changed(each))
  }

  claim flights_cover_bookings(result, booked, flown)

  if flown.is_empty() { return between_splits(booked, flown) }

  var matches = List<Match>(), booked_done = 0, flown_done = 0
  for next in splits(booked.map(booking => booking.rated), flown, kept_before, kept_after) {
    invariant all_booked(matches) == booked[..booked_done]
    invariant all_flown(matches) == flown[..flown_done]
    invariant if booked.all(booking => booking.changed_by is not none) {
      matches.all(each => is_as_booked_or_changed(each))
    }

    invariant covers_up_to(matches, booked, flown, booked_done, flown_done)

    matches.append(between_splits(booked[booked_done..next.booked], flown[flown_done..next.flown]))
    booked_done = next.booked
    flown_done = next.flown
  }

  matches + between_splits(booked[booked_done..], flown[flown_done..])
}

pub fn align(booked: [RatedBooking], flown: [RatedLeg]) -> List<Match> {
  // **Credited once.** Each leg is in exactly one match, and they stay in order.
  claim all_flown(result) == flown
  claim all_booked(result) == booked

  // In an undisrupted trip, each leg covers itself.
  claim if is_as_booked(booked, flown) { result.all(each => is_as_booked(each.booked, each.flown)) }

  // A leg that nobody changed is never swept into a replacement, which its guarantee would top up.
  claim if is_in_step(booked, flown) { result.all(each => is_as_booked_or_changed(each)) }

  // **A flight that was flown covers its booking,** whether it was kept or diverted.
  claim if is_in_step(booked, flown) { flights_cover_bookings(result, booked, flown) }

  var matches = List<Match>(), booked_done = 0, flown_done = 0
  for booked_at, booking in booked {
    invariant all_booked(matches) == booked[..booked_done]
    invariant all_flown(matches) == flown[..flown_done]
    invariant if is_as_booked(booked, flown) {
      booked_done == booked_at
        and flown_done == booked_at
        and matches.all(each => is_as_booked(each.booked, each.flown))
    }

    invariant flown_done == 0
      or (booked_done > 0
        and flown[flown_done - 1].leg.flight() == booked[booked_done - 1].rated.leg.flight())
    invariant if is_in_step(booked, flown) {
      every at in booked_done..booked_at { booked[at].changed_by is not none }
    }

    invariant if is_in_step(booked, flown) { matches.all(each => is_as_booked_or_changed(each)) }
    invariant if is_in_step(booked, flown) {
      covers_up_to(matches, booked, flown, booked_done, flown_done)
    }

    skipped =
      flown[flown_done..].find_where(rated => is_kept(booking.rated.leg, rated.leg)) else continue
    flown_at = flown_done + skipped
    matches.append(
      match_stretch(
        booked[booked_done..booked_at],
        flown[flown_done..flown_at],
        flown[..flown_done].last(),
        flown[flown_at],
      )
    )
    matches.push(Match { booked: [booking], flown: [flown[flown_at]] })
    booked_done = booked_at + 1
    flown_done = flown_at + 1
  }

  matches
    + match_stretch(booked[booked_done..], flown[flown_done..], flown[..flown_done].last(), none)
}
