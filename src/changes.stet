// Says in words how a match's flown legs differ from its booked ones. No miles depend on this.
import ./align { Match }
import ./legs { Leg }
import ./trips { Party }

pub table Change | label: Str {
  as_booked      | "as booked"
  rerouted       | "rerouted"
  other_airline  | "moved to another airline"
  cabin          | "cabin changed"
  rescheduled    | "rescheduled"
  canceled       | "canceled"
  added          | "added"
}

fn routes(legs: [Leg]) -> List<Text> { legs.map(leg => "{leg.origin}-{leg.destination}") }

// Returns at least one change, with the largest first.
pub fn changes(legs: Match) -> List<Change> {
  booked = legs.booked.map(booking => booking.rated.leg)
  flown = legs.flown.map(rated => rated.leg)
  if booked == flown { return [:as_booked] }
  if flown.is_empty() { return [:canceled] }
  if booked.is_empty() { return [:added] }

  var found = List<Change>()
  if Set.of(booked.map(leg => leg.carrier)) != Set.of(flown.map(leg => leg.carrier)) {
    found.push(:other_airline)
  }

  if routes(booked) != routes(flown) { found.push(:rerouted) }
  if Set.of(booked.map(leg => leg.cabin)) != Set.of(flown.map(leg => leg.cabin)) {
    found.push(:cabin)
  }

  if found.is_empty() { [:rescheduled] } else { found }
}

// Returns a phrase such as "rerouted and cabin changed, by the airline".
pub fn describe(legs: Match) -> Text {
  found = changes(legs)
  what = found.map(change => change.label).join(" and ")
  parties = Party.all.filter(party => legs.booked.any(booking => booking.changed_by == party))
  if found[0] == :as_booked or parties.is_empty() { return what }

  who = parties.map(party => "the {party.name}").join(" and ")
  "{what}, by {who}"
}
