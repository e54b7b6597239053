// Guesses where to split a stretch of a trip. align.stet says how this fits into the lining up.
//
// Each journey is read as a row of events: it leaves a city, reaches one, leaves one, and so on.
// The two rows are lined up as a diff lines up two files, and they're split wherever two events
// pair off. That's in the same city, or where both stop over, if the member was sent to the wrong
// one.
import time
import ./earning { RatedLeg }

// A point in both journeys, as the number of legs that come before it in each.
pub data Split { booked: Size, flown: Size }

// What a journey does between two legs. It has an end before its first, and one after its last.
type Pause = connection | stopover | end

// A leg's date is its departure's, so a connection after a night over the date line is this late.
const max_connection_days = 2

fn pause_before(legs: [RatedLeg], at: Size) -> Pause {
  if at == 0 or at == legs.size { return :end }

  days = time.days_between(legs[at - 1].leg.date, legs[at].leg.date)
  turns_back = legs[at].destination_city == legs[at - 1].origin_city
  if days > max_connection_days or (turns_back and days > 0) { :stopover } else { :connection }
}

data Event {
  is_arrival: Bool,
  city: Text,
  date: time.Date,
  miles: Int,  // This is the distance that the journey has covered by then.
  pause: Pause,
}

fn events(legs: [RatedLeg]) -> List<Event> {
  var all = List<Event>(), miles = 0
  for at, rated in legs {
    date = rated.leg.date
    before = pause_before(legs, at)
    after = pause_before(legs, at + 1)
    all.push(Event { is_arrival: false, city: rated.origin_city, date, miles, pause: before })
    miles += rated.distance
    all.push(Event { is_arrival: true, city: rated.destination_city, date, miles, pause: after })
  }

  all
}

fn days_apart(a: Event, b: Event) -> Int { time.days_between(a.date, b.date).abs() }

// A pair counts for half when its dates are this far apart. That's little enough for a hub on the
// way out not to be taken for the same hub on the way home, and enough for a trip to slip by a few
// days.
const half_weight_days = 3

// The same for distances. It's about what a detour through a hub adds.
const half_weight_miles = 300

// Even the furthest dates leave some of this, so two events that can pair off always score.
const full_weight = 100_000_000

fn weight(apart: Int, half: Int) -> Int { full_weight * half / (half + apart) }

// A score is none if the two events can't pair off.
fn score_by_date(a: Event, b: Event) -> Int? {
  if a.city != b.city { return none }
  weight(days_apart(a, b), half_weight_days)
}

fn score_by_distance(a: Event, b: Event) -> Int? {
  if a.city != b.city and not (a.pause == :stopover and b.pause == :stopover) { return none }
  weight((a.miles - b.miles).abs(), half_weight_miles)
}

// Within one replacement, arrivals are compared by the miles since its start, and departures by the
// miles to its end. `lead` is how much longer its booked legs are than its flown ones.
fn score_stops(booked: Event, flown: Event, lead: Int) -> Int? {
  if booked.pause == :connection or flown.pause == :connection { return none }
  if booked.city == flown.city { return full_weight }
  apart = booked.miles - flown.miles - if booked.is_arrival { 0 } else { lead }
  weight(apart.abs(), half_weight_miles)
}

type Move = pair | skip_booked | skip_flown

// Returns a table whose [i][j] is the first move of the best way to line up booked[i..] and
// flown[j..]. A score is only kept for two rows, since it's eight times the size of a move.
fn best_moves(
  booked: [Event],
  flown: [Event],
  pair_score: fn(Event, Event) -> Int?,
) -> List<List<Move>> {
  var moves = List.filled(booked.size, List.filled(flown.size, Move.pair))
  var scores = List.filled(flown.size + 1, 0), next_scores = List.filled(flown.size + 1, 0)
  for i in reverse 0..booked.size {
    swap(edit scores, edit next_scores)
    for j in reverse 0..flown.size {
      scores[j] = max(next_scores[j], scores[j + 1])
      if booked[i].is_arrival == flown[j].is_arrival
          and pair_score(booked[i], flown[j]) is some(score)
          and score + next_scores[j + 1] >= scores[j] {
        scores[j] = score + next_scores[j + 1]
      } else {
        moves[i][j] = if next_scores[j] >= scores[j + 1] { :skip_booked } else { :skip_flown }
      }
    }
  }

  moves
}

// Two events that pair off, by their positions.
data Pair { booked_event: Size, flown_event: Size }

// A leg is two events, so a split comes before a departure's leg, and after an arrival's.
fn Pair.split(self) -> Split {
  Split { booked: (@booked_event + 1) / 2, flown: (@flown_event + 1) / 2 }
}

fn line_up(booked: [Event], flown: [Event], pair_score: fn(Event, Event) -> Int?) -> List<Pair> {
  moves = best_moves(booked, flown, pair_score)

  var pairs = List<Pair>(), i = 0, j = 0
  while i < booked.size and j < flown.size {
    match moves[i][j] {
      :skip_booked => i += 1
      :skip_flown => j += 1
      :pair => {
        pairs.push(Pair { booked_event: i, flown_event: j })
        i += 1
        j += 1
      }
    }
  }

  pairs
}

// Adds up how much shorter the flown journey is than the booked one, from each pair to the next.
fn miles_unflown(booked: [Event], flown: [Event], pairs: [Pair]) -> Int {
  ends = Pair { booked_event: booked.size - 1, flown_event: flown.size - 1 }
  var total = 0, previous_lead = 0
  for pair in pairs + [ends] {
    lead = booked[pair.booked_event].miles - flown[pair.flown_event].miles
    total += max(lead - previous_lead, 0)
    previous_lead = lead
  }

  total
}

fn most_days_apart(booked: [Event], flown: [Event], pairs: [Pair]) -> Int {
  pairs.map(pair => days_apart(booked[pair.booked_event], flown[pair.flown_event])).max() else 0
}

// Dates mislead when a whole trip has moved, since its way out may then fall on the date of the
// booked way home. Distances don't, but a dropped leg throws them off. So they're used only if they
// account for more of the booking, without taking the trip to have moved much further.
fn best_pairs(booked: [Event], flown: [Event]) -> List<Pair> {
  by_date = line_up(booked, flown, score_by_date)
  by_distance = line_up(booked, flown, score_by_distance)
  is_better = miles_unflown(booked, flown, by_distance) < miles_unflown(booked, flown, by_date)
    and most_days_apart(booked, flown, by_distance) <= 2 * most_days_apart(booked, flown, by_date)
  if is_better { by_distance } else { by_date }
}

// Splits one replacement at its stopovers, so that the way out and the way home stay apart even if
// the two journeys turn round in different cities, or one of them ends there.
fn stopover_splits(booked_legs: [RatedLeg], flown_legs: [RatedLeg]) -> List<Split> {
  lead = booked_legs.sum(leg => leg.distance) - flown_legs.sum(leg => leg.distance)
  line_up(events(booked_legs), events(flown_legs), (a, b) => score_stops(a, b, lead))
    .map(pair => pair.split())
}

// Adds the splits that `find` gives between each of the known ones and the next.
pub fn fill_in(
  booked: [RatedLeg],
  flown: [RatedLeg],
  known: [Split],
  find: fn([RatedLeg], [RatedLeg]) -> List<Split>,
) -> List<Split> {
  ends = Split { booked: booked.size, flown: flown.size }
  var found = List<Split>(), done = Split { booked: 0, flown: 0 }
  for next in known + [ends] {
    for inner in find(booked[done.booked..next.booked], flown[done.flown..next.flown]) {
      found.push(Split { booked: done.booked + inner.booked, flown: done.flown + inner.flown })
    }

    found.push(next)
    done = next
  }

  found
}

// Returns the splits in order. One may be listed more than once.
pub fn guess_splits(booked: [RatedLeg], flown: [RatedLeg]) -> List<Split> {
  if booked.is_empty() or flown.is_empty() { return [] }

  paired = best_pairs(events(booked), events(flown)).map(pair => pair.split())
  fill_in(booked, flown, paired, stopover_splits)
}
