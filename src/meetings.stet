// Finds where a booked and a flown journey meet, when they share no flight.
//
// Each journey is read as a row of events: it leaves a city, reaches one, leaves one, and so on.
// The two rows are lined up as a diff lines up two files, and they meet wherever two events pair
// off.
import time
import ./earning { RatedLeg }

// A point in both journeys, as the number of legs that come before it in each.
pub data Meeting { booked: Size, flown: Size }

data Event { is_arrival: Bool, city: Text, date: time.Date }

fn events(legs: [RatedLeg]) -> List<Event> {
  var all = List<Event>()
  for rated in legs {
    all.push(Event { is_arrival: false, city: rated.origin_city, date: rated.leg.date })
    all.push(Event { is_arrival: true, city: rated.destination_city, date: rated.leg.date })
  }

  all
}

// A pair counts for half when its dates are this far apart. That's little enough for a hub on the
// way out not to be taken for the same hub on the way home, and enough for a trip to slip by a few
// days.
const half_weight_days = 3

// Even the furthest dates leave some of this, so two events that can pair off always score.
const full_weight = 100_000_000

// Returns none if the two events can't pair off.
fn pair_score(a: Event, b: Event) -> Int? {
  if a.is_arrival != b.is_arrival or a.city != b.city { return none }
  days_apart = time.days_between(a.date, b.date).abs()
  full_weight * half_weight_days / (half_weight_days + days_apart)
}

type Move = pair | skip_booked | skip_flown

// Returns a table whose [i][j] is the first move of the best way to line up booked[i..] and
// flown[j..]. A score is only kept for two rows, since it's eight times the size of a move.
fn best_moves(booked: [Event], flown: [Event]) -> List<List<Move>> {
  var moves = List.filled(booked.size, List.filled(flown.size, Move.pair))
  var scores = List.filled(flown.size + 1, 0), next_scores = List.filled(flown.size + 1, 0)
  for i in reverse 0..booked.size {
    swap(edit scores, edit next_scores)
    for j in reverse 0..flown.size {
      scores[j] = max(next_scores[j], scores[j + 1])
      if pair_score(booked[i], flown[j]) is some(score)
          and score + next_scores[j + 1] >= scores[j] {
        scores[j] = score + next_scores[j + 1]
      } else {
        moves[i][j] = if next_scores[j] >= scores[j + 1] { :skip_booked } else { :skip_flown }
      }
    }
  }

  moves
}

// Returns the meetings in order. One that both journeys reach and then leave is listed twice.
pub fn meetings(booked_legs: [RatedLeg], flown_legs: [RatedLeg]) -> List<Meeting> {
  booked = events(booked_legs)
  flown = events(flown_legs)
  moves = best_moves(booked, flown)

  var found = List<Meeting>(), i = 0, j = 0
  while i < booked.size and j < flown.size {
    match moves[i][j] {
      :skip_booked => i += 1
      :skip_flown => j += 1
      :pair => {
        i += 1
        j += 1
        found.push(Meeting { booked: i / 2, flown: j / 2 })  // A leg is two events.
      }
    }
  }

  found
}
