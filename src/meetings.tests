// These go through the awards, since a wrong meeting matters only if it changes someone's miles.
import ./checks { check_trips }
import ./comparison { compare }
import ./helpers { chart, trip }

// Returns all of a trip's top-ups. Economy earns the distance, and first earns twice that.
fn gain(booked: Str, flown: Str) -> Int {
  given = trip(booked, flown)
  check_trips([given])
  compared = compare(given, [chart("ZA", -1000, 100)])
  compared.award.miles - compared.old_miles
}

const via_chicago = """
  1 ZA1 BOS-ORD / airline, 1 ZA2 ORD-LAX / airline,
  8 ZA3 LAX-ORD / airline, 8 ZA4 ORD-BOS / airline
  """

test "a round trip that's flown a week late loses nothing, so it gains nothing" {
  expect gain(via_chicago, "8 ZA1 BOS-ORD, 8 ZA2 ORD-LAX, 15 ZA3 LAX-ORD, 15 ZA4 ORD-BOS") == 0
  expect gain(via_chicago, "8 ZA1 BOS-ORD, 9 ZA2 ORD-LAX, 15 ZA3 LAX-ORD, 15 ZA4 ORD-BOS") == 0
}

test "a late way out isn't taken for the way home that was booked through the same hub" {
  expect gain(
    "1 ZA1 BOS-LAX / airline, 2 ZA2 LAX-ORD / airline, 2 ZA3 ORD-BOS / airline",
    "2 ZA4 BOS-ORD, 2 ZA5 ORD-LAX, 3 ZA6 LAX-BOS",
  ) == 0
}
