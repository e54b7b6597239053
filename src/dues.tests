import ./charts { Status }
import ./comparison { compare }
import ./helpers { test_charts, trip }

// Each is given as its kind, its flight number and its miles.
fn dues_of(booked: Str, flown: Str, status: Status = :basic) -> Text {
  dues(compare(trip(booked, flown, status), test_charts()).award)
    .map(due => "{due.entry.kind.word} {due.entry.segment.number}: {due.miles}")
    .join(", ")
}

test "a flown leg is due its own miles, with its bonuses" {
  legs = "1 ZA1 JFK-LAX first, 8 ZX2 LAX-JFK"
  expect dues_of(legs, legs, :gold) == "flown 1: 6173, flown 2: 0, top-up 1: 0, top-up 2: 0"
  expect dues_of("", "") == ""
}

test "each changed leg takes what's left of the top-up, up to what it would have earned" {
  booked = "1 ZA1 JFK-MIA / airline, 1 ZA2 MIA-LAX / airline"
  expect dues_of(booked, "1 ZA3 JFK-LAX") == "flown 3: 2469, top-up 1: 961, top-up 2: 0"
  expect dues_of(booked, "1 ZB3 JFK-LAX") == "flown 3: 617, top-up 1: 1092, top-up 2: 1721"
}

test "a leg that the passenger changed takes no share" {
  booked = "1 ZA1 JFK-MIA / passenger, 1 ZA2 MIA-LAX / airline"
  expect dues_of(booked, "1 ZA3 JFK-LAX") == "flown 3: 2469, top-up 1: 0, top-up 2: 961"
}

test "a top-up stays in its own replacement" {
  booked = "1 ZA1 JFK-LAX / airline, 8 ZA2 LAX-JFK first / airline"
  expect dues_of(booked, "1 ZA3 JFK-LAX, 8 ZA2 LAX-JFK")
    == "flown 3: 2469, flown 2: 2469, top-up 1: 0, top-up 2: 2469"
}
