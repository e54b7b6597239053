import ./comparison { compare }
import ./helpers { test_charts, trip }

fn described(booked: Str, flown: Str) -> Text {
  compare(trip(booked, flown), test_charts()).award.credits
    .map(each => describe(each.legs))
    .join("; ")
}

test "each kind of change has its words" {
  booked = "1 ZA1 JFK-LAX / airline"
  expect described(booked, "1 ZA1 JFK-LAX, 2 ZA2 LAX-SFO") == "as booked; added"
  expect described(booked, "2 ZA1 JFK-LAX") == "rescheduled, by the airline"
  expect described(booked, "") == "canceled, by the airline"
  expect described(booked, "1 ZB1 JFK-SFO first")
    == "moved to another airline and rerouted and cabin changed, by the airline"
}

test "both parties are named when both changed a leg" {
  expect described("1 ZA1 JFK-ORD / airline, 1 ZA2 ORD-LAX / passenger", "1 ZA3 JFK-LAX")
    == "rerouted, by the airline and the passenger"
}
