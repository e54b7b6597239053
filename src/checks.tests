import ./helpers { trip }
import ./refusals { Fault }

fn fault(booked: Str, flown: Str) -> Fault? {
  check_trips([trip(booked, flown)]) catch e { return e.fault }
  none
}

test "a flight can't be listed twice, even in another cabin" {
  expect fault("", "1 ZA1 JFK-LAX, 1 ZA2 LAX-JFK, 1 ZA1 JFK-LAX first") == :repeated
  expect fault("1 ZA1 JFK-LAX / airline, 1 ZA1 JFK-LAX / airline", "") == :repeated
  expect fault("", "1 ZA1 JFK-LAX, 2 ZA1 JFK-LAX") is none
  expect fault("", "1 ZA1 JFK-ORD, 1 ZA1 ORD-LAX") is none
}

test "a leg that both partners report is refused, but a shuttle can be flown twice" {
  expect fault("", "1 ZA1 JFK-LAX, 1 ZB9 JFK-LAX") == :codeshare
  expect fault("", "1 ZA1 JFK-ORD, 1 ZA2 ORD-LAX, 1 ZB9 JFK-ORD") == :codeshare
  expect fault("", "1 ZA1 JFK-BOS, 1 ZA2 BOS-JFK, 1 ZA3 JFK-BOS") is none
}

test "other departures in between don't hide a leg that both partners report" {
  expect fault("", "1 ZA1 JFK-LHR, 1 ZA2 JFK-BOS, 1 ZB9 JFK-LHR") == :codeshare
  expect fault("", "2 ZA1 JFK-LHR, 1 ZA2 JFK-LHR, 2 ZB9 JFK-LHR") == :codeshare
  expect fault("", "1 ZA1 JFK-LHR, 1 ZA2 JFK-BOS, 1 ZA3 BOS-JFK, 1 ZB9 JFK-LHR") is none

  booked = "1 ZA1 JFK-LHR / airline, 1 ZA2 JFK-BOS / airline, 1 ZB9 JFK-LHR / airline"
  expect fault(booked, "") == :codeshare
}

test "only a leg between the two, in the same list, is a return" {
  expect fault("", "1 ZA1 LGA-JFK, 1 ZB9 LGA-JFK") == :codeshare
  expect fault("", "1 ZA2 BOS-JFK, 1 ZA1 LGA-BOS, 1 ZB9 LGA-BOS, 1 ZA4 BOS-EWR") == :codeshare

  shuttle = "1 ZA1 LGA-BOS, 1 ZA2 BOS-JFK / airline, 1 ZA3 LGA-BOS"
  expect fault(shuttle, "1 ZA1 LGA-BOS, 1 ZA3 LGA-BOS") == :codeshare
  expect fault(shuttle, "1 ZA1 LGA-BOS, 1 ZA4 BOS-EWR, 1 ZA3 LGA-BOS") is none
}

test "dates go back only as far as the date line takes them" {
  expect fault("", "2 ZA1 HND-HNL, 1 ZA2 HNL-LAX") is none
  expect fault("", "3 ZA1 HND-HNL, 1 ZA2 HNL-LAX") == :after_later_leg
  expect fault("", "3 ZA1 HND-HNL, 2 ZA2 HNL-LAX, 1 ZA3 LAX-JFK") == :after_later_leg
}

test "a change has to say who made it" {
  expect fault("1 ZA1 JFK-LAX", "1 ZA1 JFK-LAX") is none
  expect fault("1 ZA1 JFK-LAX / airline", "1 ZA1 JFK-LAX") is none
  for flown in ["", "1 ZA1 JFK-LAX first", "1 ZA1 JFK-SFO", "2 ZA1 JFK-LAX", "1 ZB1 JFK-LAX"] {
    expect fault("1 ZA1 JFK-LAX", flown) == :unexplained
  }
}

test "impossible journeys are refused" {
  expect fault("", "1 ZA1 JFK-JFK") == :goes_nowhere
  expect fault("1 ZA1 JFK-BOS, 1 ZA2 BOS-JFK", "1 ZA2 BOS-JFK, 1 ZA1 JFK-BOS") == :swapped
}

// The model walks from city to city, by any of their airports, so each journey can really be flown.
table City   | airports: Str {
  new_york   | "LGA JFK EWR"
  washington | "DCA IAD"
  boston     | "BOS"
}

fn City.airport(self, choice: u8) -> Text {
  airports = @airports.words().list()
  airports[choice % airports.size]
}

data Hop { to: City, leaves_by: u8, lands_at: u8 }

test "a day's real journey is never refused, but any leg of it that's reported twice is" (
  start: City,
  hops: [Hop; 10],
) {
  var legs = List<Text>(), city = start
  for number, hop in hops {
    if hop.to == city { continue }

    route = "{city.airport(hop.leaves_by)}-{hop.to.airport(hop.lands_at)}"
    legs.push("1 ZA{number} {route}")
    city = hop.to

    journey = legs.join(",")
    expect fault(journey, journey) is none

    doubled = legs + ["1 ZB{number} {route}"]
    expect fault(doubled.map(leg => "{leg} / airline").join(","), "") == :codeshare
    expect fault("", doubled.join(",")) == :codeshare
  }
}
