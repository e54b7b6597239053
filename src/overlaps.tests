import ./checks { check_trips }
import ./comparison { compare }
import ./helpers { test_charts, trip }
import ./refusals { Fault }
import ./trips { Trip }

fn fault_in(trips: [Trip]) -> Fault? {
  comparisons = trips.map(each => compare(each, test_charts()))
  check_overlaps(comparisons) catch e { return e.fault }
  none
}

test "a flight earns in only one of a member's trips" {
  flown = trip("", "1 ZA1 JFK-LAX")
  canceled = trip("1 ZA1 JFK-LAX / airline", "")
  expect fault_in([flown, flown]) == :other_trip
  expect fault_in([canceled, flown]) == :other_trip
  expect fault_in([flown, canceled]) == :other_trip
  expect fault_in([canceled, canceled]) == :other_trip
  expect fault_in([flown, Trip { ..flown, member: "M2" }]) is none
  expect fault_in([trip("1 ZA1 JFK-LAX / passenger", ""), flown]) is none
}

test "a flight is its date, carrier, number and origin" {
  flown = trip("", "1 ZA1 JFK-LAX")
  for same in ["1 ZA1 JFK-SFO", "1 ZA1 JFK-LAX first"] {
    expect fault_in([flown, trip("", same)]) == :other_trip
  }

  for other in ["2 ZA1 JFK-LAX", "1 ZB1 JFK-SFO", "1 ZA2 JFK-LAX", "1 ZA1 EWR-LAX"] {
    expect fault_in([flown, trip("", other)]) is none
  }
}

test "a leg that the passenger changed can't earn again once a top-up has paid for it" {
  booked = "1 ZA1 JFK-MIA / airline, 1 ZA2 MIA-LAX / passenger"
  topped_up = trip(booked, "1 ZA3 JFK-LAX")
  flown_later = trip("", "1 ZA2 MIA-LAX")
  expect fault_in([topped_up, flown_later]) == :other_trip
  expect fault_in([flown_later, topped_up]) == :other_trip

  // An upgrade needs no top-up, and a skipped leg that stands alone gets none.
  expect fault_in([trip(booked, "1 ZA3 JFK-LAX first"), flown_later]) is none
  expect fault_in([trip(booked, "1 ZA3 JFK-MIA"), flown_later]) is none
}

test "two airlines' legs on one day and route are one flight, however each of them earns" {
  earning = [
    trip("", "1 ZA1 JFK-LAX"),
    trip("1 ZA1 JFK-LAX / airline", ""),
    trip("1 ZA2 BOS-JFK / airline, 1 ZA1 JFK-LAX / passenger", "1 ZA3 BOS-LAX"),
  ]

  ours = each(earning)
  for partner in [trip("", "1 ZB7 JFK-LAX first"), trip("1 ZB1 JFK-LAX / airline", "")] {
    expect fault_in([ours, partner]) == :other_trip
    expect fault_in([partner, ours]) == :other_trip
  }

  for other in ["2 ZB7 JFK-LAX", "1 ZB7 EWR-LAX", "1 ZB7 JFK-SFO", "1 ZB7 LAX-JFK"] {
    expect fault_in([ours, trip("", other)]) is none
  }
}

test "one trip may have a route on two airlines, and then no other trip may have it on either" {
  twice = "1 ZA1 JFK-BOS, 1 ZA2 BOS-JFK, 1 ZB7 JFK-BOS"
  both = each(trip(twice, twice), trip("1 ZA1 JFK-BOS / airline", "1 ZB7 JFK-BOS"))
  check_trips([both])
  expect fault_in([both]) is none

  other = trip("", each("1 ZA3 JFK-BOS", "1 ZB9 JFK-BOS"))
  expect fault_in([both, other]) == :other_trip
  expect fault_in([other, both]) == :other_trip
}
