import ./charts { Status }
import ./helpers { test_charts, trip }

// Returns the old award and the new one.
fn awards(booked: Str, flown: Str, status: Status = :basic) -> (Int, Int) {
  compared = compare(trip(booked, flown, status), test_charts())
  (compared.old_miles, compared.award.miles)
}

// JFK-LAX is 2,469 miles, JFK-MIA is 1,092 and MIA-LAX is 2,338.
const via_miami = "1 ZA1 JFK-MIA / airline, 1 ZA2 MIA-LAX / airline"

test "an undisrupted trip gets the old award" {
  expect awards("", "") == (0, 0)
  expect awards("1 ZA1 JFK-LAX first", "1 ZA1 JFK-LAX first", :gold) == (6173, 6173)
}

test "a forced rerouting earns the better of the two paths" {
  expect awards(via_miami, "1 ZA3 JFK-LAX") == (2469, 3430)
  expect awards("1 ZA3 JFK-LAX / airline", "1 ZA1 JFK-MIA, 1 ZA2 MIA-LAX") == (3430, 3430)
}

test "the passenger's own changes earn what was flown" {
  expect awards(via_miami.replace("airline", "passenger"), "1 ZA3 JFK-LAX") == (2469, 2469)
  expect awards("1 ZA1 JFK-LAX, 8 ZA2 LAX-JFK / passenger", "1 ZA1 JFK-LAX") == (2469, 2469)
}

test "a move to another airline, a downgrade and a cancellation are made up" {
  expect awards("1 ZA1 JFK-LAX / airline", "1 ZB1 JFK-LAX") == (617, 2469)
  expect awards("1 ZA1 JFK-LAX / airline", "1 ZX1 JFK-LAX") == (0, 2469)
  expect awards("1 ZA1 JFK-LAX first / airline", "1 ZA1 JFK-LAX") == (2469, 4938)
  expect awards("1 ZA1 JFK-LAX / airline", "") == (0, 2469)
}

test "a delay into a worse chart keeps the booked date's rate" {
  expect awards("19 ZA1 JFK-LAX / airline", "20 ZA1 JFK-LAX") == (1235, 2469)
}

test "a top-up has the booking's bonuses, and earns no more" {
  expect awards("1 ZA1 JFK-LAX first / airline", "1 ZX1 JFK-LAX", :platinum) == (0, 3 * 2469)
}

test "an upgrade doesn't pay for a downgrade" {
  expect awards(
    "1 ZA1 JFK-LAX / airline, 8 ZA2 LAX-JFK first / airline",
    "1 ZA1 JFK-LAX first, 8 ZA2 LAX-JFK",
  ) == (3 * 2469, 4 * 2469)
}

test "nothing is awarded if Python disagrees about the flown legs" {
  Legacy.award.answer_next(2470)
  expect awards("1 ZA1 JFK-LAX", "1 ZA1 JFK-LAX") fails Mismatch { in_python: 2470, in_stet: 2469 }
}
