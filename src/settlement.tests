import ./comparison { compare }
import ./helpers { ledger_of, posting, test_charts, trip }

fn expect_lines(booked: Str, flown: Str, had: [Str], expected: [Str]) {
  expect settle([compare(trip(booked, flown), test_charts())], ledger_of(had))
    == expected.map(line => posting(line))
}

test "an entry is brought to what's due, from above or below" {
  west = "Test / flown / 1 ZA1 JFK-LAX"
  had = each(-5, 0, 2468, 2470)
  expect_lines("", "1 ZA1 JFK-LAX", ["{west} / {had}"], ["{west} / {2469 - had}"])
  expect_lines("", "1 ZA1 JFK-LAX", ["{west} / 2469"], [])
}

test "flown legs come first, then all the booked legs, and then the ledger's other entries" {
  had = [
    "Test / flown / 9 ZA9 BOS-ORD / 1",
    "Test / top_up / 3 ZA8 BOS-ORD / 2",
    "Test / top_up / 8 ZA2 LAX-JFK / 3",
    "Test / top_up / 1 ZA1 JFK-LAX / 4",
    "Test / flown / 8 ZB7 LAX-JFK / 5",
  ]

  expect_lines("1 ZA1 JFK-LAX, 8 ZA2 LAX-JFK / airline", "1 ZA1 JFK-LAX, 8 ZB7 LAX-JFK", had, [
    "Test / flown / 1 ZA1 JFK-LAX / 2469",
    "Test / flown / 8 ZB7 LAX-JFK / 612",
    "Test / top_up / 1 ZA1 JFK-LAX / -4",
    "Test / top_up / 8 ZA2 LAX-JFK / 1849",
    "Test / flown / 9 ZA9 BOS-ORD / -1",
    "Test / top_up / 3 ZA8 BOS-ORD / -2",
  ])
}

test "a trip with no legs is brought to 0, and one that's only in the ledger is left alone" {
  had = [
    "Test / flown / 1 ZA1 JFK-LAX / 2469",
    "Other / flown / 2 ZA1 JFK-LAX / 2469",
    "Test / top_up / 1 ZA1 JFK-LAX / -9223372036854775808",
  ]

  expect_lines("", "", had, [
    "Test / flown / 1 ZA1 JFK-LAX / -2469",
    "Test / top_up / 1 ZA1 JFK-LAX / 9223372036854775808",
  ])
}
