import ./helpers { ledger_of, trip }

test "a trip has to have a leg within a day of an entry that's still paid" {
  day = each(-1..=5)
  listed = each(trip("", "{day} ZB7 BOS-ORD"), trip("{day} ZB7 BOS-ORD / passenger", ""))
  posted = ledger_of([
    "Test / {each("flown", "top_up")} / 2 ZA1 JFK-LAX / 1",
    "Test / flown / {day} ZA2 LAX-JFK / {each(0, -1)}",
    "Other / flown / {day} ZA3 LAX-JFK / 1",
  ])

  expect reuses_name(listed, posted) == (day is not 1..=3)
  expect not reuses_name(Trip { ..listed, member: "M2" }, posted)
}
