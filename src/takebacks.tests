import ./helpers { chart, ledger_of, leg, trip }

test "a trip has to have a leg within a day of an entry that's still paid" {
  day = each(-1..=5)
  listed = each(trip("", "{day} ZB7 BOS-ORD"), trip("{day} ZB7 BOS-ORD / passenger", ""))
  posted = ledger_of([
    "Test / {each("flown", "top_up")} / 2 ZA1 JFK-LAX / 1",
    "Test / flown / {day} ZA2 LAX-JFK / {each(0, -1)}",
    "Other / flown / {day} ZA3 LAX-JFK / 1",
  ])

  expect reuses_name(listed, posted) == (day is not 1..=3)
  expect not reuses_name(Trip { ..listed, member: "M2" }, posted)
}

fn uncharted_in(listed: Trip, charts: [Chart], lines: [Str]) -> Leg? {
  check_lost_charts([listed], charts, ledger_of(lines)) catch e { return e.leg }
  none
}

test "a paid leg needs a chart that has started, whether it's booked or flown" {
  listed = each(trip("", "2 ZB7 JFK-LAX"), trip("2 ZB7 JFK-LAX / passenger", "2 ZA1 JFK-LAX"))
  line = "Test / {each("flown", "top_up")} / 2 ZB7 JFK-LAX / 1"
  expect uncharted_in(listed, [chart("ZA", 1, 100), chart("ZB", 3, 100)], [line])
    == leg("2 ZB7 JFK-LAX")
  expect uncharted_in(listed, [chart("ZB", 2, 0)], [line]) is none
}

test "a leg needs no chart unless one of its own entries has a balance above 0" {
  listed = trip("", "2 ZB7 JFK-LAX")
  entry = "Test / flown / 2 ZB7 JFK-LAX"
  expect uncharted_in(listed, [], ["{entry} / 9", "{entry} / {each(-9, -10)}"]) is none
  expect uncharted_in(listed, [], ["{entry} / 9", "Test / top_up / 2 ZB7 JFK-LAX / -9"]) is not none
  expect uncharted_in(listed, [], ["Other / flown / 2 ZB7 JFK-LAX / 9"]) is none
  for other in ["1 ZB7 JFK-LAX", "2 ZB8 JFK-LAX", "2 ZB7 JFK-SFO"] {
    expect uncharted_in(listed, [], ["Test / flown / {other} / 9"]) is none
  }
}
