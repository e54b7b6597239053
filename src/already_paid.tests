import ./comparison { compare }
import ./helpers { ledger_of, test_charts, trip }
import ./trips { Trip }

fn paid_twice(trips: [Trip], lines: [Str]) -> AlreadyPaid? {
  comparisons = trips.map(each => compare(each, test_charts()))
  check_already_paid(comparisons, ledger_of(lines)) catch e { return e }
  none
}

test "a flight that's paid in a trip that's only in the ledger can't earn again, in any way" {
  earning = each(
    trip("", "1 ZA1 JFK-SYD"),
    trip("1 ZA1 JFK-SYD / airline", ""),
    trip("1 ZA1 JFK-SYD / airline", "2 ZA1 JFK-SYD"),  // This needs no top-up.
    trip("1 ZA2 BOS-JFK / airline, 1 ZA1 JFK-SYD / passenger", "1 ZA5 BOS-ORD"),  // This is capped.
  )

  paid_as = each("1 ZA1 JFK-SYD", "1 ZA1 JFK-LAX", "1 ZB7 JFK-SYD")
  line = "March / {each("flown", "top_up")} / {paid_as} / 1"
  colleague = Trip { ..earning, member: "M2", name: "March" }
  unrelated = Trip { ..trip("", "3 ZA1 JFK-SYD"), name: "Later" }
  expect paid_twice([colleague, unrelated], [line]) is none
  expect paid_twice([colleague, unrelated, earning], [line]) == AlreadyPaid {
    trip: "Test",
    leg: helpers.leg("1 ZA1 JFK-SYD"),
    paid_in: "March",
    paid_as: helpers.leg(paid_as).segment(),
  }
}

test "another flight isn't already paid, and a leg that was given up doesn't earn" {
  line = "March / flown / 1 ZA1 JFK-LAX / 2469"
  other = each("2 ZA1 JFK-LAX", "1 ZB1 JFK-SFO", "1 ZA2 JFK-LAX", "1 ZA1 EWR-LAX")
  expect paid_twice([trip("", other)], [line]) is none
  expect paid_twice([trip("1 ZA1 JFK-LAX / passenger", "")], [line]) is none
}

test "a flight is paid only while one of its entries has a balance above 0" {
  flown = trip("", "1 ZA1 JFK-LAX")
  entry = "March / flown / 1 ZA1 JFK-LAX"
  expect paid_twice([flown], ["{entry} / 9", "{entry} / {each(-9, -10)}"]) is none
  expect paid_twice([flown], ["{entry} / 9", "{entry} / -8"]) is not none
  expect paid_twice([flown], ["{entry} / 9", "March / top_up / 1 ZA1 JFK-LAX / -9"]) is not none
}

test "a flight can move between trips if both are listed" {
  both = [trip("", "1 ZA1 JFK-LAX"), Trip { ..trip("", ""), name: "March" }]
  expect paid_twice(both, ["March / flown / 1 ZA1 JFK-LAX / 2469"]) is none
}
