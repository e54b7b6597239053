// The charts and trips that can be read but are refused, and the near cases that aren't.
import json
import server/scenarios
import ../helpers { as_booked, last_day, named, overnight, sample_charts }
import ../main { expect_awards, expect_refusal, expect_unsettled, one_chart, one_trip }

test "two charts can't start together" with scenarios {
  entry = one_chart[1..one_chart.size - 1]
  expect_refusal("[{entry}, {entry}]", one_trip, "charts: ZA has two charts since 2026-01-01")
}

test "a refusal names the trip and the leg" with scenarios {
  message = "trips: Home: 2026-03-01 ZA 1 JFK-LAX wasn't flown as booked, so it needs changed_by"
  expect_refusal(one_chart, one_trip.replace(`, "changed_by": "airline"`, ""), message)
}

test "an unknown airport is refused" with scenarios {
  expect_refusal(one_chart, one_trip.replace("LAX", "QQQ"), "Home: QQQ isn't a known airport")
}

test "a flown leg's unknown airport is named before a booked leg's" with scenarios {
  lost = named("Lost", "2 ZA1 JFK-PDX / airline", "2 ZA5 JFK-SLC")
  expect_refusal(sample_charts, json.encode([lost]), "Lost: SLC isn't a known airport")
}

test "a bad trip leaves no report of the good ones before it" with scenarios {
  entry = one_trip[1..one_trip.size - 1]
  bad = entry.replace("Home", "Lost").replace("LAX", "QQQ").replace("M1", "M2")
  expect_refusal(one_chart, "[{entry}, {bad}]", "Lost: QQQ isn't a known airport")
}

test "a shuttle can be flown again after a return to another airport of its city" with scenarios {
  shuttle = as_booked("Shuttle", "1 ZA1 LGA-BOS, 1 ZA2 BOS-JFK, 1 ZA3 LGA-BOS")
  expect_awards([(shuttle, 1500, 1500)])
}

test "a shuttle can't be flown again without a return to its city" with scenarios {
  never_home = as_booked("Never home", "1 ZA1 LGA-BOS, 1 ZA2 BOS-DCA, 1 ZA3 LGA-BOS")
  message =
    "trips: Never home: 2026-03-01 ZA 3 LGA-BOS repeats an earlier leg under another flight number"
  expect_refusal(sample_charts, json.encode([never_home]), message)
}

test "a shuttle from an unknown airport is refused for that airport" with scenarios {
  lost = as_booked("Lost", "1 ZA1 QQQ-BOS, 1 ZA2 BOS-QQQ, 1 ZA3 QQQ-BOS")
  expect_refusal(sample_charts, json.encode([lost]), "Lost: QQQ isn't a known airport")
}

test "a trip that's listed twice is refused" with scenarios {
  entry = one_trip[1..one_trip.size - 1]
  message =
    "trips: Again: 2026-03-01 ZA 1 JFK-LAX also earns miles in another of this member's trips"
  expect_refusal(one_chart, "[{entry}, {entry.replace("Home", "Again")}]", message)
}

test "a codeshare that each partner files as its own trip is refused" with scenarios {
  message =
    "trips: Partner: 2026-03-01 ZB 7 JFK-LAX also earns miles in another of this member's trips"
  flown = [as_booked("Ours", "1 ZA1 JFK-LAX"), as_booked("Partner", "1 ZB7 JFK-LAX")]
  canceled = [named("Ours", "1 ZA1 JFK-LAX / airline", ""), named("Partner", "", "1 ZB7 JFK-LAX")]
  expect_refusal(sample_charts, json.encode(each(flown, canceled)), message)
}

test "another number, member or day, or a leg that was given up, isn't a codeshare" with scenarios {
  expect_awards([
    (as_booked("Morning", "1 ZA1 LGA-BOS, 1 ZA2 BOS-LGA"), 1000, 1000),
    (as_booked("Evening", "1 ZA3 LGA-BOS"), 500, 500),
    (as_booked("Colleague", "1 ZB7 LGA-BOS", member: "M2"), 250, 250),
    (as_booked("Next day", "2 ZB7 LGA-BOS"), 250, 250),
    (named("Given up", "1 ZB9 LGA-BOS / passenger", ""), 0, 0),
  ])
}

test "a tour's skipped leg can be flown on the member's own ticket" with scenarios {
  booked = "2 ZA1 JFK-YYZ / airline, 12 ZA2 YYZ-LAX / passenger, 14 ZA3 LAX-JFK / airline"
  expect_awards([
    (named("Tour", booked, "3 ZA11 JFK-YYZ, 14 ZA12 LAX-BOS, 14 ZA13 BOS-JFK"), 3605, 3605),
    (as_booked("My own ticket", "12 ZB9 YYZ-LAX"), 1086, 1086),
  ])
}

test "a partner's flight that's listed last isn't paid on top of the full top-up" with scenarios {
  all_trips = [last_day(), named("Reported late", overnight, "3 ZA2 LAX-JFK, 2 ZB7 JFK-LAX")]
  message = "trips: Reported late: 2026-03-02 ZB 7 JFK-LAX seems out of order, "
    + "since its date and route would also be paid as canceled"
  expect_refusal(sample_charts, json.encode(all_trips), message)
  expect_unsettled("", all_trips, message)
  expect_unsettled("", all_trips, message, through: "2026-03-01")
}

test "a leg that's in order, on another day or the passenger's change isn't refused"
    with scenarios {
  own_change = overnight.replace("airline", "passenger")
  (home, partner) = (2469, 1235)
  flown = home + partner
  expect_awards([
    (named("In order", overnight, "2 ZB7 JFK-LAX, 3 ZA2 LAX-JFK"), flown, flown + 2469 - partner),
    (
      named("Next day", overnight, "3 ZA2 LAX-JFK, 3 ZB7 JFK-LAX", member: "M2"),
      flown,
      flown + 2469,
    ),
    (named("My change", own_change, "3 ZA2 LAX-JFK, 2 ZB7 JFK-LAX", member: "M3"), flown, flown),
  ])
}
