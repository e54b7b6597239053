import ./checks { check_trips }
import ./comparison { compare }
import ./earning { rate }
import ./helpers { Route, overnight, test_charts, trip }
import ./out_of_order { check_out_of_order }

fn routes(legs: [RatedLeg]) -> Text {
  legs.map(rated => "{rated.leg.origin}-{rated.leg.destination}").join(" ")
}

fn matched(booked_text: Str, flown_text: Str) -> List<Match> {
  given = trip(booked_text, flown_text)
  booked = given.booked_legs().map(leg => {
    RatedBooking { rated: rate(leg, :basic, test_charts()), changed_by: :airline }
  })

  flown = given.flown.map(leg => rate(leg, :basic, test_charts()))
  align(booked, flown)
}

// Writes a match as "booked legs > flown legs".
fn outline(legs: Match) -> Text {
  "{routes(legs.booked.map(booking => booking.rated))} > {routes(legs.flown)}"
}

fn aligned(booked: Str, flown: Str) -> List<Text> {
  matched(booked, flown).map(each => outline(each))
}

// Gives each match with its top-up, for a trip that says who changed its legs and isn't refused.
fn topped_up(booked: Str, flown: Str) -> List<(Text, Int)> {
  given = trip(booked, flown)
  check_trips([given])
  compared = compare(given, test_charts())
  check_out_of_order([compared])
  compared.award.credits.map(credit => (outline(credit.legs), credit.top_up))
}

test "a flight covers its booking, whatever the cabin" {
  expect aligned("", "").is_empty()
  expect aligned("1 ZA1 BOS-ORD, 1 ZA2 ORD-LAX first", "1 ZA1 BOS-ORD, 1 ZA2 ORD-LAX")
    == ["BOS-ORD > BOS-ORD", "ORD-LAX > ORD-LAX"]
}

test "a nonstop covers both legs of a connection" {
  expect aligned("1 ZA1 BOS-ORD, 1 ZA2 ORD-LAX, 8 ZA3 LAX-BOS", "1 ZA9 BOS-LAX, 8 ZA3 LAX-BOS")
    == ["BOS-ORD ORD-LAX > BOS-LAX", "LAX-BOS > LAX-BOS"]
}

test "a diverted flight and its sequel cover the booking together" {
  expect aligned("1 ZA1 BOS-LAX", "1 ZA1 BOS-DEN, 1 ZA7 DEN-LAX") == ["BOS-LAX > BOS-DEN DEN-LAX"]
}

test "a leg may be dropped or added" {
  expect aligned("1 ZA1 BOS-JFK, 1 ZA2 JFK-LAX", "1 ZA2 JFK-LAX, 2 ZA3 LAX-SFO")
    == ["BOS-JFK > ", "JFK-LAX > JFK-LAX", " > LAX-SFO"]
}

test "a round trip that was rerouted both ways splits where it turns round" {
  expect aligned(
    "1 ZA1 BOS-ORD, 1 ZA2 ORD-LAX, 8 ZA3 LAX-BOS",
    "1 ZB1 BOS-LAX, 8 ZB2 LAX-DEN, 8 ZB3 DEN-BOS",
  ) == ["BOS-ORD ORD-LAX > BOS-LAX", "LAX-BOS > LAX-DEN DEN-BOS"]
}

test "hubs on the way out aren't taken for the same hubs on the way home" {
  expect aligned(
    "1 ZA1 BOS-LAX, 2 ZA2 LAX-ORD, 2 ZA3 ORD-BOS",
    "1 ZB1 BOS-ORD, 1 ZB2 ORD-LAX, 2 ZB3 LAX-BOS",
  ) == ["BOS-LAX > BOS-ORD ORD-LAX", "LAX-ORD ORD-BOS > LAX-BOS"]
  expect aligned(
    "1 ZA1 BOS-ORD, 1 ZA2 ORD-DEN, 1 ZA3 DEN-LAX, 8 ZA4 LAX-BOS",
    "1 ZB1 BOS-LAX, 8 ZB2 LAX-ORD, 8 ZB3 ORD-DEN, 8 ZB4 DEN-BOS",
  ) == ["BOS-ORD ORD-DEN DEN-LAX > BOS-LAX", "LAX-BOS > LAX-ORD ORD-DEN DEN-BOS"]
}

test "journeys are split at two airports of one city" {
  expect aligned("1 ZA1 JFK-LHR, 8 ZA2 LHR-JFK", "1 ZB1 EWR-LGW, 8 ZB2 LGW-EWR")
    == ["JFK-LHR > EWR-LGW", "LHR-JFK > LGW-EWR"]
}

test "a flight to the wrong city still covers its booking" {
  expect aligned("1 ZA1 JFK-LAX, 8 ZA2 LAX-JFK", "1 ZA1 JFK-SFO, 8 ZB2 LAX-JFK")
    == ["JFK-LAX > JFK-SFO", "LAX-JFK > LAX-JFK"]
  expect aligned("1 ZA1 JFK-LAX", "1 ZB1 BOS-SFO") == ["JFK-LAX > BOS-SFO"]
}

test "a replacement covers its booking however late it is" {
  expect aligned("1 ZA1 JFK-LAX, 2 ZA2 LAX-JFK", "2000000 ZA1 JFK-LAX, 2000001 ZA2 LAX-JFK")
    == ["JFK-LAX > JFK-LAX", "LAX-JFK > LAX-JFK"]
}

test "a shuttle that slips by one round trip stays lined up" {
  expect aligned(
    "1 ZA1 JFK-BOS, 2 ZA2 BOS-JFK, 3 ZA1 JFK-BOS, 4 ZA2 BOS-JFK",
    "3 ZB1 JFK-BOS, 4 ZB2 BOS-JFK, 5 ZB1 JFK-BOS, 6 ZB2 BOS-JFK",
  ) == ["JFK-BOS > JFK-BOS", "BOS-JFK > BOS-JFK", "JFK-BOS > JFK-BOS", "BOS-JFK > BOS-JFK"]
}

test "legs that nothing replaced stand alone" {
  expect aligned("1 ZA1 BOS-JFK, 1 ZA2 JFK-LAX, 8 ZA3 LAX-JFK, 8 ZA4 JFK-BOS", "1 ZB1 JFK-LAX")
    == ["BOS-JFK > ", "JFK-LAX > JFK-LAX", "LAX-JFK > ", "JFK-BOS > "]
}

test "a diverted shuttle starts its own replacement, whichever of the day's it is" {
  shuttles = "2 ZA1 BOS-DCA, 2 ZA2 DCA-BOS, 2 ZA3 BOS-DCA"
  expect aligned(shuttles, "2 ZA3 BOS-ORD, 2 ZA9 ORD-DCA")
    == ["BOS-DCA > ", "DCA-BOS > ", "BOS-DCA > BOS-ORD ORD-DCA"]
  expect aligned(shuttles, "2 ZA3 BOS-ORD") == ["BOS-DCA > ", "DCA-BOS > ", "BOS-DCA > BOS-ORD"]
  expect aligned("2 ZA3 BOS-DCA", "2 ZA1 BOS-DCA, 2 ZA2 DCA-BOS, 2 ZA3 BOS-IAD")
    == [" > BOS-DCA DCA-BOS", "BOS-DCA > BOS-IAD"]
}

test "a diverted flight covers its booking, and no other of its route" {
  evening = "2 ZA1 BOS-DCA / passenger, 2 ZA2 DCA-BOS / passenger, 2 ZA3 BOS-DCA / airline"
  expect topped_up(evening, "2 ZA3 BOS-IAD")
    == [("BOS-DCA > ", 0), ("DCA-BOS > ", 0), ("BOS-DCA > BOS-IAD", 0)]

  morning = "2 ZA1 BOS-DCA / airline, 2 ZA2 DCA-BOS / passenger, 2 ZA3 BOS-DCA / passenger"
  expect topped_up(morning, "2 ZA1 BOS-IAD")
    == [("BOS-DCA > BOS-IAD", 0), ("DCA-BOS > ", 0), ("BOS-DCA > ", 0)]

  expect topped_up("2 ZA1 BOS-LAX / airline", "2 ZA1 BOS-DEN, 2 ZA7 DEN-LAX")
    == [("BOS-LAX > BOS-DEN DEN-LAX", 0)]
}

test "a tour's skipped or canceled leg isn't merged with the way home" {
  expect topped_up(
    "2 ZA1 JFK-YYZ / airline, 12 ZA2 YYZ-LAX / passenger, 14 ZA3 LAX-JFK / airline",
    "3 ZA11 JFK-YYZ, 14 ZA12 LAX-BOS, 14 ZA13 BOS-JFK",
  ) == [("JFK-YYZ > JFK-YYZ", 0), ("YYZ-LAX > ", 0), ("LAX-JFK > LAX-BOS BOS-JFK", 0)]
  expect topped_up(
    "2 ZA1 BOS-ATL / airline, 9 ZA2 ATL-SIN / passenger, 11 ZA3 SIN-BOS / airline",
    "3 ZA11 BOS-ATL, 11 ZA12 SIN-SEA, 11 ZA13 SEA-BOS",
  ) == [("BOS-ATL > BOS-ATL", 0), ("ATL-SIN > ", 0), ("SIN-BOS > SIN-SEA SEA-BOS", 0)]
  expect topped_up(
    "2 ZA1 BOS-LHR / airline, 9 ZA2 LHR-CDG / airline, 11 ZA3 CDG-BOS / airline",
    "3 ZA11 BOS-LHR, 11 ZA12 ORY-JFK, 11 ZA13 JFK-BOS",
  ) == [("BOS-LHR > BOS-LHR", 0), ("LHR-CDG > ", 500), ("CDG-BOS > ORY-JFK JFK-BOS", 0)]
}

test "a leg that's listed after a kept flight doesn't replace one that was booked before it" {
  expect topped_up(overnight, "3 ZA2 LAX-JFK, 3 ZB7 JFK-LAX")
    == [("JFK-LAX > ", 2469), ("LAX-JFK > LAX-JFK", 0), (" > JFK-LAX", 0)]
  expect topped_up(overnight.replace("airline", "passenger"), "3 ZA2 LAX-JFK, 2 ZB7 JFK-LAX")
    == [("JFK-LAX > ", 0), ("LAX-JFK > LAX-JFK", 0), (" > JFK-LAX", 0)]
}

// With the same number and origin, the flown leg is the booked flight, whether or not it's
// diverted.
data DaysLegs { booked: Route?, flown: Route?, is_same_number: Bool }

test "after a gap, a flown leg starts a match with the booked leg that leaves its city that day" (
  days: [DaysLegs; 6],
) {
  var booked = List<Text>(), flown = List<Text>()
  for at, day in days {
    if day.booked is some(route) { booked.push("{at + 1} ZA1 {route.text}") }
    if day.flown is some(route) {
      flown.push("{at + 1} {if day.is_same_number { "ZA1" } else { "ZA2" }} {route.text}")
    }
  }

  matches = matched(booked.join(","), flown.join(","))
  legs = matches.flat_map(each => each.flown)
  for at in 1..legs.size {
    if legs[at].origin_city == legs[at - 1].destination_city { continue }

    for booking in matches.flat_map(each => each.booked) {
      if booking.rated.leg.date == legs[at].leg.date
          and booking.rated.origin_city == legs[at].origin_city {
        expect matches.any(
          each => each.booked.first() == booking and each.flown.first() == legs[at]
        )
      }
    }
  }
}

test "a diverted flight starts its replacement, though a later booking fits it better" {
  expect aligned(
    "2 ZA1 DCA-BOS, 3 ZA2 BOS-IAD, 3 ZA3 EWR-BOS, 3 ZA4 JFK-IAD, 3 ZA5 IAD-EWR",
    "2 ZA20 JFK-ORD, 2 ZA1 DCA-EWR, 3 ZA3 EWR-ORD",
  ) == [" > JFK-ORD", "DCA-BOS > DCA-EWR", "BOS-IAD > ", "EWR-BOS JFK-IAD IAD-EWR > EWR-ORD"]
}

test "a gap can come just after a kept flight, or just before one" {
  expect aligned(
    "1 ZA1 JFK-YYZ, 8 ZA2 YYZ-ORD, 8 ZA3 ORD-LAX, 8 ZA4 LAX-JFK",
    "1 ZA1 JFK-YYZ, 8 ZB1 LAX-ORD, 8 ZB2 ORD-LAX, 8 ZB3 LAX-JFK",
  )[..3] == ["JFK-YYZ > JFK-YYZ", "YYZ-ORD > ", "ORD-LAX > "]
  expect aligned(
    "1 ZA1 JFK-ORD, 2 ZA2 BOS-DCA, 2 ZA3 DCA-BOS, 2 ZA4 BOS-DCA",
    "1 ZB1 JFK-DEN, 2 ZA4 BOS-DCA",
  ) == ["JFK-ORD > JFK-DEN", "BOS-DCA > ", "DCA-BOS > ", "BOS-DCA > BOS-DCA"]
}

test "each gap takes the first booked leg that's left" {
  expect aligned(
    "1 ZA1 JFK-ORD, 2 ZA2 BOS-DCA, 2 ZA3 DCA-BOS, 2 ZA4 BOS-MIA",
    "1 ZB1 JFK-DEN, 2 ZB2 BOS-MIA, 2 ZB3 BOS-ATL",
  ) == ["JFK-ORD > JFK-DEN", "BOS-DCA DCA-BOS > BOS-MIA", "BOS-MIA > BOS-ATL"]
}

test "a gap passes over the booking of a flight that was flown earlier" {
  expect topped_up(
    "2 ZA1 BOS-DCA, 2 ZA2 DCA-MIA / airline, 2 ZA3 MIA-BOS / airline, 2 ZA4 BOS-DCA / airline",
    "2 ZA1 BOS-DCA, 2 ZA11 BOS-MIA",
  )
    == [
      ("BOS-DCA > BOS-DCA", 0),
      ("DCA-MIA > ", 922),
      ("MIA-BOS > ", 1260),
      ("BOS-DCA > BOS-MIA", 0),
    ]
}

test "a gap doesn't part a diverted flight from its booking" {
  expect aligned("2 ZA1 BOS-LAX", "2 ZA1 BOS-JFK, 2 ZA7 BOS-LAX") == ["BOS-LAX > BOS-JFK BOS-LAX"]
  expect aligned("2 ZA1 BOS-LAX, 2 ZA2 LAX-SFO", "1 ZB1 JFK-ORD, 2 ZB2 LAX-BOS, 2 ZA1 BOS-SFO")
    == [" > JFK-ORD LAX-BOS", "BOS-LAX LAX-SFO > BOS-SFO"]
}

test "a guess that keeps both rules isn't made again from less" {
  expect aligned(
    "2 ZA1 MIA-YYZ, 4 ZA4 YYZ-DEN, 4 ZA7 DEN-SFO, 5 ZA8 SFO-LAX, 5 ZA9 LAX-MIA",
    "2 ZB2 MIA-SFO, 2 ZB3 SFO-YYZ, 5 ZA5 YYZ-ORD, 5 ZA6 ORD-DEN, 5 ZA8 SFO-JFK",
  )
    == [
      "MIA-YYZ > MIA-SFO SFO-YYZ",
      "YYZ-DEN > YYZ-ORD ORD-DEN",
      "DEN-SFO > ",
      "SFO-LAX LAX-MIA > SFO-JFK",
    ]
}
