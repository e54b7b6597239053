import ./earning { rate }
import ./helpers { test_charts, trip }

fn routes(legs: [RatedLeg]) -> Text {
  legs.map(rated => "{rated.leg.origin}-{rated.leg.destination}").join(" ")
}

// Writes each match as "booked legs > flown legs".
fn aligned(booked_text: Str, flown_text: Str) -> List<Text> {
  given = trip(booked_text, flown_text)
  booked = given.booked_legs().map(leg => {
    RatedBooking { rated: rate(leg, :basic, test_charts()), changed_by: :airline }
  })

  flown = given.flown.map(leg => rate(leg, :basic, test_charts()))
  align(booked, flown).map(each => {
    "{routes(each.booked.map(booking => booking.rated))} > {routes(each.flown)}"
  })
}

test "a flight covers its own booking, whatever the cabin" {
  expect aligned("", "").is_empty()
  expect aligned("1 ZA1 BOS-ORD, 1 ZA2 ORD-LAX first", "1 ZA1 BOS-ORD, 1 ZA2 ORD-LAX")
    == ["BOS-ORD > BOS-ORD", "ORD-LAX > ORD-LAX"]
}

test "a nonstop covers both legs of a connection" {
  expect aligned("1 ZA1 BOS-ORD, 1 ZA2 ORD-LAX, 8 ZA3 LAX-BOS", "1 ZA9 BOS-LAX, 8 ZA3 LAX-BOS")
    == ["BOS-ORD ORD-LAX > BOS-LAX", "LAX-BOS > LAX-BOS"]
}

test "a diverted flight and its sequel cover the booking together" {
  expect aligned("1 ZA1 BOS-LAX", "1 ZA1 BOS-DEN, 1 ZA7 DEN-LAX") == ["BOS-LAX > BOS-DEN DEN-LAX"]
}

test "a leg may be dropped or added" {
  expect aligned("1 ZA1 BOS-JFK, 1 ZA2 JFK-LAX", "1 ZA2 JFK-LAX, 2 ZA3 LAX-SFO")
    == ["BOS-JFK > ", "JFK-LAX > JFK-LAX", " > LAX-SFO"]
}
