import ./charts { Status }
import ./checks { check_trips }
import ./earning { UnknownAirport }
import ./helpers { Airline, chart, python_miles, test_charts, trip }
import ./legs { Cabin }
import ./trips { Party }

// Returns the old award and the new one.
fn awards(
  booked: Str,
  flown: Str,
  status: Status = :basic,
  charts: [Chart] = test_charts(),
) -> (Int, Int) {
  given = trip(booked, flown, status)
  check_trips([given])
  compared = compare(given, charts)
  (compared.old_miles, compared.award.miles)
}

// JFK-LAX is 2,469 miles, JFK-MIA is 1,092 and MIA-LAX is 2,338.
const via_miami = "1 ZA1 JFK-MIA / airline, 1 ZA2 MIA-LAX / airline"

test "an undisrupted trip gets the old award" {
  expect awards("", "") == (0, 0)
  expect awards("1 ZA1 JFK-LAX first", "1 ZA1 JFK-LAX first", :gold) == (6173, 6173)
}

test "a forced rerouting earns the better of the two paths" {
  expect awards(via_miami, "1 ZA3 JFK-LAX") == (2469, 3430)
  expect awards("1 ZA3 JFK-LAX / airline", "1 ZA1 JFK-MIA, 1 ZA2 MIA-LAX") == (3430, 3430)
}

test "the passenger's own changes earn what was flown" {
  expect awards(via_miami.replace("airline", "passenger"), "1 ZA3 JFK-LAX") == (2469, 2469)
  expect awards("1 ZA1 JFK-LAX, 8 ZA2 LAX-JFK / passenger", "1 ZA1 JFK-LAX") == (2469, 2469)
}

test "a move to another airline, a downgrade and a cancellation are made up" {
  expect awards("1 ZA1 JFK-LAX / airline", "1 ZB1 JFK-LAX") == (617, 2469)
  expect awards("1 ZA1 JFK-LAX / airline", "1 ZX1 JFK-LAX") == (0, 2469)
  expect awards("1 ZA1 JFK-LAX first / airline", "1 ZA1 JFK-LAX") == (2469, 4938)
  expect awards("1 ZA1 JFK-LAX / airline", "") == (0, 2469)
}

test "a delay into a worse chart keeps the booked date's rate" {
  expect awards("19 ZA1 JFK-LAX / airline", "20 ZA1 JFK-LAX") == (1235, 2469)
}

test "a booked leg has its own date's chart, whatever was flown" {
  charts = [chart("ZA", -58, 75), chart("ZA", 123, 100)]
  booked = "123 ZA1 JFK-LAX / airline"
  expect awards(booked, "122 ZA1 JFK-LAX", charts: charts) == (1852, 2469)
  expect awards(booked, "", charts: charts) == (0, 2469)
}

test "a top-up has the booking's bonuses, and earns no more" {
  expect awards("1 ZA1 JFK-LAX first / airline", "1 ZX1 JFK-LAX", :platinum) == (0, 3 * 2469)
}

test "an upgrade doesn't pay for a downgrade" {
  expect awards(
    "1 ZA1 JFK-LAX / airline, 8 ZA2 LAX-JFK first / airline",
    "1 ZA1 JFK-LAX first, 8 ZA2 LAX-JFK",
  ) == (3 * 2469, 4 * 2469)
}

test "nothing is awarded if Python disagrees about the flown legs" {
  Legacy.award.answer_next(2470)
  expect awards("1 ZA1 JFK-LAX", "1 ZA1 JFK-LAX") fails Mismatch { in_python: 2470, in_stet: 2469 }
}

test "an unknown airport is refused, even if it was only booked" {
  expect awards("1 ZA1 JFK-QQQ / airline", "1 ZA1 JFK-LAX") fails UnknownAirport { airport: "QQQ" }
}

test "a canceled leg gives no guarantee to a return that the passenger skipped" {
  expect awards("1 ZA1 JFK-LAX / airline, 8 ZA2 LAX-JFK / passenger", "") == (0, 2469)
}

test "one replacement for a forced and a chosen change is topped up for both, under the cap" {
  expect awards("1 ZA1 JFK-MIA / airline, 1 ZA2 MIA-LAX / passenger", "1 ZA3 JFK-LAX")
    == (2469, 3430)
}

test "a leg that the passenger gave up isn't paid in full" {
  expect awards("1 ZA1 BOS-JFK / airline, 1 ZA2 JFK-SYD first / passenger", "1 ZA5 BOS-ORD")
    == (864, 864 + 500)
}

test "a top-up is the shortfall, up to the airline's legs with their bonuses" {
  // These are a gold member's miles in economy.
  (nonstop, to_miami, from_miami) = (3704, 1638, 3507)
  flown = "1 ZA5 JFK-LAX"
  expect awards("1 ZA1 JFK-MIA / airline, 1 ZA2 MIA-LAX / passenger", flown, :gold)
    == (nonstop, to_miami + from_miami)
  expect awards("1 ZA1 JFK-MIA / airline, 1 ZA2 MIA-LAX first / passenger", flown, :gold)
    == (nonstop, nonstop + to_miami)
}

test "the cap is all the airline's legs in the replacement, and nothing if they'd earn nothing" {
  given_up = "1 ZA3 MIA-SYD first / passenger"
  expect awards("1 ZA1 BOS-JFK / airline, 1 ZA2 JFK-MIA / airline, {given_up}", "1 ZA5 BOS-ORD")
    == (864, 864 + 500 + 1092)
  expect awards("1 ZX1 BOS-MIA / airline, {given_up}", "1 ZA5 BOS-ORD") == (864, 864)
}

// The model builds a tour one stage at a time, so it knows which legs replaced which without lining
// anything up. It takes all its miles from Python.
//
// If a fare has a hub, it's one that no other fare of its stage has, but other stages use it too.
data Fare { airline: Airline, has_hub: Bool, cabin: Cabin }

type Disruption =
  | kept
  | cabin_changed(Party, Cabin)
  | rebooked(Party, Fare, is_late: Bool)
  | dropped(Party)

data Stage { fare: Fare, disruption: Disruption }

const tour = ["JFK", "LAX", "SYD", "LHR", "JFK"]
const hubs = ["ORD", "DXB"]

fn Fare.legs(self, stage: Int, is_replacement: Bool, is_late: Bool = false) -> List<Text> {
  side = if is_replacement { 1 } else { 0 }
  date = 7 * stage + 5 + if is_late { 1 } else { 0 }  // A late third stage gets ZA's worse chart.
  hub = hubs[(stage + side) % 2]
  routes: List<Text> = if @has_hub {
    ["{tour[stage]}-{hub}", "{hub}-{tour[stage + 1]}"]
  } else {
    ["{tour[stage]}-{tour[stage + 1]}"]
  }

  routes.map(route => "{date} {@airline.code}{side} {route} {@cabin.name}")
}

test "a tour earns what its stages earn, one by one" (stages: [Stage; 4], status: Status) {
  var booked = List<Text>(), flown = List<Text>(), expected = 0
  for at, stage in stages {
    planned = stage.fare.legs(at, false)
    (actual, party): (List<Text>, Party?) = match stage.disruption {
      :kept => (planned, none)
      :cabin_changed(by, cabin) => (Fare { ..stage.fare, cabin }.legs(at, false), by)
      :rebooked(by, fare, is_late) => (fare.legs(at, true, is_late), by)
      :dropped(by) => ([], by)
    }

    booked.append(planned.map(leg => if party is some(by) { "{leg} / {by.name}" } else { leg }))
    flown.append(actual)
    guaranteed = if party == :airline { python_miles(planned, status, test_charts()) } else { 0 }
    expected += max(python_miles(actual, status, test_charts()), guaranteed)
  }

  expect awards(booked.join(","), flown.join(","), status)
    == (python_miles(flown, status, test_charts()), expected)
}

test "other airlines' charts add nothing to the work for each trip" {
  others = List.filled_by(500, since => chart("ZC", since, 100))
  compared = compare(trip("", "1 ZA1 JFK-LAX"), test_charts() + others)
  expect compared.old_miles == 2469
  expect Legacy.award.calls.map(call => call.args.charts.size) == [2]
}
