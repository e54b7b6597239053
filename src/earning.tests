import ./charts { CabinRates, StatusRates }
import ./helpers { day, leg, test_charts }
import ./legs { Cabin }

fn miles(text: Str, status: Status = :basic) -> Int {
  rate(leg(text), status, test_charts()).miles()
}

test "a chart applies from its own date" {
  expect miles("0 ZA1 JFK-LAX") == 0
  expect miles("19 ZA1 JFK-LAX") == 2469
  expect miles("20 ZA1 JFK-LAX") == 1235
  expect miles("900000 ZA1 JFK-LAX") == 1235
}

test "a short leg earns the minimum, and a status bonus on that" {
  expect miles("1 ZA1 JFK-BOS") == 500
  expect miles("1 ZA1 JFK-BOS", :gold) == 750
}

test "a partner has its own chart, and a stranger earns nothing" {
  expect miles("1 ZB1 JFK-LAX") == 617
  expect miles("1 ZX1 JFK-LAX", :gold) == 0
}

test "both bonuses come from the base" {
  expect rate(leg("1 ZA1 JFK-LAX first"), :platinum, test_charts()).earning
    == Earning { base: 2469, cabin_bonus: 2469, status_bonus: 2469 }
}

test "an unknown airport is refused" {
  expect miles("1 ZA1 JFK-QQQ") fails UnknownAirport { airport: "QQQ" }
}

test "the largest rates fit" {
  expect earn(12_500, 65_535, 65_535, 65_535).total() == 85_896_724
}

data Terms { is_partner: Bool, minimum: u16, cabins: CabinRates, statuses: StatusRates }

table Haul | route: Str {
  short    | "JFK-BOS"
  medium   | "ORD-LAX"
  long     | "AKL-MAD"
}

test "a leg earns what the older module gives it" (
  all_terms: [Terms; 4],
  is_reversed: Bool,
  haul: Haul,
  cabin: Cabin,
  status: Status,
) {
  var all_charts = List<Chart>()
  for index, terms in all_terms {
    carrier = if terms.is_partner { "ZB" } else { "ZA" }
    Terms { minimum, cabins, statuses, .. } = terms
    all_charts.push(Chart { carrier, since: day(2 * index + 1), minimum, cabins, statuses })
  }

  if is_reversed { all_charts.reverse() }
  for date in 0..=8 {
    flown = leg("{date} ZA1 {haul.route} {cabin.name}")
    expect rate(flown, status, all_charts).miles() == Legacy.award([flown], status, all_charts)
  }
}
