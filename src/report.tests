// Prints generated trips, reads the figures back from the text, and checks them as a reader would.
import ./charts { CabinRates, Status }
import ./checks { check_trips }
import ./comparison { compare }
import ./helpers { Airline, Route, test_charts, trip }
import ./legacy { Legacy }
import ./legs { Cabin, Leg }
import ./trips { Party, Trip }

data Seat { airline: Airline, route: Route, cabin: Cabin }

// Steps that drop and add legs side by side make a replacement with several legs.
type Step = kept(Seat) | replaced(Seat, Seat, Party) | dropped(Seat, Party) | added(Seat)
type Steps = List<Step> where it.size <= 8
data Plan { status: Status, steps: Steps }
type Plans = List<Plan> where it.size <= 3

fn Seat.on(self, day: Int) -> Text { "{day} {@airline.code}1 {@route.text} {@cabin.name}" }

// Each step has its own day, and the fourth is the first on ZA's worse chart.
fn Plan.trip(self) -> Trip {
  var booked = List<Text>(), flown = List<Text>()
  for at, step in @steps {
    day = 17 + at
    match step {
      :kept(seat) => {
        booked.push(seat.on(day))
        flown.push(seat.on(day))
      }
      :replaced(planned, actual, by) => {
        booked.push("{planned.on(day)} / {by.name}")
        flown.push(actual.on(day))
      }
      :dropped(seat, by) => booked.push("{seat.on(day)} / {by.name}")
      :added(seat) => flown.push(seat.on(day))
    }
  }

  trip(booked.join(","), flown.join(","), @status)
}

data Row { leg: Text, distance: Int, base: Int, status_bonus: Int, miles: Int }
data Group { heading: Text, booked: List<Row> = [], flown: List<Row> = [], top_up: Int = 0 }
data Printed { groups: List<Group>, old_award: Int, new_award: Int }

fn Group.miles_flown(self) -> Int { @flown.sum(row => row.miles) }

fn number(word: Str) -> Int { word.replace(",", "").to_int() else panic("that's a number") }

// Takes the words after "booked" or "flown", and expects the parts to add up to the miles.
fn read_row(words: [Str]) -> Row {
  miles = number(words[words.size - 1])
  (base, cabin_bonus, status_bonus) = match words[6..] {
    ["no", "chart", _] => (0, 0, 0)
    [first, second, third, _] => (number(first), number(second), number(third))
    else => panic("a row has three parts, or no chart")
  }

  expect base + cabin_bonus + status_bonus == miles
  Row { leg: words[..5].join(" "), distance: number(words[5]), base, status_bonus, miles }
}

fn read_trip(text: Str) -> Printed {
  var groups = List<Group>()
  for line in text.lines()[2..] {
    words = line.words().list()
    last = groups.size - 1
    match words {
      ["booked", ..] => groups[last].booked.push(read_row(words[1..]))
      ["flown", ..] => groups[last].flown.push(read_row(words[1..]))
      ["top-up", miles] => groups[last].top_up += number(miles)
      ["Old", "award", before, "new", "award", after] => {
        return Printed { groups, old_award: number(before), new_award: number(after) }
      }
      else => groups.push(Group { heading: line.trim() })
    }
  }

  panic("a trip ends with its awards")
}

// Python gives only a total, so the parts come from asking it again without the bonuses.
fn python_row(leg: Leg, status: Status) -> Row {
  var plain_charts = test_charts()
  for edit chart in plain_charts {
    chart.cabins = CabinRates { ..chart.cabins, premium: 100, business: 100, first: 100 }
  }

  miles = Legacy.award([leg], status, test_charts())
  Row {
    leg: "{leg} {leg.cabin.name}",
    distance: Legacy.distance(leg.origin, leg.destination),
    base: Legacy.award([leg], :basic, plain_charts),
    status_bonus: miles - Legacy.award([leg], :basic, test_charts()),
    miles,
  }
}

fn printed(given: Trip) -> Printed {
  check_trips([given])
  read_trip(trip_report(compare(given, test_charts())))
}

test "each leg is printed once, with the miles that Python gives it" (plan: Plan) {
  given = plan.trip()
  groups = printed(given).groups
  booked = groups.flat_map(group => {
    if group.heading == "as booked:" { group.flown } else { group.booked }
  })

  expect booked == given.booked_legs().map(leg => python_row(leg, plan.status))
  expect groups.flat_map(group => group.flown)
    == given.flown.map(leg => python_row(leg, plan.status))
}

test "a trip's rows add up to its awards" (plan: Plan) {
  Printed { groups, old_award, new_award } = printed(plan.trip())
  expect old_award == groups.sum(group => group.miles_flown())
  expect new_award == old_award + groups.sum(group => group.top_up)
}

test "a top-up is what the airline's change would have cost" (plan: Plan) {
  given = plan.trip()
  taken_away = given.booked
    .filter(booking => booking.changed_by == :airline)
    .map(booking => python_row(booking.leg.value, plan.status))
  for group in printed(given).groups {
    lost = max(group.booked.sum(row => row.miles) - group.miles_flown(), 0)
    cap = group.booked.filter(row => taken_away.has(row)).sum(row => row.miles)
    expect group.top_up == if group.heading.contains("by the airline") { min(lost, cap) } else { 0 }
  }
}

data Total { label: Text, old_award: Int, new_award: Int, gain: Int }

fn read_total(line: Str) -> Total {
  words = line.words().list()
  figures = words.last_items(3).map(word => number(word))
  label = words[..words.size - 3].join(" ")
  Total { label, old_award: figures[0], new_award: figures[1], gain: figures[2] }
}

test "the totals add up, from the trips and from their own rows" (plans: Plans) {
  all_trips = plans.map(plan => plan.trip())
  reports = all_trips.map(given => printed(given))
  text = summary(all_trips.map(given => compare(given, test_charts())))
  var rows = text.lines()[1..].map(line => read_total(line))
  total = rows.pop() else panic("there's always a total")

  old_award = reports.sum(report => report.old_award)
  new_award = reports.sum(report => report.new_award)
  expect total == Total { label: "Total", old_award, new_award, gain: new_award - old_award }
  expect rows.sum(row => row.old_award) == total.old_award
  expect rows.sum(row => row.new_award) == total.new_award
  expect rows.sum(row => row.gain) == total.gain

  // A replacement counts under the first change in its heading.
  groups = reports.flat_map(report => report.groups)
  for row in rows {
    of_kind = groups.filter(group => group.heading.starts_with(row.label))
    expect not of_kind.is_empty()
    expect row.old_award == of_kind.sum(group => group.miles_flown())
    expect row.gain == of_kind.sum(group => group.top_up)
    expect row.new_award == row.old_award + row.gain
  }
}

test "a carrier with no chart is told apart from a cabin that earns nothing" {
  var all_charts = test_charts()
  for edit chart in all_charts { chart.cabins.economy = 0 }
  text = trip_report(compare(trip("", "1 ZA1 JFK-LAX, 2 ZX1 LAX-JFK"), all_charts))
  figures = text.lines()
    .filter(line => line.contains("flown"))
    .map(line => line.words().list()[6..].join(" "))
  expect figures == ["2,469 0 0 0 0", "2,469 no chart 0"]
}
