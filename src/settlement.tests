import time
import ./comparison { compare }
import ./helpers { day, ledger_of, posting, test_charts, trip }
import ./legs { Segment }
import ./overlaps { check_overlaps }
import ./postings { Entry, Kind }
import ./refusals { AlreadyPaid, BadLeg, PaidInWaitingTrip, ReusedName }
import ./takebacks { check_lost_charts, check_reused_names }
import ./trips { Trip, TripId }

fn expect_lines(booked: Str, flown: Str, had: [Str], expected: [Str]) {
  expect settle([compare(trip(booked, flown), test_charts())], ledger_of(had), none)
    == expected.map(line => posting(line))
}

test "an entry is brought to what's due, from above or below" {
  west = "Test / flown / 1 ZA1 JFK-LAX"
  had = each(-5, 0, 2468, 2470)
  expect_lines("", "1 ZA1 JFK-LAX", ["{west} / {had}"], ["{west} / {2469 - had}"])
  expect_lines("", "1 ZA1 JFK-LAX", ["{west} / 2469"], [])
}

test "flown legs come first, then all the booked legs, and then the ledger's other entries" {
  had = [
    "Test / flown / 9 ZA9 BOS-ORD / 1",
    "Test / top_up / 3 ZA8 BOS-ORD / 2",
    "Test / top_up / 8 ZA2 LAX-JFK / 3",
    "Test / top_up / 1 ZA1 JFK-LAX / 4",
    "Test / flown / 8 ZB7 LAX-JFK / 5",
  ]

  expect_lines("1 ZA1 JFK-LAX, 8 ZA2 LAX-JFK / airline", "1 ZA1 JFK-LAX, 8 ZB7 LAX-JFK", had, [
    "Test / flown / 1 ZA1 JFK-LAX / 2469",
    "Test / flown / 8 ZB7 LAX-JFK / 612",
    "Test / top_up / 1 ZA1 JFK-LAX / -4",
    "Test / top_up / 8 ZA2 LAX-JFK / 1849",
    "Test / flown / 9 ZA9 BOS-ORD / -1",
    "Test / top_up / 3 ZA8 BOS-ORD / -2",
  ])
}

test "a trip with no legs is brought to 0, and one that's only in the ledger is left alone" {
  had = [
    "Test / flown / 1 ZA1 JFK-LAX / 2469",
    "Other / flown / 2 ZA1 JFK-LAX / 2469",
    "Test / top_up / 1 ZA1 JFK-LAX / -9223372036854775808",
  ]

  expect_lines("", "", had, [
    "Test / flown / 1 ZA1 JFK-LAX / -2469",
    "Test / top_up / 1 ZA1 JFK-LAX / 9223372036854775808",
  ])
}

// There are few trips and flights, so that they're likely to meet.
table Owner | member: Str | title: Str {
  mine      | "M1"        | "Out, back"
  my_other  | "M1"        | "West"
  theirs    | "M2"        | "West"
}

table Itinerary | booked: Str                     | flown: Str {
  emptied       | ""                              | ""
  kept          | "1 ZA1 JFK-LAX"                 | "1 ZA1 JFK-LAX"
  canceled      | "1 ZA1 JFK-LAX / airline"       | ""
  skipped       | "1 ZA1 JFK-LAX / passenger"     | ""
  on_partner    | "1 ZA1 JFK-LAX / airline"       | "1 ZB7 JFK-LAX"
  downgraded    | "2 ZA1 JFK-LAX first / airline" | "2 ZA1 JFK-LAX"
  diverted      | "1 ZA1 JFK-LAX / airline"       | "1 ZA1 JFK-MIA"
  rerouted      | "1 ZA2 JFK-MIA / airline, 1 ZA3 MIA-LAX / airline" | "2 ZB7 JFK-LAX"
  later         | "3 ZA1 JFK-LAX"                 | "3 ZA1 JFK-LAX"
  capped        | "1 ZA2 JFK-MIA / passenger, 1 ZA3 MIA-LAX / airline" | "3 ZX7 JFK-LAX"
}

table Paid  | leg: Str {
  nonstop   | "1 ZA1 JFK-LAX"
  codeshare | "1 ZB7 JFK-LAX"
  diverted  | "1 ZA1 JFK-MIA"
  to_hub    | "1 ZA2 JFK-MIA"
  from_hub  | "1 ZA3 MIA-LAX"
  evening   | "1 ZA9 JFK-LAX"
}

data Stray { owner: Owner, kind: Kind, paid: Paid, miles: i16 }

// The model keeps the ledger as its lines, and searches them all for each answer.
fn total(lines: [Posting], counts: fn(Posting) -> Bool) -> Int {
  lines.filter(counts).sum(line => line.miles.to_int() else panic("these miles are few"))
}

fn balance(lines: [Posting], id: TripId, entry: Entry) -> Int {
  total(lines, line => line.trip == id and line.entry == entry)
}

fn is_paid_for(lines: [Posting], line: Posting, member: Str, leg: Segment) -> Bool {
  paid = line.entry.segment
  is_same = paid.carrier == leg.carrier and paid.number == leg.number
  is_codeshare = paid.carrier != leg.carrier and paid.destination == leg.destination
  line.trip.member == member
    and paid.date == leg.date
    and paid.origin == leg.origin
    and (is_same or is_codeshare)
    and balance(lines, line.trip, line.entry) > 0
}

fn model_refuses(comparisons: [Comparison], lines: [Posting]) -> Bool {
  unlisted = lines.filter(line => comparisons.all(compared => compared.trip.id() != line.trip))
  comparisons.any(compared => {
    booked = compared.award.credits.flat_map(credit => {
      credit.legs.booked.filter(booking => booking.changed_by == :airline or credit.top_up > 0)
    })

    earning = compared.trip.flown + booked.map(booking => booking.rated.leg)
    earning.any(
      leg => unlisted.any(line => is_paid_for(lines, line, compared.trip.member, leg.segment()))
    )
  })
}

fn model_reuses_name(listed: Trip, lines: [Posting]) -> Bool {
  legs = listed.booked_legs() + listed.flown
  paid = lines
    .filter(line => line.trip == listed.id() and balance(lines, line.trip, line.entry) > 0)
    .map(line => line.entry.segment.date)
  not legs.is_empty()
    and not paid.is_empty()
    and paid.all(date => legs.all(leg => time.days_between(date, leg.date).abs() > 1))
}

// It goes by the legs that the report would mark "no chart".
fn model_lost_chart(compared: Comparison, lines: [Posting]) -> Bool {
  compared.award.credits
    .flat_map(credit => credit.legs.booked.map(booking => booking.rated) + credit.legs.flown)
    .filter(rated => rated.earning is none)
    .any(rated => lines.any(line => {
      line.entry.segment == rated.leg.segment()
        and balance(lines, compared.trip.id(), line.entry) > 0
    }))
}

fn model_lines(compared: Comparison, lines: [Posting]) -> List<Posting> {
  id = compared.trip.id()
  var due = List<(Entry, Int)>()
  for rated in compared.award.credits.flat_map(credit => credit.legs.flown) {
    due.push((Entry { kind: :flown, segment: rated.leg.segment() }, rated.miles()))
  }

  for credit in compared.award.credits {
    caps =
      credit.legs.booked.map(leg => if leg.changed_by == :airline { leg.rated.miles() } else { 0 })
    for at, booking in credit.legs.booked {
      share = (credit.top_up - caps[..at].sum()).clamp(0, caps[at])
      due.push((Entry { kind: :top_up, segment: booking.rated.leg.segment() }, share))
    }
  }

  for line in lines {
    if line.trip == id and due.all(known => known.0 != line.entry) { due.push((line.entry, 0)) }
  }

  due.filter_map(((entry, miles)) => {
    change = miles - balance(lines, id, entry)
    if change == 0 { none } else { Posting { trip: id, entry, miles: Integer.from_int(change) } }
  })
}

fn model_waits(listed: Trip, through: Date?) -> Bool {
  end = (listed.booked_legs() + listed.flown).map(leg => leg.date).max()
  end is some(latest) and through is some(last_day) and latest > last_day
}

// The itineraries end on days 1 to 3.
type LastDay = Int where 0 <= it <= 3
data Run { itineraries: Map<Owner, Itinerary>, through: LastDay?, lacks_partner: Bool }

fn read_back(lines: [Posting]) -> Ledger { Ledger.decode(lines.map(next => next.line()).join("")) }

test "one settlement after another matches a plain model, and keeps the rules" (
  strays: List<Stray>,
  runs: [Run; 4],
) {
  var lines = strays.map(stray => Posting {
    ..posting("/ {stray.kind.name} / {stray.paid.leg} / {stray.miles}"),
    trip: TripId { member: stray.owner.member, name: stray.owner.title },
  })

  for run in runs {
    all_charts = test_charts().filter(chart => not run.lacks_partner or chart.carrier != "ZB")
    comparisons = run.itineraries.map((owner, itinerary) => {
      listed = Trip {
        ..trip(itinerary.booked, itinerary.flown),
        member: owner.member,
        name: owner.title,
      }

      compare(listed, all_charts)
    })

    check_overlaps(comparisons) catch _ { continue }
    if model_refuses(comparisons, lines) {
      expect check_already_paid(comparisons, read_back(lines)) fails AlreadyPaid { .. }
      continue
    }

    check_already_paid(comparisons, read_back(lines))
    all_trips = comparisons.map(compared => compared.trip)
    if all_trips.any(listed => model_reuses_name(listed, lines)) {
      expect check_reused_names(all_trips, read_back(lines)) fails ReusedName { .. }
      continue
    }

    check_reused_names(all_trips, read_back(lines))
    if comparisons.any(compared => model_lost_chart(compared, lines)) {
      expect check_lost_charts(all_trips, all_charts, read_back(lines)) fails BadLeg { .. }
      continue
    }

    check_lost_charts(all_trips, all_charts, read_back(lines))
    through: Date? = run.through.map(number => day(number))
    ready = comparisons.filter(compared => not model_waits(compared.trip, through))
    if model_refuses(ready, lines) {
      expect settle(comparisons, read_back(lines), through) fails PaidInWaitingTrip { .. }
      continue
    }

    printed = settle(comparisons, read_back(lines), through)
    expect printed == ready.flat_map(compared => model_lines(compared, lines))

    lines.append(printed)
    expect check_reused_names(all_trips, read_back(lines)) succeeds
    expect check_lost_charts(all_trips, all_charts, read_back(lines)) succeeds
    expect settle(comparisons, read_back(lines), through) == []
    for compared in ready {
      id = compared.trip.id()
      expect total(lines, line => line.trip == id) == compared.award.miles
      for ours in lines.filter(line => line.trip == id and balance(lines, id, line.entry) > 0) {
        expect lines.all(
          line => line.trip == id or not is_paid_for(lines, line, id.member, ours.entry.segment)
        )
      }
    }
  }
}
