// These go through the awards, since a wrong split matters only if it changes someone's miles.
import ./charts { Chart }
import ./checks { check_trips }
import ./comparison { compare }
import ./helpers { chart, leg, python_miles, trip }
import ./legs { Cabin }
import ./trips { Party }

// Economy earns the distance, and first earns twice that.
fn steady_chart() -> Chart { chart("ZA", -1000, 100) }

// Returns all of a trip's top-ups.
fn gain(booked: Str, flown: Str) -> Int {
  given = trip(booked, flown)
  check_trips([given])
  compared = compare(given, [steady_chart()])
  compared.award.miles - compared.old_miles
}

const via_chicago = """
  1 ZA1 BOS-ORD / airline, 1 ZA2 ORD-LAX / airline,
  8 ZA3 LAX-ORD / airline, 8 ZA4 ORD-BOS / airline
  """

test "a round trip that's flown a week late loses nothing, so it gains nothing" {
  expect gain(via_chicago, "8 ZA1 BOS-ORD, 8 ZA2 ORD-LAX, 15 ZA3 LAX-ORD, 15 ZA4 ORD-BOS") == 0
  expect gain(via_chicago, "8 ZA1 BOS-ORD, 9 ZA2 ORD-LAX, 15 ZA3 LAX-ORD, 15 ZA4 ORD-BOS") == 0
}

test "a late way out isn't taken for the way home that was booked through the same hub" {
  expect gain(
    "1 ZA1 BOS-LAX / airline, 2 ZA2 LAX-ORD / airline, 2 ZA3 ORD-BOS / airline",
    "2 ZA4 BOS-ORD, 2 ZA5 ORD-LAX, 3 ZA6 LAX-BOS",
  ) == 0
}

test "a flight on the booked date covers that booking, though a skipped one is nearer in length" {
  skipped = "1 ZA1 JFK-MIA / passenger, 1 ZA2 MIA-LAX / passenger, 5 ZA3 LAX-JFK / passenger"
  expect gain("{skipped}, 30 ZA4 JFK-LAX first / airline", "30 ZA5 JFK-ORD, 30 ZA6 ORD-LAX")
    == 2 * 2469 - (738 + 1741)
}

// JFK-LAX is 2,469 miles, and JFK-SFO is 2,580.
test "after a flight to the wrong city, an upgrade on the way home doesn't pay for the way out" {
  for party in Party.all {
    expect gain(
      "1 ZA1 JFK-LAX first / airline, 8 ZA2 LAX-JFK / {party.name}",
      "1 ZA3 JFK-SFO, 8 ZA4 SFO-JFK first",
    ) == 2 * 2469 - 2580
  }
}

test "a flight to the wrong city doesn't cover a return that wasn't flown" {
  expect gain("1 ZA1 JFK-LAX / airline, 8 ZA2 LAX-JFK first / passenger", "1 ZA1 JFK-SFO") == 0
  expect gain("1 ZA1 JFK-LAX / passenger, 8 ZA2 LAX-JFK / airline", "1 ZA3 JFK-SFO") == 2469
}

test "a member's own flight home from the wrong city doesn't use up the top-up" {
  expect gain("1 ZA1 JFK-LAX first / airline", "1 ZA1 JFK-SFO, 8 ZA4 SFO-JFK") == 2 * 2469 - 2580
}

// The model builds a round trip one way at a time, so it knows which legs replaced which.
table Hub | code: Str {
  chicago | "ORD"
  denver  | "DEN"
}

type Stops = nonstop | via(Hub, is_overnight: Bool)
data Ticket { stops: Stops, cabin: Cabin }

// The way out, or the way home.
data Way { booked: Ticket, flown: Ticket, changed_by: Party }

fn Ticket.legs(self, day: Int, flight: Str, from: Str, to: Str) -> List<Text> {
  legs: List<Text> = match @stops {
    :nonstop => ["{day} {flight} {from}-{to}"]
    :via(hub, is_overnight) => [
      "{day} {flight} {from}-{hub.code}",
      "{if is_overnight { day + 1 } else { day }} {flight} {hub.code}-{to}",
    ]
  }

  legs.map(text => "{text} {@cabin.name}")
}

// Some booked legs, the flown ones that really replaced them, and the top-up that they're owed.
data Replacement { booked: Text, flown: Text, owed: Int }

// Two paths through the same hub are two replacements.
fn miles_lost(booked: [Text], flown: [Text]) -> Int {
  if booked.size == 2 and flown.size == 2 and leg(booked[1]).origin == leg(flown[1]).origin {
    return miles_lost(booked[..1], flown[..1]) + miles_lost(booked[1..], flown[1..])
  }

  charts = [steady_chart()]
  max(python_miles(booked, :basic, charts) - python_miles(flown, :basic, charts), 0)
}

fn replacement(booked: [Text], flown: [Text], changed_by: Party) -> Replacement {
  Replacement {
    booked: booked.map(text => "{text} / {changed_by.name}").join(","),
    flown: flown.join(","),
    owed: if changed_by == :airline { miles_lost(booked, flown) } else { 0 },
  }
}

fn expect_each_owed(out: Replacement, home: Replacement) {
  expect gain("{out.booked},{home.booked}", "{out.flown},{home.flown}") == out.owed + home.owed
}

type Nights = Int where 1 <= it <= 14

test "each way of a round trip is topped up by itself, however far the trip moves" (
  out: Way,
  home: Way,
  nights: Nights,
  is_late_home: Bool,
) {
  for delay in [0, 1, nights - 1, nights, nights + 1, -nights, 100] {
    home_delay = if is_late_home { delay + 1 } else { delay }
    expect_each_owed(
      replacement(
        out.booked.legs(1, "ZA1", "BOS", "LAX"),
        out.flown.legs(1 + delay, "ZA2", "BOS", "LAX"),
        out.changed_by,
      ),
      replacement(
        home.booked.legs(1 + nights, "ZA3", "LAX", "BOS"),
        home.flown.legs(1 + nights + home_delay, "ZA4", "LAX", "BOS"),
        home.changed_by,
      ),
    )
  }
}

// Even after an overnight connection, this leaves more than two days between the two ways.
type LongStay = Int where 4 <= it <= 14

test "each way is topped up by itself when the member is sent to the wrong city" (
  out: Way,
  home: Way,
  nights: LongStay,
) {
  for delay in [0, 1, Int(nights)] {
    expect_each_owed(
      replacement(
        out.booked.legs(1, "ZA1", "BOS", "LAX"),
        out.flown.legs(1 + delay, "ZA2", "BOS", "SFO"),
        out.changed_by,
      ),
      replacement(
        home.booked.legs(1 + nights, "ZA3", "LAX", "BOS"),
        home.flown.legs(1 + nights + delay, "ZA4", "SFO", "BOS"),
        home.changed_by,
      ),
    )
  }
}

test "a way to or from the wrong city isn't joined by a nonstop that was only booked or only flown" (
  way: Way,
  cabin: Cabin,
  party: Party,
  nights: LongStay,
) {
  nonstop = Ticket { stops: :nonstop, cabin }
  back = 1 + nights
  out = replacement(
    way.booked.legs(1, "ZA1", "BOS", "LAX"),
    way.flown.legs(1, "ZA2", "BOS", "SFO"),
    way.changed_by,
  )

  expect_each_owed(out, replacement(nonstop.legs(back, "ZA3", "LAX", "BOS"), [], party))
  expect_each_owed(out, replacement([], nonstop.legs(back, "ZA4", "SFO", "BOS"), party))

  home = replacement(
    way.booked.legs(back, "ZA3", "LAX", "BOS"),
    way.flown.legs(back, "ZA4", "SFO", "BOS"),
    way.changed_by,
  )

  expect_each_owed(replacement(nonstop.legs(1, "ZA1", "BOS", "LAX"), [], party), home)
  expect_each_owed(replacement([], nonstop.legs(1, "ZA2", "BOS", "SFO"), party), home)
}

test "a tour's leg that wasn't flown stands alone, if the way home leaves on its booked day" (
  out: Way,
  home: Way,
  party: Party,
  nights: Nights,
  is_late_out: Bool,
) {
  (first, second) = each(("YYZ", "LAX"), ("ATL", "SIN"), ("LHR", "CDG"))
  way_out = replacement(
    out.booked.legs(1, "ZA1", "BOS", first),
    out.flown.legs(if is_late_out { 2 } else { 1 }, "ZA2", "BOS", first),
    out.changed_by,
  )

  dropped = replacement(["10 ZA5 {first}-{second}"], [], party)
  way_home = replacement(
    home.booked.legs(10 + nights, "ZA3", second, "BOS"),
    home.flown.legs(10 + nights, "ZA4", second, "BOS"),
    home.changed_by,
  )

  expect gain(
    "{way_out.booked},{dropped.booked},{way_home.booked}",
    "{way_out.flown},{way_home.flown}",
  ) == way_out.owed + dropped.owed + way_home.owed
}
