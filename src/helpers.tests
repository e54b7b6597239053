// Short ways to write legs, trips, postings and charts, and what else several tests share.
import big { Integer }
import format { Flat }
import time
import ./charts { CabinRates, Chart, Percent, Status, StatusRates }
import ./ledger { Ledger }
import ./legacy { Legacy }
import ./legs { Cabin, Leg }
import ./postings { Entry, Kind, Posting }
import ./trips { Booking, Party, Trip, TripId }

// Day 1 is the first of March 2026.
pub fn day(number: Int) -> time.Date {
  time.Date.of(2026, 3, 1)?.plus_days(number - 1) else panic("that's a date")
}

// Reads a leg such as "3 ZA12 JFK-LAX first", which starts with its day. With no cabin, it's
// economy.
pub fn leg(text: Str) -> Leg {
  words = text.words().list()
  Leg {
    date: day(words[0].to_int() else panic("that's a day")),
    carrier: words[1][..2],
    number: u16(words[1][2..].to_int() else panic("that's a flight number")),
    origin: words[2][..3],
    destination: words[2][4..],
    cabin: Cabin.from_name(words.get(3) else "economy") else panic("that's a cabin"),
  }
}

// Reads a leg that may say who changed it, as in "3 ZA12 JFK-LAX / airline".
fn booking(text: Str) -> Booking {
  (leg_text, party) = text.cut('/')
  changed_by = party.map(name => Party.from_name(name.trim()) else panic("that's a party"))
  Booking { leg: Flat(leg(leg_text)), changed_by }
}

// The legs are separated by commas.
pub fn trip(booked: Str, flown: Str, status: Status = :basic) -> Trip {
  Trip {
    name: "Test",
    member: "M1",
    status,
    booked: booked.split(',').filter(text => not text.is_blank()).map(text => booking(text)),
    flown: flown.split(',').filter(text => not text.is_blank()).map(text => leg(text)),
  }
}

pub fn named(name: Str, booked: Str, flown: Str, member: Str = "M1") -> Trip {
  Trip { ..trip(booked, flown), name, member }
}

pub fn as_booked(name: Str, legs: Str, member: Str = "M1") -> Trip {
  named(name, legs, legs, member)
}

// The airline changed the way out, and the way home is a day later. So the replacement can be
// listed after the way home, without its date being refused.
pub const overnight = "2 ZA1 JFK-LAX / airline, 3 ZA2 LAX-JFK"

// The airline flew this member nonstop, for a top-up of 1,202.
pub fn storm() -> Trip {
  booked = "2 ZA210 JFK-MIA / airline, 2 ZA415 MIA-LAX / airline, 9 ZA22 LAX-JFK"
  Trip { ..trip(booked, "2 ZA21 JFK-LAX, 9 ZA22 LAX-JFK", :silver), name: "Storm, Miami" }
}

// This is day 31, so day 32 is the first of April.
pub const march = "2026-03-31"

// This trip ends on that day. It's another member's, so it can stand beside any of M1's.
pub fn last_day() -> Trip { as_booked("Last day", "31 ZA100 BOS-JFK", member: "M2") }

// A trip that ends in April has been paid for a flight of March.
pub const paid_in_april = "M1,April,flown,2026-03-30,ZA,1,JFK,LAX,2469\n"

// Reads one of M1's postings, such as "Test / top_up / 3 ZA12 JFK-LAX / 500".
pub fn posting(text: Str) -> Posting {
  parts = text.split('/').map(part => part.trim())
  kind = Kind.from_name(parts[1]) else panic("that's a kind")
  Posting {
    trip: TripId { member: "M1", name: parts[0] },
    entry: Entry { kind, segment: leg(parts[2]).segment() },
    miles: Integer.parse_decimal(parts[3], parts[3].size) else panic("those are miles"),
  }
}

pub fn ledger_of(lines: [Str]) -> Ledger {
  var posted = Ledger()
  for line in lines { posted.post(posting(line)) }
  posted
}

pub fn chart(carrier: Str, since: Int, economy: Percent) -> Chart {
  Chart {
    carrier,
    since: day(since),
    minimum: 500,
    cabins: CabinRates { economy, premium: 110, business: 150, first: 200 },
    statuses: StatusRates { silver: 25, gold: 50, platinum: 100 },
  }
}

// ZA halves its economy rate on day 20. ZB is a partner, and any other carrier earns nothing.
// ZB pays 25%, and not the samples' 50%, so that a leg's miles show which of the three charts it
// got.
pub fn test_charts() -> List<Chart> {
  [chart("ZA", 20, 50), chart("ZA", 1, 100), chart("ZB", 1, 25)]
}

// These are the charts that README.md's figures go by. In economy, ZA pays 100% until July, ZB pays
// 50%, and ZX has no chart.
pub const sample_charts: Str = embed "../samples/charts.json"

// What the older module awards for these legs.
pub fn python_miles(legs: [Text], status: Status, charts: [Chart]) -> Int {
  Legacy.award(legs.map(text => leg(text)), status, charts)
}

// Generated trips draw their airlines and routes from these two tables.
pub table Airline | code: Str {
  own             | "ZA"
  partner         | "ZB"
  stranger        | "ZX"
}

// The routes share airports and cities, so journeys have gaps and diversions, and line up in
// tangled ways.
pub table Route | text: Str {
  short         | "JFK-BOS"
  hub           | "BOS-LAX"
  nonstop       | "JFK-LAX"
  from_newark   | "EWR-LAX"
  home          | "LAX-JFK"
  to_newark     | "LAX-EWR"
  long          | "LAX-SYD"
}
