// One takeoff and landing, as it was booked or as it was flown.
import json { Json }
import time

pub fn is_code(text: Str) -> Bool { text.bytes.all(byte => byte is 'A'..='Z' | '0'..='9') }

pub type Airport = Text where it.size == 3 and is_code(it), "must be three capitals, such as JFK"
pub type Carrier = Text where it.size == 2 and is_code(it), "must be two capitals or digits"

// Python's dates have no year 0.
pub type Date = time.Date where it.year >= 1, "must be in the year 1 or later"

pub type Cabin = economy | premium | business | first

pub data Leg {
  date: Date,  // This is the local date of departure.
  carrier: Carrier,
  number: u16,
  origin: Airport,
  destination: Airport,
  cabin: Cabin,
}

pub Leg is Json {
  origin as "from"
  destination as "to"
}

Leg is Shown {
  fn text(self) -> Text { "{@segment()}" }
}

// A flight takes off once, wherever it lands and whichever cabin the member sits in.
pub data Flight { date: Date, carrier: Carrier, number: u16, origin: Airport }

pub fn Leg.flight(self) -> Flight {
  Flight { date: @date, carrier: @carrier, number: @number, origin: @origin }
}

// The checks and their claims both call `flight`, so a slip in it would get past them all.
pub proof fn flights_are_told_apart(a: Leg, b: Leg) {
  claim (a.flight() == b.flight())
    == (a.date == b.date
      and a.carrier == b.carrier
      and a.number == b.number
      and a.origin == b.origin)
}

// This is what a codeshare's flight numbers have in common.
pub data DatedRoute { date: Date, origin: Airport, destination: Airport }

pub fn Leg.dated_route(self) -> DatedRoute {
  DatedRoute { date: @date, origin: @origin, destination: @destination }
}

// A leg without its cabin, which is all that the ledger knows of it.
pub data Segment {
  date: Date,
  carrier: Carrier,
  number: u16,
  origin: Airport,
  destination: Airport,
}

Segment is Shown {
  fn text(self) -> Text { "{@date} {@carrier} {@number} {@origin}-{@destination}" }
}

pub fn Leg.segment(self) -> Segment {
  Segment {
    date: @date,
    carrier: @carrier,
    number: @number,
    origin: @origin,
    destination: @destination,
  }
}

// The claims about one flight call `segment` too, so a slip in it would also get past them.
pub proof fn only_the_cabin_is_dropped(a: Leg, b: Leg) {
  claim (a.segment() == b.segment()) == (Leg { ..a, cabin: b.cabin } == b)
  claim a.segment().flight() == a.flight() and a.segment().dated_route() == a.dated_route()
}

pub fn Segment.flight(self) -> Flight {
  Flight { date: @date, carrier: @carrier, number: @number, origin: @origin }
}

pub fn Segment.dated_route(self) -> DatedRoute {
  DatedRoute { date: @date, origin: @origin, destination: @destination }
}
