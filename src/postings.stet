// One line of the ledger, and how it's read from CSV and written back.
import big { Integer }
import csv
import json
import system { no_limit }
import time
import ./legs { Airport, Carrier, Date, Segment }
import ./trips { Member, Name, TripId }

pub table Kind | word: Str {
  flown        | "flown"
  top_up       | "top-up"
}

// What a trip's miles were posted for.
pub data Entry { kind: Kind, segment: Segment }

// Miles have no limit, so that any balance can be corrected by a line that can be read again.
pub data Posting { trip: TripId, entry: Entry, miles: Integer }

// What some lines add to one of a trip's entries, and to all of them.
pub spec fn added_to(lines: [Posting], trip: TripId, entry: Entry) -> Int {
  lines.sum(line => if line.trip == trip and line.entry == entry { line.miles.value() } else { 0 })
}

pub spec fn added_in(lines: [Posting], trip: TripId) -> Int {
  lines.sum(line => if line.trip == trip { line.miles.value() } else { 0 })
}

pub data BadLine { number: Int, reason: Text }

BadLine is Shown {
  fn text(self) -> Text { "line {@number}: {@reason}" }
}

// A csv.Writer would also quote a name that starts with a byte-order mark.
fn quoted(name: Str) -> Text {
  if name.has(',') or name.has('"') { `"` + name.replace(`"`, `""`) + `"` } else { name }
}

pub fn Posting.line(self) -> Text {
  leg = @entry.segment
  "{@trip.member},{quoted(@trip.name)},{@entry.kind.word},"
    + "{leg.date},{leg.carrier},{leg.number},{leg.origin},{leg.destination},{@miles}\n"
}

// It's read as the trips file's is, but with nothing around it.
fn flight_number(text: Str) -> u16? {
  if not text.bytes.all(byte => byte is '0'..='9' | '-') { return none }
  json.try_decode<u16>(text)
}

fn date_in(text: Str) -> Date? { Date.of(try time.Date.parse(text)) }

fn bad(number: Int, reason: Str) -> BadLine { BadLine { number, reason } }

fn from_fields(fields: [Text], at: Int) -> Posting {
  [member, name, kind, date, carrier, number, origin, destination, miles] =
    fields else fail bad(at, "must have 9 fields, but has {fields.size}")

  Posting {
    trip: TripId {
      member: Member.of(member) else fail bad(at, "the member must be capitals and digits"),
      name: Name.of(name) else fail bad(at, "the name must be one line of plain text"),
    },
    entry: Entry {
      kind: Kind.all.first_where(known => known.word == kind)
        else fail bad(at, "the kind must be flown or top-up"),
      segment: Segment {
        date: date_in(date) else fail bad(at, "the date must be one such as 2026-01-02"),
        carrier: Carrier.of(carrier) else fail bad(at, "the carrier must be a code such as ZA"),
        number: flight_number(number) else fail bad(at, "the number must be a plain 0 to 65535"),
        origin: Airport.of(origin) else fail bad(at, "the origin must be a code such as JFK"),
        destination: Airport.of(destination)
          else fail bad(at, "the destination must be a code such as JFK"),
      },
    },
    miles: Integer.parse_decimal(miles, no_limit) else fail bad(at, "the miles must be whole"),
  }
}

// Passes on each posting in a ledger's file, in order.
pub fn each_posting(source: [u8], handle: fn(Posting)) {
  var rows = csv.line_reader(','), rest = source, at = 0
  rows.max_row_bytes = no_limit
  while not rest.is_empty() {
    at += 1
    (line, some(after)) =
      rest.cut('\n') else fail bad(at, "has no line ending, so its miles may have been cut short")

    match rows.add_line(rest[..=line.size]) {
      :row => handle(from_fields(rows.row, at))
      :invalid(fault) => fail bad(at, "{fault.message()}")

      // The line is empty, unless it ended inside quotes. No field can have a line break.
      :need_input => if rows.is_mid_row() { fail bad(at, "a quote isn't closed") }
    }

    rest = after
  }
}
