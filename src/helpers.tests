// Short ways to write legs and charts in tests.
import time
import ./charts { CabinRates, Chart, Percent, StatusRates }
import ./legs { Cabin, Leg }

// Day 1 is the first of March 2026.
pub fn day(number: Int) -> time.Date {
  time.Date.of(2026, 3, 1)?.plus_days(number - 1) else panic("that's a date")
}

// Reads a leg such as "3 ZA12 JFK-LAX first", which starts with its day. With no cabin, it's
// economy.
pub fn leg(text: Str) -> Leg {
  words = text.words().list()
  Leg {
    date: day(words[0].to_int() else panic("that's a day")),
    carrier: words[1][..2],
    number: u16(words[1][2..].to_int() else panic("that's a flight number")),
    origin: words[2][..3],
    destination: words[2][4..],
    cabin: Cabin.from_name(words.get(3) else "economy") else panic("that's a cabin"),
  }
}

pub fn chart(carrier: Str, since: Int, economy: Percent) -> Chart {
  Chart {
    carrier,
    since: day(since),
    minimum: 500,
    cabins: CabinRates { economy, premium: 110, business: 150, first: 200 },
    statuses: StatusRates { silver: 25, gold: 50, platinum: 100 },
  }
}

// ZA halves its economy rate on day 20. ZB is a partner, and any other carrier earns nothing.
pub fn test_charts() -> List<Chart> {
  [chart("ZA", 20, 50), chart("ZA", 1, 100), chart("ZB", 1, 25)]
}
