// What one leg earns, whether it was flown or only booked. The distance comes from Python.
import ./charts { Chart, Percent, Status, chart_in_force }
import ./legacy { Distance, Legacy }
import ./legs { Airport, Leg }
import ./worth { worth }

pub data Earning { base: u16, cabin_bonus: u32, status_bonus: u32 }

pub fn Earning.total(self) -> Int { Int(@base) + @cabin_bonus + @status_bonus }

// Half a mile rounds up, as it does in the older module.
fn percent_of(miles: u16, percent: Percent) -> u32 { (u32(miles) * percent + 50) / 100 }

spec fn is_rounded(miles: Int, hundredths: Int) -> Bool { -50 < 100 * miles - hundredths <= 50 }

fn earn(distance: Distance, minimum: u16, cabin_rate: Percent, status_rate: Percent) -> Earning {
  // The base is the cabin's share of the distance, or the minimum, and it has no bonus in it.
  claim result.base <= max(distance, Int(minimum))
  claim if cabin_rate == 0 { result.total() == 0 } else { result.base >= minimum }
  claim if cabin_rate > 0 {
    spec share = distance * min(Int(cabin_rate), 100)
    is_rounded(result.base, share) or (result.base == minimum and 100 * minimum > share)
  }

  // **Bonuses never earn further bonuses.** Each is a percent of the base alone.
  claim is_rounded(result.cabin_bonus, result.base * max(cabin_rate - 100, 0))
  claim is_rounded(result.status_bonus, result.base * status_rate)

  if cabin_rate == 0 { return Earning { base: 0, cabin_bonus: 0, status_bonus: 0 } }

  base_rate = min(cabin_rate, 100)
  base = max(u16(percent_of(u16(distance), base_rate)), minimum)
  Earning {
    base,
    cabin_bonus: percent_of(base, cabin_rate - base_rate),
    status_bonus: percent_of(base, status_rate),
  }
}

// The same rule from the other side: however large one bonus is, the other stays as it was.
pub proof fn bonuses_are_apart(distance: Distance, minimum: u16, cabin: Percent, status: Percent) {
  claim earn(distance, minimum, cabin, status).cabin_bonus
    == earn(distance, minimum, cabin, 0).cabin_bonus
  claim if cabin >= 100 {
    earn(distance, minimum, cabin, status).status_bonus
      == earn(distance, minimum, 100, status).status_bonus
  }
}

pub data RatedLeg {
  leg: Leg,
  distance: Distance,
  origin_city: Text,
  destination_city: Text,
  earning: Earning?,  // This is none if the carrier had no chart on that date.
}

pub fn RatedLeg.miles(self) -> Size {
  if @earning is some(earning) { earning.total() } else { 0 }
}

pub data UnknownAirport { airport: Airport }

UnknownAirport is Shown {
  fn text(self) -> Text { "{@airport} isn't a known airport" }
}

fn city_of(airport: Airport) -> Text { Legacy.city(airport) else fail UnknownAirport { airport } }

// The distance is one that Python gave for this leg's own route.
pub spec fn was_measured(rated: RatedLeg) -> Bool {
  any Legacy.distance(origin, destination) returned distance {
    origin == rated.leg.origin
      and destination == rated.leg.destination
      and distance == rated.distance
  }
}

pub spec fn earns_its_worth(rated: RatedLeg, status: Status, charts: [Chart]) -> Bool {
  rated.miles() == worth(rated.leg, rated.distance, status, charts)
}

pub fn rate(leg: Leg, status: Status, charts: [Chart]) -> RatedLeg {
  claim fails == Legacy.city returned none
  claim if succeeds { result.leg == leg and was_measured(result) }
  claim if succeeds { earns_its_worth(result, status, charts) }

  origin_city = city_of(leg.origin)
  destination_city = city_of(leg.destination)
  distance = Legacy.distance(leg.origin, leg.destination)
  earning = chart_in_force(charts, leg.carrier, leg.date).map(chart => {
    earn(distance, chart.minimum, chart.cabin_rate(leg.cabin), chart.status_rate(status))
  })

  RatedLeg { leg, distance, origin_city, destination_city, earning }
}
