// The earning charts, which say what each airline's flights earn from a given date.
import json { Json }
import ./legs { Cabin, Carrier, Date }

pub type Status = basic | silver | gold | platinum
pub type Percent = u16

// The percent of the distance that each cabin earns. Whatever is over 100 is a cabin bonus.
pub data CabinRates { economy: Percent, premium: Percent, business: Percent, first: Percent }

// The percent of the base miles that each status adds.
pub data StatusRates { silver: Percent = 0, gold: Percent = 0, platinum: Percent = 0 }

// A chart lasts until its carrier's next one starts.
pub data Chart {
  carrier: Carrier,
  since: Date,
  minimum: u16 = 0,
  cabins: CabinRates,
  statuses: StatusRates = StatusRates {},
}

pub Chart is Json

pub fn Chart.cabin_rate(self, cabin: Cabin) -> Percent {
  match cabin {
    :economy => @cabins.economy
    :premium => @cabins.premium
    :business => @cabins.business
    :first => @cabins.first
  }
}

pub fn Chart.status_rate(self, status: Status) -> Percent {
  match status {
    :basic => 0
    :silver => @statuses.silver
    :gold => @statuses.gold
    :platinum => @statuses.platinum
  }
}

pub fn Chart.has_started(self, carrier: Str, date: Date) -> Bool {
  @carrier == carrier and @since <= date
}

// Returns the carrier's latest chart that had started by that date. The charts can be in any order.
pub fn chart_in_force(charts: [Chart], carrier: Str, date: Date) -> Chart? {
  claim (result is none)
    == not charts.any(chart => chart.carrier == carrier and chart.since <= date)
  claim if result is some(found) {
    charts.has(found) and found.carrier == carrier and found.since <= date
  }

  claim if result is some(found) {
    not charts.any(chart => chart.carrier == carrier and found.since < chart.since <= date)
  }

  charts.filter(chart => chart.has_started(carrier, date)).max_by(chart => chart.since)
}
