// What a leg is worth, as README.md words it. Only claims use this. It reads the chart and does the
// arithmetic by itself, so that a slip in earning.stet can't change both sides of a claim.
import ./charts { Chart, Status, chart_in_force }
import ./legacy { Distance }
import ./legs { Leg }

spec fn share(miles: Int, percent: Int) -> Int { (miles * percent + 50) / 100 }

pub spec fn worth(leg: Leg, distance: Distance, status: Status, charts: [Chart]) -> Int {
  chart = chart_in_force(charts, leg.carrier, leg.date) else return 0
  cabin_percent: Int = match leg.cabin {
    :economy => chart.cabins.economy
    :premium => chart.cabins.premium
    :business => chart.cabins.business
    :first => chart.cabins.first
  }

  status_percent: Int = match status {
    :basic => 0
    :silver => chart.statuses.silver
    :gold => chart.statuses.gold
    :platinum => chart.statuses.platinum
  }

  if cabin_percent == 0 { return 0 }

  // **Bonuses never earn further bonuses.** Both are shares of the base.
  base = max(share(distance, min(cabin_percent, 100)), Int(chart.minimum))
  base + share(base, max(cabin_percent - 100, 0)) + share(base, status_percent)
}
