// Lays out both awards for each trip, and their totals for each kind of change.
import unicode { Align, format_table }
import ./award { Credit }
import ./changes { Change, changes, describe }
import ./comparison { Comparison }
import ./earning { RatedLeg }

table Column   | title: Str | alignment: Align {
  kind         | ""         | :left
  date         | "Date"     | :left
  flight       | "Flight"   | :left
  route        | "Route"    | :left
  cabin        | "Cabin"    | :left
  distance     | "Distance" | :right
  base         | "Base"     | :right
  cabin_bonus  | "+Cabin"   | :right
  status_bonus | "+Status"  | :right
  miles        | "Miles"    | :right
}

fn leg_row(kind: Str, rated: RatedLeg) -> List<Text> {
  leg = rated.leg
  parts: List<Text> = if rated.earning is some(earning) {
    [Int(earning.base), earning.cabin_bonus, earning.status_bonus].map(miles => miles.with_commas())
  } else {
    ["no chart", "", ""]
  }

  flight: List<Text> = [
    "  {kind}",
    "{leg.date}",
    "{leg.carrier} {leg.number}",
    "{leg.origin}-{leg.destination}",
    leg.cabin.name,
    rated.distance.with_commas(),
  ]

  flight + parts + [rated.miles().with_commas()]
}

fn credit_rows(credit: Credit) -> List<List<Text>> {
  var rows = List<List<Text>>()
  if changes(credit.legs) != [:as_booked] {
    for booking in credit.legs.booked { rows.push(leg_row("booked", booking.rated)) }
  }

  for rated in credit.legs.flown { rows.push(leg_row("flown", rated)) }
  if credit.top_up > 0 {
    rows.push(Column.all.map(column => match column {
      :kind => "  top-up"
      :miles => credit.top_up.with_commas()
      else => ""
    }))
  }

  rows
}

pub fn trip_report(compared: Comparison) -> Text {
  credits = compared.award.credits
  groups = credits.map(credit => credit_rows(credit))

  // The trip is one table, so that its columns line up. A heading then goes above each group's
  // rows.
  var rows: List<List<Text>> = [Column.all.map(column => Text(column.title))]
  for group in groups { rows.extend(group) }
  laid_out = format_table(rows, Column.all.map(column => column.alignment))
  lines = laid_out.lines()

  trip = compared.trip
  var text = "{trip.name} (member {trip.member}, {trip.status.name})\n  {lines[0]}\n", next = 1
  for at, credit in credits {
    text.add("  {describe(credit.legs)}:\n")
    for line in lines[next..next + groups[at].size] { text.add("  {line}\n") }
    next += groups[at].size
  }

  old_miles = compared.old_miles.with_commas()
  text + "  Old award {old_miles}, new award {compared.award.miles.with_commas()}\n\n"
}

fn summary_row(label: Str, credits: [Credit]) -> List<Text> {
  new_miles = credits.sum(credit => credit.miles)
  top_ups = credits.sum(credit => credit.top_up)
  [Text(label), (new_miles - top_ups).with_commas(), new_miles.with_commas(), top_ups.with_commas()]
}

// A replacement with several changes counts under the first, so that the rows add up to the total.
pub fn summary(comparisons: [Comparison]) -> Text {
  credits = comparisons.flat_map(compared => compared.award.credits)
  var rows: List<List<Text>> = [["Change", "Old award", "New award", "Gain"]]
  for change in Change.all {
    of_kind = credits.filter(credit => changes(credit.legs)[0] == change)
    if not of_kind.is_empty() { rows.push(summary_row(change.label, of_kind)) }
  }

  rows.push(summary_row("Total", credits))
  format_table(rows, [:left, :right, :right, :right])
}
