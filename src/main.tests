// These tests run the real main, with the real Python, on a simulated machine.
import server/scenarios { CommandResult, run_command }
import ./charts { Percent }
import ./helpers {
  Airline, as_booked, chart, last_day, march, named, overnight, sample_charts, trip,
}
import ./legacy { Legacy }

const one_chart = `
  [{"carrier": "ZA", "since": "2026-01-01", "minimum": 500, "statuses": {"gold": 50},
    "cabins": {"economy": 100, "premium": 110, "business": 150, "first": 200}}]
  `

const one_trip = `
  [{"name": "Home", "member": "M1", "status": "gold",
    "booked": [{"date": "2026-03-01", "carrier": "ZA", "number": 1, "from": "JFK", "to": "LAX",
                "cabin": "business", "changed_by": "airline"}],
    "flown": [{"date": "2026-03-01", "carrier": "ZA", "number": 1, "from": "JFK", "to": "LAX",
               "cabin": "economy"}]}]
  `

// Runs the program on a new machine, whose files are named charts, trips and ledger.csv.
pub fn run_miles(
  arguments: Str,
  charts_json: Str = one_chart,
  trips_json: Str = one_trip,
  ledger_csv: Str = "",
) -> CommandResult {
  files = [
    ("charts", charts_json.bytes),
    ("trips", trips_json.bytes),
    ("ledger.csv", ledger_csv.bytes),
  ]

  var ended = CommandResult {}
  scenarios.run(main, autostart: false, files: files, () => {
    ended = run_command(arguments)
    expect scenarios.read_file("ledger.csv") == ledger_csv
  })

  ended
}

fn failure(exit_code: Int, message: Str) -> CommandResult {
  CommandResult { exit_code, stderr: "miles: {message}\n" }
}

fn expect_refusal(charts_json: Str, trips_json: Str, message: Str) {
  expect run_miles("charts trips", charts_json, trips_json) == failure(1, message)
}

// Each trip comes with its old award and its new one. They're all in one file, which isn't refused.
fn expect_awards(cases: [(Trip, Int, Int)], charts_json: Str = sample_charts) {
  ended = run_miles("charts trips", charts_json, json.encode(cases.map(each => each.0)))
  expect ended.exit_code == 0 and ended.stderr == ""

  printed = ended.stdout.lines().filter(line => line.starts_with("  Old award"))
  expect printed.map(line => copy line) == cases.map(((_, old_miles, new_miles)) => {
    "  Old award {old_miles.with_commas()}, new award {new_miles.with_commas()}"
  })
}

fn run_settling(ledger_csv: Str, all_trips: [Trip], through: Str?) -> CommandResult {
  option = through.map(date => " --through {date}") else ""
  arguments = "--settle ledger.csv{option} charts trips"
  run_miles(arguments, sample_charts, json.encode(all_trips), ledger_csv)
}

// It also appends the lines, and expects nothing from a second run.
pub fn expect_settlement(ledger_csv: Str, all_trips: [Trip], stdout: Str, through: Str? = none) {
  expect run_settling(ledger_csv, all_trips, through) == CommandResult { stdout }
  expect run_settling(ledger_csv + stdout, all_trips, through) == CommandResult {}
}

pub fn expect_unsettled(ledger_csv: Str, all_trips: [Trip], message: Str, through: Str? = none) {
  expect run_settling(ledger_csv, all_trips, through) == failure(1, message)
}

const one_report = """
  Home (member M1, gold)
              Date        Flight  Route    Cabin     Distance   Base  +Cabin  +Status  Miles
    cabin changed, by the airline:
      booked  2026-03-01  ZA 1    JFK-LAX  business     2,469  2,469   1,235    1,235  4,939
      flown   2026-03-01  ZA 1    JFK-LAX  economy      2,469  2,469       0    1,235  3,704
      top-up                                                                           1,235
    Old award 3,704, new award 4,939

  Change         Old award  New award   Gain
  cabin changed      3,704      4,939  1,235
  Total              3,704      4,939  1,235

  """

test "prints both awards" with scenarios {
  expect run_miles("charts trips") == CommandResult { stdout: one_report }
}

test "no trips earn nothing" with scenarios {
  stdout = "Change  Old award  New award  Gain\nTotal           0          0     0\n"
  expect run_miles("charts trips", "[]", "[]") == CommandResult { stdout }
}

test "a name can't add lines to the report" with scenarios {
  message = `trips: "[0].name": must be one line of plain text`
  expect_refusal(one_chart, one_trip.replace("Home", `Home\nOld award 9`), message)
}

test "a member or a flight can't pass for another by its spelling" with scenarios {
  member = `trips: "[0].member": must be capitals and digits`
  expect_refusal(one_chart, one_trip.replace("M1", each("m1", "M1 ", "")), member)

  carrier = `trips: "[0].booked[0].carrier": must be two capitals or digits`
  expect_refusal(one_chart, one_trip.replace("ZA", "za"), carrier)
}

test "a misspelled name is refused" with scenarios {
  message = `trips: "[0].booked[0]": line 3: changedby isn't allowed here. Did you mean changed_by?`
  expect_refusal(one_chart, one_trip.replace("changed_by", "changedby"), message)
}

test "a rate that's out of range is refused" with scenarios {
  message = `charts: "[0].cabins.premium": must be 0 to 65535`
  expect_refusal(one_chart.replace("110", "-1"), one_trip, message)
}

test "a date that Python can't hold is refused" with scenarios {
  rule = "must be in the year 1 or later"
  expect_refusal(one_chart.replace("2026", "0000"), one_trip, "charts: \"[0].since\": {rule}")
  expect_refusal(
    one_chart,
    one_trip.replace("2026", "0000"),
    "trips: \"[0].booked[0].date\": {rule}",
  )
}

test "a refusal names the trip and the leg" with scenarios {
  message = "trips: Home: 2026-03-01 ZA 1 JFK-LAX wasn't flown as booked, so it needs changed_by"
  expect_refusal(one_chart, one_trip.replace(`, "changed_by": "airline"`, ""), message)
}

test "a trip that's listed twice is refused" with scenarios {
  entry = one_trip[1..one_trip.size - 1]
  message =
    "trips: Again: 2026-03-01 ZA 1 JFK-LAX also earns miles in another of this member's trips"
  expect_refusal(one_chart, "[{entry}, {entry.replace("Home", "Again")}]", message)
}

test "an unknown airport is refused" with scenarios {
  expect_refusal(one_chart, one_trip.replace("LAX", "QQQ"), "Home: QQQ isn't a known airport")
}

test "two charts can't start together" with scenarios {
  entry = one_chart[1..one_chart.size - 1]
  expect_refusal("[{entry}, {entry}]", one_trip, "charts: ZA has two charts since 2026-01-01")
}

test "a missing file or operand exits with 2" with scenarios {
  expect run_miles("charts x") == failure(2, "x: no such file or folder")
  expect run_miles("charts").exit_code == 2
}

test "a bad trip leaves no report of the good ones before it" with scenarios {
  entry = one_trip[1..one_trip.size - 1]
  bad = entry.replace("Home", "Lost").replace("LAX", "QQQ").replace("M1", "M2")
  expect_refusal(one_chart, "[{entry}, {bad}]", "Lost: QQQ isn't a known airport")
}

test "a disagreement with Python exits with 4" with scenarios {
  Legacy.award.answer_next(3703)
  expect run_miles("charts trips")
    == failure(4, "Home: the flown legs earn 3704, but Python says 3703")
}

test "a codeshare that each partner files as its own trip is refused" with scenarios {
  message =
    "trips: Partner: 2026-03-01 ZB 7 JFK-LAX also earns miles in another of this member's trips"
  flown = [as_booked("Ours", "1 ZA1 JFK-LAX"), as_booked("Partner", "1 ZB7 JFK-LAX")]
  canceled = [named("Ours", "1 ZA1 JFK-LAX / airline", ""), named("Partner", "", "1 ZB7 JFK-LAX")]
  expect_refusal(sample_charts, json.encode(each(flown, canceled)), message)
}

test "another number, member or day, or a leg that was given up, isn't a codeshare" with scenarios {
  expect_awards([
    (as_booked("Morning", "1 ZA1 LGA-BOS, 1 ZA2 BOS-LGA"), 1000, 1000),
    (as_booked("Evening", "1 ZA3 LGA-BOS"), 500, 500),
    (as_booked("Colleague", "1 ZB7 LGA-BOS", member: "M2"), 250, 250),
    (as_booked("Next day", "2 ZB7 LGA-BOS"), 250, 250),
    (named("Given up", "1 ZB9 LGA-BOS / passenger", ""), 0, 0),
  ])
}

test "a tour's skipped leg can be flown on the member's own ticket" with scenarios {
  booked = "2 ZA1 JFK-YYZ / airline, 12 ZA2 YYZ-LAX / passenger, 14 ZA3 LAX-JFK / airline"
  expect_awards([
    (named("Tour", booked, "3 ZA11 JFK-YYZ, 14 ZA12 LAX-BOS, 14 ZA13 BOS-JFK"), 3605, 3605),
    (as_booked("My own ticket", "12 ZB9 YYZ-LAX"), 1086, 1086),
  ])
}

test "a shuttle can be flown again after a return to another airport of its city" with scenarios {
  shuttle = as_booked("Shuttle", "1 ZA1 LGA-BOS, 1 ZA2 BOS-JFK, 1 ZA3 LGA-BOS")
  expect_awards([(shuttle, 1500, 1500)])
}

test "a shuttle can't be flown again without a return to its city" with scenarios {
  never_home = as_booked("Never home", "1 ZA1 LGA-BOS, 1 ZA2 BOS-DCA, 1 ZA3 LGA-BOS")
  message =
    "trips: Never home: 2026-03-01 ZA 3 LGA-BOS repeats an earlier leg under another flight number"
  expect_refusal(sample_charts, json.encode([never_home]), message)
}

test "a shuttle from an unknown airport is refused for that airport" with scenarios {
  lost = as_booked("Lost", "1 ZA1 QQQ-BOS, 1 ZA2 BOS-QQQ, 1 ZA3 QQQ-BOS")
  expect_refusal(sample_charts, json.encode([lost]), "Lost: QQQ isn't a known airport")
}

test "a report has the trips in order, and then a total for each kind of change" with scenarios {
  all_trips = [
    named(
      "Gave up Sydney",
      "1 ZA1 BOS-JFK / airline, 1 ZA2 JFK-SYD first / passenger",
      "1 ZA5 BOS-ORD",
    ),
    named("On a partner", overnight, "2 ZB7 JFK-LAX, 3 ZA2 LAX-JFK, 4 ZA3 JFK-BOS", member: "M2"),
    named(
      "A day early",
      "123 ZA1 JFK-LAX / airline, 130 ZA2 LAX-SFO / passenger, 131 ZA3 SFO-JFK / airline",
      "122 ZA1 JFK-LAX",
    ),
  ]

  stdout = """
    Gave up Sydney (member M1, basic)
                Date        Flight  Route    Cabin    Distance   Base  +Cabin  +Status   Miles
      rerouted and cabin changed, by the airline and the passenger:
        booked  2026-03-01  ZA 1    BOS-JFK  economy       187    500       0        0     500
        booked  2026-03-01  ZA 2    JFK-SYD  first       9,950  9,950   9,950        0  19,900
        flown   2026-03-01  ZA 5    BOS-ORD  economy       864    864       0        0     864
        top-up                                                                             500
      Old award 864, new award 1,364

    On a partner (member M2, basic)
                Date        Flight  Route    Cabin    Distance   Base  +Cabin  +Status  Miles
      moved to another airline, by the airline:
        booked  2026-03-02  ZA 1    JFK-LAX  economy     2,469  2,469       0        0  2,469
        flown   2026-03-02  ZB 7    JFK-LAX  economy     2,469  1,235       0        0  1,235
        top-up                                                                          1,234
      as booked:
        flown   2026-03-03  ZA 2    LAX-JFK  economy     2,469  2,469       0        0  2,469
      added:
        flown   2026-03-04  ZA 3    JFK-BOS  economy       187    500       0        0    500
      Old award 4,204, new award 5,438

    A day early (member M1, basic)
                Date        Flight  Route    Cabin    Distance   Base  +Cabin  +Status  Miles
      rescheduled, by the airline:
        booked  2026-07-01  ZA 1    JFK-LAX  economy     2,469  1,852       0        0  1,852
        flown   2026-06-30  ZA 1    JFK-LAX  economy     2,469  2,469       0        0  2,469
      canceled, by the passenger:
        booked  2026-07-08  ZA 2    LAX-SFO  economy       338    254       0        0    254
      canceled, by the airline:
        booked  2026-07-09  ZA 3    SFO-JFK  economy     2,580  1,935       0        0  1,935
        top-up                                                                          1,935
      Old award 2,469, new award 4,404

    Change                    Old award  New award   Gain
    as booked                     2,469      2,469      0
    rerouted                        864      1,364    500
    moved to another airline      1,235      2,469  1,234
    rescheduled                   2,469      2,469      0
    canceled                          0      1,935  1,935
    added                           500        500      0
    Total                         7,537     11,206  3,669

    """
  expect run_miles("charts trips", sample_charts, json.encode(all_trips))
    == CommandResult { stdout }
}

test "a downgrade and a move to an airline with no chart are topped up with their bonuses"
    with scenarios {
  // ZA's economy rate falls on day 123, and ZC's rates are all 0% from day 215.
  downgraded = trip(
    "122 ZA1 JFK-LAX premium / airline, 123 ZA2 LAX-JFK",
    "122 ZA1 JFK-LAX, 123 ZA2 LAX-JFK",
    :platinum,
  )

  nothing_earned = trip(
    "215 ZC1 JFK-BOS first, 216 ZA2 BOS-JFK / airline",
    "215 ZC1 JFK-BOS first, 216 ZX9 BOS-JFK",
    :gold,
  )

  expect_awards([(downgraded, 8642, 8642 + 247), (nothing_earned, 0, 250 + 125)])
}

// There are few carriers and days, so that each chart is likely to matter to some leg.
type Charted = Airline where it is not :stranger
type EarlyDay = Int where 1 <= it <= 5
data Slot { airline: Charted, day: EarlyDay }
data Rebooking { booked: Slot, flown: Slot? }

fn Slot.leg(self, number: Int) -> Text { "{@day} {@airline.code}{number} JFK-LAX" }

test "every chart in the file reaches every trip" (
  rates: Map<Slot, Percent>,
  rebookings: [Rebooking; 4],
) with scenarios {
  all_charts = rates.map((start, economy) => chart(start.airline.code, start.day, economy))
  var cases = List<(Trip, Int, Int)>()
  for at, rebooking in rebookings {
    flown = rebooking.flown.map(slot => slot.leg(2)) else ""
    given = Trip { ..trip("{rebooking.booked.leg(1)} / airline", flown), member: "M{at}" }
    old_miles = Legacy.award(given.flown, :basic, all_charts)
    new_miles = max(old_miles, Legacy.award(given.booked_legs(), :basic, all_charts))
    cases.push((given, old_miles, new_miles))
  }

  expect_awards(cases, json.encode(all_charts))
}

test "a missing ledger exits with 2, and doesn't count as empty" with scenarios {
  expect run_miles("--settle x charts trips", trips_json: each(one_trip, "[]"))
    == failure(2, "x: no such file or folder")
}

fn expect_wrong_options(options: Str, message: Str) {
  expect run_miles("{options} charts trips") == failure(2, "{message} (see --help)")
}

test "--through needs --settle, and a date that the trips file would allow" with scenarios {
  expect_wrong_options("--through {march}", "--through needs --settle")

  settling = "--settle ledger.csv --through"
  expect_wrong_options("{settling} 0000-03-31", "--through: must be in the year 1 or later")
  for date in ["2026-02-30", "2026-3-31", "20260331", "2026-03-31T00:00:00Z", "today"] {
    expect_wrong_options("{settling} {date}", "--through must be a date, such as 2026-01-02")
  }
}

test "a forgotten date is blamed on --through, and a forgotten operand isn't" with scenarios {
  settling = "--settle ledger.csv --through"
  expect_wrong_options(settling, "--through must be a date, such as 2026-01-02")
  expect run_miles("{settling} {march} charts")
    == failure(2, "too few arguments for CHARTS TRIPS: expected 2 (see --help)")
}

test "the help shows --through" with scenarios {
  expect run_miles("--help").stdout.contains("--through DATE")
}

test "a partner's flight that's listed last isn't paid on top of the full top-up" with scenarios {
  all_trips = [last_day(), named("Reported late", overnight, "3 ZA2 LAX-JFK, 2 ZB7 JFK-LAX")]
  message = "trips: Reported late: 2026-03-02 ZB 7 JFK-LAX seems out of order, "
    + "since its date and route would also be paid as canceled"
  expect_refusal(sample_charts, json.encode(all_trips), message)
  expect_unsettled("", all_trips, message)
  expect_unsettled("", all_trips, message, through: "2026-03-01")
}

test "a leg that's in order, on another day or the passenger's change isn't refused"
    with scenarios {
  own_change = overnight.replace("airline", "passenger")
  (home, partner) = (2469, 1235)
  flown = home + partner
  expect_awards([
    (named("In order", overnight, "2 ZB7 JFK-LAX, 3 ZA2 LAX-JFK"), flown, flown + 2469 - partner),
    (
      named("Next day", overnight, "3 ZA2 LAX-JFK, 3 ZB7 JFK-LAX", member: "M2"),
      flown,
      flown + 2469,
    ),
    (named("My change", own_change, "3 ZA2 LAX-JFK, 2 ZB7 JFK-LAX", member: "M3"), flown, flown),
  ])
}
