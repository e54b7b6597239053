// What the report looks like, and that each trip in it is priced by the charts in the file.
import json
import server/scenarios { CommandResult }
import ../charts { Percent }
import ../helpers { Airline, chart, named, overnight, sample_charts, trip }
import ../legacy { Legacy }
import ../main { expect_awards, failure, run_miles }
import ../trips { Trip }

const one_report = """
  Home (member M1, gold)
              Date        Flight  Route    Cabin     Distance   Base  +Cabin  +Status  Miles
    cabin changed, by the airline:
      booked  2026-03-01  ZA 1    JFK-LAX  business     2,469  2,469   1,235    1,235  4,939
      flown   2026-03-01  ZA 1    JFK-LAX  economy      2,469  2,469       0    1,235  3,704
      top-up                                                                           1,235
    Old award 3,704, new award 4,939

  Change         Old award  New award   Gain
  cabin changed      3,704      4,939  1,235
  Total              3,704      4,939  1,235

  """

test "prints both awards" with scenarios {
  expect run_miles("charts trips") == CommandResult { stdout: one_report }
}

test "no trips earn nothing" with scenarios {
  stdout = "Change  Old award  New award  Gain\nTotal           0          0     0\n"
  expect run_miles("charts trips", "[]", "[]") == CommandResult { stdout }
}

test "a report has the trips in order, and then a total for each kind of change" with scenarios {
  all_trips = [
    named(
      "Gave up Sydney",
      "1 ZA1 BOS-JFK / airline, 1 ZA2 JFK-SYD first / passenger",
      "1 ZA5 BOS-ORD",
    ),
    named("On a partner", overnight, "2 ZB7 JFK-LAX, 3 ZA2 LAX-JFK, 4 ZA3 JFK-BOS", member: "M2"),
    named(
      "A day early",
      "123 ZA1 JFK-LAX / airline, 130 ZA2 LAX-SFO / passenger, 131 ZA3 SFO-JFK / airline",
      "122 ZA1 JFK-LAX",
    ),
  ]

  stdout = """
    Gave up Sydney (member M1, basic)
                Date        Flight  Route    Cabin    Distance   Base  +Cabin  +Status   Miles
      rerouted and cabin changed, by the airline and the passenger:
        booked  2026-03-01  ZA 1    BOS-JFK  economy       187    500       0        0     500
        booked  2026-03-01  ZA 2    JFK-SYD  first       9,950  9,950   9,950        0  19,900
        flown   2026-03-01  ZA 5    BOS-ORD  economy       864    864       0        0     864
        top-up                                                                             500
      Old award 864, new award 1,364

    On a partner (member M2, basic)
                Date        Flight  Route    Cabin    Distance   Base  +Cabin  +Status  Miles
      moved to another airline, by the airline:
        booked  2026-03-02  ZA 1    JFK-LAX  economy     2,469  2,469       0        0  2,469
        flown   2026-03-02  ZB 7    JFK-LAX  economy     2,469  1,235       0        0  1,235
        top-up                                                                          1,234
      as booked:
        flown   2026-03-03  ZA 2    LAX-JFK  economy     2,469  2,469       0        0  2,469
      added:
        flown   2026-03-04  ZA 3    JFK-BOS  economy       187    500       0        0    500
      Old award 4,204, new award 5,438

    A day early (member M1, basic)
                Date        Flight  Route    Cabin    Distance   Base  +Cabin  +Status  Miles
      rescheduled, by the airline:
        booked  2026-07-01  ZA 1    JFK-LAX  economy     2,469  1,852       0        0  1,852
        flown   2026-06-30  ZA 1    JFK-LAX  economy     2,469  2,469       0        0  2,469
      canceled, by the passenger:
        booked  2026-07-08  ZA 2    LAX-SFO  economy       338    254       0        0    254
      canceled, by the airline:
        booked  2026-07-09  ZA 3    SFO-JFK  economy     2,580  1,935       0        0  1,935
        top-up                                                                          1,935
      Old award 2,469, new award 4,404

    Change                    Old award  New award   Gain
    as booked                     2,469      2,469      0
    rerouted                        864      1,364    500
    moved to another airline      1,235      2,469  1,234
    rescheduled                   2,469      2,469      0
    canceled                          0      1,935  1,935
    added                           500        500      0
    Total                         7,537     11,206  3,669

    """
  expect run_miles("charts trips", sample_charts, json.encode(all_trips))
    == CommandResult { stdout }
}

test "a downgrade and a move to an airline with no chart are topped up with their bonuses"
    with scenarios {
  // ZA's economy rate falls on day 123, and ZC's rates are all 0% from day 215.
  downgraded = trip(
    "122 ZA1 JFK-LAX premium / airline, 123 ZA2 LAX-JFK",
    "122 ZA1 JFK-LAX, 123 ZA2 LAX-JFK",
    :platinum,
  )

  nothing_earned = trip(
    "215 ZC1 JFK-BOS first, 216 ZA2 BOS-JFK / airline",
    "215 ZC1 JFK-BOS first, 216 ZX9 BOS-JFK",
    :gold,
  )

  expect_awards([(downgraded, 8642, 8642 + 247), (nothing_earned, 0, 250 + 125)])
}

test "a disagreement with Python exits with 4" with scenarios {
  Legacy.award.answer_next(3703)
  expect run_miles("charts trips")
    == failure(4, "Home: the flown legs earn 3704, but Python says 3703")
}

// There are few carriers and days, so that each chart is likely to matter to some leg.
type Charted = Airline where it is not :stranger
type EarlyDay = Int where 1 <= it <= 5
data Slot { airline: Charted, day: EarlyDay }
data Rebooking { booked: Slot, flown: Slot? }

fn Slot.leg(self, number: Int) -> Text { "{@day} {@airline.code}{number} JFK-LAX" }

test "every chart in the file reaches every trip" (
  rates: Map<Slot, Percent>,
  rebookings: [Rebooking; 4],
) with scenarios {
  all_charts = rates.map((start, economy) => chart(start.airline.code, start.day, economy))
  var cases = List<(Trip, Int, Int)>()
  for at, rebooking in rebookings {
    flown = rebooking.flown.map(slot => slot.leg(2)) else ""
    given = Trip { ..trip("{rebooking.booked.leg(1)} / airline", flown), member: "M{at}" }
    old_miles = Legacy.award(given.flown, :basic, all_charts)
    new_miles = max(old_miles, Legacy.award(given.booked_legs(), :basic, all_charts))
    cases.push((given, old_miles, new_miles))
  }

  expect_awards(cases, json.encode(all_charts))
}
