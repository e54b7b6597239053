// These tests run the real main, with the real Python, on a simulated machine.
import server/scenarios { CommandResult, run_command }
import ./legacy { Legacy }

const one_chart = `
  [{"carrier": "ZA", "since": "2026-01-01", "minimum": 500, "statuses": {"gold": 50},
    "cabins": {"economy": 100, "premium": 110, "business": 150, "first": 200}}]
  `

const one_trip = `
  [{"name": "Home", "member": "M1", "status": "gold",
    "booked": [{"date": "2026-03-01", "carrier": "ZA", "number": 1, "from": "JFK", "to": "LAX",
                "cabin": "business", "changed_by": "airline"}],
    "flown": [{"date": "2026-03-01", "carrier": "ZA", "number": 1, "from": "JFK", "to": "LAX",
               "cabin": "economy"}]}]
  `

fn with_files(charts_json: Str, trips_json: Str, scene: fn()) {
  files = [("charts", charts_json.bytes), ("trips", trips_json.bytes)]
  scenarios.run(main, autostart: false, files: files, scene)
}

fn expect_refusal(charts_json: Str, trips_json: Str, message: Str) {
  with_files(charts_json, trips_json, () => {
    expect run_command("charts trips")
      == CommandResult { exit_code: 1, stderr: "miles: {message}\n" }
  })
}

const one_report = """
  Home (member M1, gold)
              Date        Flight  Route    Cabin     Distance   Base  +Cabin  +Status  Miles
    cabin changed, by the airline:
      booked  2026-03-01  ZA 1    JFK-LAX  business     2,469  2,469   1,235    1,235  4,939
      flown   2026-03-01  ZA 1    JFK-LAX  economy      2,469  2,469       0    1,235  3,704
      top-up                                                                           1,235
    Old award 3,704, new award 4,939

  Change         Old award  New award   Gain
  cabin changed      3,704      4,939  1,235
  Total              3,704      4,939  1,235

  """

test "prints both awards" with scenarios {
  with_files(one_chart, one_trip, () => {
    expect run_command("charts trips") == CommandResult { stdout: one_report }
  })
}

test "no trips earn nothing" with scenarios {
  stdout = "Change  Old award  New award  Gain\nTotal           0          0     0\n"
  with_files("[]", "[]", () => {
    expect run_command("charts trips") == CommandResult { stdout }
  })
}

test "a name can't add lines to the report" with scenarios {
  message = `trips: "[0].name": must be one line of plain text`
  expect_refusal(one_chart, one_trip.replace("Home", `Home\nOld award 9`), message)
}

test "a member or a flight can't pass for another by its spelling" with scenarios {
  member = `trips: "[0].member": must be capitals and digits`
  expect_refusal(one_chart, one_trip.replace("M1", each("m1", "M1 ", "")), member)

  carrier = `trips: "[0].booked[0].carrier": must be two capitals or digits`
  expect_refusal(one_chart, one_trip.replace("ZA", "za"), carrier)
}

test "a misspelled name is refused" with scenarios {
  message = `trips: "[0].booked[0]": line 3: changedby isn't allowed here. Did you mean changed_by?`
  expect_refusal(one_chart, one_trip.replace("changed_by", "changedby"), message)
}

test "a rate that's out of range is refused" with scenarios {
  message = `charts: "[0].cabins.premium": must be 0 to 65535`
  expect_refusal(one_chart.replace("110", "-1"), one_trip, message)
}

test "a date that Python can't hold is refused" with scenarios {
  rule = "must be in the year 1 or later"
  expect_refusal(one_chart.replace("2026", "0000"), one_trip, "charts: \"[0].since\": {rule}")
  expect_refusal(
    one_chart,
    one_trip.replace("2026", "0000"),
    "trips: \"[0].booked[0].date\": {rule}",
  )
}

test "a refusal names the trip and the leg" with scenarios {
  message = "trips: Home: 2026-03-01 ZA 1 JFK-LAX wasn't flown as booked, so it needs changed_by"
  expect_refusal(one_chart, one_trip.replace(`, "changed_by": "airline"`, ""), message)
}

test "a trip that's listed twice is refused" with scenarios {
  entry = one_trip[1..one_trip.size - 1]
  message =
    "trips: Again: 2026-03-01 ZA 1 JFK-LAX also earns miles in another of this member's trips"
  expect_refusal(one_chart, "[{entry}, {entry.replace("Home", "Again")}]", message)
}

test "an unknown airport is refused" with scenarios {
  expect_refusal(one_chart, one_trip.replace("LAX", "QQQ"), "Home: QQQ isn't a known airport")
}

test "two charts can't start together" with scenarios {
  entry = one_chart[1..one_chart.size - 1]
  expect_refusal("[{entry}, {entry}]", one_trip, "charts: ZA has two charts since 2026-01-01")
}

test "a missing file or operand exits with 2" with scenarios {
  with_files(one_chart, one_trip, () => {
    expect run_command("charts x")
      == CommandResult { exit_code: 2, stderr: "miles: x: no such file or folder\n" }
    expect run_command("charts").exit_code == 2
  })
}

test "a bad trip leaves no report of the good ones before it" with scenarios {
  entry = one_trip[1..one_trip.size - 1]
  bad = entry.replace("Home", "Lost").replace("LAX", "QQQ").replace("M1", "M2")
  expect_refusal(one_chart, "[{entry}, {bad}]", "Lost: QQQ isn't a known airport")
}

test "a disagreement with Python exits with 4" with scenarios {
  stderr = "miles: Home: the flown legs earn 3704, but Python says 3703\n"
  Legacy.award.answer_next(3703)
  with_files(one_chart, one_trip, () => {
    expect run_command("charts trips") == CommandResult { exit_code: 4, stderr }
  })
}
