// The files that are missing, and the JSON that isn't read as charts or trips.
import server/scenarios
import ../main { expect_refusal, failure, one_chart, one_trip, run_miles }

test "a missing file or operand exits with 2" with scenarios {
  expect run_miles("charts x") == failure(2, "x: no such file or folder")
  expect run_miles("charts").exit_code == 2
}

test "a missing ledger exits with 2, and doesn't count as empty" with scenarios {
  expect run_miles("--settle x charts trips", trips_json: each(one_trip, "[]"))
    == failure(2, "x: no such file or folder")
}

test "a name can't add lines to the report" with scenarios {
  message = `trips: "[0].name": must be one line of plain text`
  expect_refusal(one_chart, one_trip.replace("Home", `Home\nOld award 9`), message)
}

test "a member or a flight can't pass for another by its spelling" with scenarios {
  member = `trips: "[0].member": must be capitals and digits`
  expect_refusal(one_chart, one_trip.replace("M1", each("m1", "M1 ", "")), member)

  carrier = `trips: "[0].booked[0].carrier": must be two capitals or digits`
  expect_refusal(one_chart, one_trip.replace("ZA", "za"), carrier)
}

test "a misspelled name is refused" with scenarios {
  message = `trips: "[0].booked[0]": line 3: changedby isn't allowed here. Did you mean changed_by?`
  expect_refusal(one_chart, one_trip.replace("changed_by", "changedby"), message)
}

test "a rate that's out of range is refused" with scenarios {
  message = `charts: "[0].cabins.premium": must be 0 to 65535`
  expect_refusal(one_chart.replace("110", "-1"), one_trip, message)
}

test "a date that Python can't hold is refused" with scenarios {
  rule = "must be in the year 1 or later"
  expect_refusal(one_chart.replace("2026", "0000"), one_trip, "charts: \"[0].since\": {rule}")
  expect_refusal(
    one_chart,
    one_trip.replace("2026", "0000"),
    "trips: \"[0].booked[0].date\": {rule}",
  )
}
