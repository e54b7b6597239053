// When a settlement takes miles back, and when it refuses to: for a reused name or a missing chart.
import json
import server/scenarios { CommandResult }
import ../helpers { as_booked, chart, last_day, march, named, paid_in_april }
import ../main { expect_settlement, expect_unsettled, run_miles }

const paid_in_march = "M1,West,flown,2026-03-02,ZA,1,JFK,LAX,2469\n"

const name_in_use = "trips: West: the ledger pays a trip of this name for other dates. "
  + "Rename this one, or to move that one, list it with no legs for one run"

test "a reused name doesn't take back an earlier trip's miles, even if it waits" with scenarios {
  all_trips = [last_day(), as_booked("West", "63 ZA1 JFK-LAX")]
  expect_unsettled(paid_in_march, all_trips, name_in_use)
  expect_unsettled(paid_in_march, all_trips, name_in_use, through: march)
}

test "a trip that would give up its only paid flight has to be emptied first" with scenarios {
  moved = as_booked("March", "30 ZA1 JFK-LAX")
  left = as_booked("April", "35 ZA2 LAX-JFK")
  through = each("2026-03-29", march, "2026-04-04")
  expect_unsettled(paid_in_april, [moved, left], name_in_use.replace("West", "April"), through)

  lines = "M1,March,flown,2026-03-30,ZA,1,JFK,LAX,2469\n" + paid_in_april.replace("2469", "-2469")
  expect_settlement(paid_in_april, [moved, named("April", "", "")], lines, through: march)
  expect_settlement(
    paid_in_april + lines,
    [moved, left],
    "M1,April,flown,2026-04-04,ZA,2,LAX,JFK,2469\n",
  )
}

test "a trip is corrected if it's near a paid date, or if it was emptied" with scenarios {
  had = """
    M1,A day out,flown,2026-03-02,ZA,1,JFK,LAX,2469
    M2,Emptied,flown,2026-03-02,ZA,1,JFK,LAX,2469
    M3,Emptied before,flown,2026-03-02,ZA,1,JFK,LAX,2469
    M3,Emptied before,flown,2026-03-02,ZA,1,JFK,LAX,-2469
    M4,Flown weeks late,top-up,2026-03-02,ZA,1,JFK,LAX,2469
    M5,One leg too many,flown,2026-03-02,ZA,1,JFK,LAX,2469
    M5,One leg too many,flown,2026-04-20,ZA,2,LAX,JFK,2469

    """
  all_trips = [
    as_booked("A day out", "3 ZA1 JFK-LAX"),
    named("Emptied", "", "", member: "M2"),
    as_booked("Emptied before", "63 ZA1 JFK-LAX", member: "M3"),
    named("Flown weeks late", "2 ZA1 JFK-LAX / airline", "46 ZA1 JFK-LAX", member: "M4"),
    as_booked("One leg too many", "2 ZA1 JFK-LAX", member: "M5"),
  ]

  stdout = """
    M1,A day out,flown,2026-03-03,ZA,1,JFK,LAX,2469
    M1,A day out,flown,2026-03-02,ZA,1,JFK,LAX,-2469
    M2,Emptied,flown,2026-03-02,ZA,1,JFK,LAX,-2469
    M3,Emptied before,flown,2026-05-02,ZA,1,JFK,LAX,2469
    M4,Flown weeks late,flown,2026-04-15,ZA,1,JFK,LAX,2469
    M4,Flown weeks late,top-up,2026-03-02,ZA,1,JFK,LAX,-2469
    M5,One leg too many,flown,2026-04-20,ZA,2,LAX,JFK,-2469

    """
  expect_settlement(had, all_trips, stdout)
}

test "a missing chart doesn't take back miles, even if the trip waits" with scenarios {
  had = "M1,On a partner,flown,2026-03-02,ZX,7,JFK,LAX,1235\n"
  all_trips = [last_day(), as_booked("On a partner", "2 ZX7 JFK-LAX")]
  message = "trips: On a partner: 2026-03-02 ZX 7 JFK-LAX has miles in the ledger, but no chart"
  expect_unsettled(had, all_trips, message)
  expect_unsettled(had, all_trips, message, through: "2026-03-01")
}

test "a booked leg's missing chart is named before a flown leg's" with scenarios {
  had = """
    M1,West,flown,2026-03-02,ZX,7,JFK,LAX,1235
    M1,West,top-up,2026-03-02,ZX,1,JFK,LAX,1234

    """
  message = "trips: West: 2026-03-02 ZX 1 JFK-LAX has miles in the ledger, but no chart"
  expect_unsettled(had, [named("West", "2 ZX1 JFK-LAX / airline", "2 ZX7 JFK-LAX")], message)
}

test "a reused name is refused before an earlier trip's missing chart" with scenarios {
  had = "M2,Uncharted,flown,2026-03-02,ZX,7,JFK,LAX,1235\n" + paid_in_march
  all_trips = [
    as_booked("Uncharted", "2 ZX7 JFK-LAX", member: "M2"),
    as_booked("West", "63 ZA1 JFK-LAX"),
  ]

  expect_unsettled(had, all_trips, name_in_use)
}

test "a chart at 0% takes miles back, and other legs with no chart settle" with scenarios {
  had = """
    M1,On a partner,flown,2026-03-02,ZB,7,JFK,LAX,1235
    M2,No partner,top-up,2026-03-02,ZA,1,JFK,LAX,2000
    M3,Wrong airline,flown,2026-03-02,ZX,1,JFK,LAX,2469

    """
  all_trips = [
    as_booked("On a partner", "2 ZB7 JFK-LAX"),
    named("No partner", "2 ZA1 JFK-LAX / airline", "2 ZX9 JFK-LAX", member: "M2"),
    as_booked("Wrong airline", "2 ZA1 JFK-LAX", member: "M3"),
  ]

  stdout = """
    M1,On a partner,flown,2026-03-02,ZB,7,JFK,LAX,-1235
    M2,No partner,top-up,2026-03-02,ZA,1,JFK,LAX,469
    M3,Wrong airline,flown,2026-03-02,ZA,1,JFK,LAX,2469
    M3,Wrong airline,flown,2026-03-02,ZX,1,JFK,LAX,-2469

    """
  charts_json = json.encode([chart("ZA", 1, 100), chart("ZB", 1, 0)])
  expect run_miles("--settle ledger.csv charts trips", charts_json, json.encode(all_trips), had)
    == CommandResult { stdout }
}
