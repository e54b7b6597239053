// What --settle prints, and the ledgers and trips that it refuses.
import json
import server/scenarios
import ../helpers { as_booked, named, sample_charts, storm }
import ../main { expect_settlement, expect_unsettled, run_miles }

test "an empty ledger is due all of each award" with scenarios {
  long_way = "1 ZA1 BOS-JFK / airline, 1 ZA2 JFK-LHR business / airline"
  capped = "1 ZA1 BOS-JFK / passenger, 1 ZA2 JFK-LAX / airline"
  all_trips = [
    storm(),
    named(`The "long" way`, long_way, "1 ZB3 BOS-LHR", member: "M2"),
    named("Capped", capped, "1 ZX3 BOS-LAX", member: "M3"),
  ]

  stdout = """
    M1,"Storm, Miami",flown,2026-03-02,ZA,21,JFK,LAX,3086
    M1,"Storm, Miami",flown,2026-03-09,ZA,22,LAX,JFK,3086
    M1,"Storm, Miami",top-up,2026-03-02,ZA,210,JFK,MIA,1202
    M2,"The ""long"" way",flown,2026-03-01,ZB,3,BOS,LHR,1628
    M2,"The ""long"" way",top-up,2026-03-01,ZA,1,BOS,JFK,500
    M2,"The ""long"" way",top-up,2026-03-01,ZA,2,JFK,LHR,3535
    M3,Capped,top-up,2026-03-01,ZA,2,JFK,LAX,2469

    """
  expect_settlement("", all_trips, stdout)
}

test "a trip that got the old award is due just its top-up" with scenarios {
  had = """
    M1,"Storm, Miami",flown,2026-03-02,ZA,21,JFK,LAX,3086
    M9,Elsewhere,flown,2026-03-02,ZA,21,JFK,LAX,2469

    M1,Last year,flown,2025-05-01,ZA,70,PDX,SLC,630
    M1,"Storm, Miami",flown,2026-03-09,ZA,22,LAX,JFK,3086

    """
  stdout = `M1,"Storm, Miami",top-up,2026-03-02,ZA,210,JFK,MIA,1202` + "\n"
  expect_settlement(had.replace("\n", "\r\n"), [storm()], stdout)
}

test "a trip that was already corrected prints nothing" with scenarios {
  had = """
    M1,"Storm, Miami",top-up,2026-03-02,ZA,210,JFK,MIA,1365
    M1,"Storm, Miami",top-up,2026-03-02,ZA,415,MIA,LAX,2923
    M1,"Storm, Miami",flown,2026-03-09,ZA,22,LAX,JFK,3086
    M1,"Storm, Miami",flown,2026-03-02,ZA,21,JFK,LAX,3086
    M1,"Storm, Miami",top-up,2026-03-02,ZA,210,JFK,MIA,-163
    M1,"Storm, Miami",top-up,2026-03-02,ZA,415,MIA,LAX,-2923

    """
  expect_settlement(had, [storm()], "")
}

test "a late report, a diversion and a double posting are corrected" with scenarios {
  had = """
    M3,West,flown,2026-03-01,ZA,1,JFK,LAX,2469
    M3,West,flown,2026-03-01,ZA,1,JFK,LAX,2469
    M2,West,flown,2026-03-04,ZA,1,JFK,LAX,2469
    M1,West,top-up,2026-03-02,ZA,1,JFK,LAX,2469

    """
  all_trips = [
    named("West", "2 ZA1 JFK-LAX / airline", "2 ZB7 JFK-LAX"),
    named("West", "4 ZA1 JFK-LAX / airline", "4 ZA1 JFK-DEN", member: "M2"),
    as_booked("West", "1 ZA1 JFK-LAX", member: "M3"),
  ]

  stdout = """
    M1,West,flown,2026-03-02,ZB,7,JFK,LAX,1235
    M1,West,top-up,2026-03-02,ZA,1,JFK,LAX,-1235
    M2,West,flown,2026-03-04,ZA,1,JFK,DEN,1622
    M2,West,top-up,2026-03-04,ZA,1,JFK,LAX,847
    M2,West,flown,2026-03-04,ZA,1,JFK,LAX,-2469
    M3,West,flown,2026-03-01,ZA,1,JFK,LAX,-2469

    """
  expect_settlement(had, all_trips, stdout)
}

test "a flight moves to another trip when both are listed" with scenarios {
  had = """
    M1,Wrong,flown,2026-03-08,ZA,2,LAX,JFK,2469
    M1,Wrong,flown,2026-03-01,ZA,1,JFK,LAX,2469
    M1,Undone,flown,2026-03-01,ZB,7,JFK,LAX,1235
    M1,Undone,flown,2026-03-01,ZB,7,JFK,LAX,-1235

    """
  stdout = """
    M1,Right,flown,2026-03-01,ZA,1,JFK,LAX,4938
    M1,Wrong,flown,2026-03-08,ZA,2,LAX,JFK,-2469
    M1,Wrong,flown,2026-03-01,ZA,1,JFK,LAX,-2469

    """
  expect_settlement(
    had,
    [as_booked("Right", "1 ZA1 JFK-LAX first"), named("Wrong", "", "")],
    stdout,
  )
}

test "a balance below 0 is made up, and a name in another case is another trip's" with scenarios {
  had = """
    "M1","West","flown","2026-03-02","ZA","1","JFK","LAX","+2000"
    M1,West,top-up,2026-03-01,ZA,9,PDX,SLC,-40
    M1,west,flown,2026-03-09,ZA,2,LAX,JFK,2469

    """
  stdout = """
    M1,West,flown,2026-03-02,ZA,1,JFK,LAX,469
    M1,West,top-up,2026-03-01,ZA,9,PDX,SLC,40

    """
  expect_settlement("\u{feff}{had}", [as_booked("West", "2 ZA1 JFK-LAX")], stdout)
}

test "a codeshare of a flight that's already paid refuses the whole file" with scenarios {
  had = "M1,Paid in March,top-up,2026-03-01,ZA,1,JFK,LAX,2469\n"
  partner = as_booked("Partner", "1 ZB7 JFK-LAX")
  message = "trips: Partner: 2026-03-01 ZB 7 JFK-LAX is already paid, "
    + "as 2026-03-01 ZA 1 JFK-LAX, in the trip Paid in March"
  expect_unsettled(had, [partner], message)
  expect_unsettled(had, [storm(), partner], message)
}

test "two trips with one member and name are refused, but only when settling" with scenarios {
  commutes = [as_booked("Commute", "2 ZA1 JFK-LAX"), as_booked("Commute", "9 ZA1 JFK-LAX")]
  expect_unsettled("", commutes, "trips: Commute: member M1 has two trips with this name")
  expect run_miles("charts trips", sample_charts, json.encode(commutes)).exit_code == 0
}

test "settling keeps the report's refusals" with scenarios {
  message =
    "trips: Partner: 2026-03-01 ZB 7 JFK-LAX also earns miles in another of this member's trips"
  flown = [as_booked("Ours", "1 ZA1 JFK-LAX"), as_booked("Partner", "1 ZB7 JFK-LAX")]
  expect_unsettled("", flown, message)
  expect_unsettled("a bad ledger is read only afterward", flown, message)
}

test "a ledger that was cut short is refused" with scenarios {
  had = """
    M1,"Storm, Miami",flown,2026-03-02,ZA,21,JFK,LAX,3086
    M1,"Storm, Miami",flown,2026-03-09,ZA,22,LAX,JFK,30
    """
  message = "ledger.csv: line 2: has no line ending, so its miles may have been cut short"
  expect_unsettled(had, [storm()], message)
}

test "a bad line is refused, even if it's another member's" with scenarios {
  message = "ledger.csv: line 2: must have 9 fields, but has 8"
  expect_unsettled("\nM9,West,flown,2026-03-01,ZA,1,JFK,LAX\n", [storm()], message)
}
