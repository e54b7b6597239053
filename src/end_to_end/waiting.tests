// Which trips --through leaves for a later settlement, and the flights that move to or from them.
import server/scenarios
import ../helpers { as_booked, last_day, march, named, paid_in_april, storm }
import ../main { expect_settlement, expect_unsettled }
import ../trips { Trip }

fn april() -> Trip { as_booked("April", "31 ZA3 JFK-LAX, 35 ZA2 LAX-JFK") }

test "a recent trip waits, and gets no top-up that would be taken back" with scenarios {
  booked = "32 ZA1 JFK-LAX / airline"
  in_march = """
    M2,Last day,flown,2026-03-31,ZA,100,BOS,JFK,500
    M1,"Storm, Miami",flown,2026-03-02,ZA,21,JFK,LAX,3086
    M1,"Storm, Miami",flown,2026-03-09,ZA,22,LAX,JFK,3086
    M1,"Storm, Miami",top-up,2026-03-02,ZA,210,JFK,MIA,1202

    """
  expect_settlement("", [named("West", booked, ""), last_day(), storm()], in_march, through: march)

  reported = [named("West", booked, "32 ZB7 JFK-LAX"), last_day(), storm()]
  in_april = """
    M1,West,flown,2026-04-01,ZB,7,JFK,LAX,1235
    M1,West,top-up,2026-04-01,ZA,1,JFK,LAX,1234

    """
  expect_settlement(in_march, reported, in_april, through: "2026-04-30")
}

test "if every trip waits, nothing is printed" with scenarios {
  all_trips = [
    named("Skipped the return", "28 ZA1 JFK-LAX, 33 ZA2 LAX-JFK / passenger", "28 ZA1 JFK-LAX"),
    named("Stranded overnight", "31 ZA560 ORD-SEA / airline", "32 ZA560 ORD-SEA", member: "M2"),
    as_booked("Date line", "32 ZA8 HND-HNL, 31 ZA9 HNL-LAX", member: "M3"),
  ]

  expect_settlement("", all_trips, "", through: march)
}

test "a waiting trip keeps its miles, and a trip with no legs doesn't wait" with scenarios {
  had = """
    M1,West,top-up,2026-04-01,ZA,1,JFK,LAX,2469
    M2,East,top-up,2026-03-20,ZA,2,LAX,JFK,2469
    M3,Entered by mistake,flown,2026-04-05,ZA,100,BOS,JFK,500

    """
  all_trips = [
    named("West", "32 ZA1 JFK-LAX / airline", "32 ZB7 JFK-LAX"),
    named("East", "20 ZA2 LAX-JFK / airline", "20 ZB8 LAX-JFK", member: "M2"),
    named("Entered by mistake", "", "", member: "M3"),
  ]

  stdout = """
    M2,East,flown,2026-03-20,ZB,8,LAX,JFK,1235
    M2,East,top-up,2026-03-20,ZA,2,LAX,JFK,-1235
    M3,Entered by mistake,flown,2026-04-05,ZA,100,BOS,JFK,-500

    """
  expect_settlement(had, all_trips, stdout, through: march)
}

test "the refusals cover waiting trips too" with scenarios {
  west = as_booked("West", "41 ZA1 JFK-LAX")
  had = "M1,Spring,flown,2026-04-10,ZA,1,JFK,LAX,2469\n"
  paid = "trips: West: 2026-04-10 ZA 1 JFK-LAX is already paid, "
    + "as 2026-04-10 ZA 1 JFK-LAX, in the trip Spring"
  expect_unsettled(had, [last_day(), west], paid, through: march)

  lost = as_booked("Somewhere new", "41 ZA3 JFK-QQQ")
  unknown = "Somewhere new: QQQ isn't a known airport"
  expect_unsettled("", [last_day(), lost], unknown, through: march)

  repeated = "trips: West: member M1 has two trips with this name"
  expect_unsettled("", [as_booked("West", "2 ZA1 JFK-LAX"), west], repeated, through: march)

  both_ways = as_booked("Both ways", "31 ZA100 BOS-JFK, 41 ZA101 JFK-BOS", member: "M2")
  twice =
    "trips: Both ways: 2026-03-31 ZA 100 BOS-JFK also earns miles in another of this member's trips"
  expect_unsettled("", [last_day(), both_ways], twice, through: march)
}

test "a flight that would stay paid in a waiting trip isn't paid again" with scenarios {
  (booked, flown, leg) = each(
    ("", "30 ZA1 JFK-LAX", "ZA 1"),
    ("", "30 ZB7 JFK-LAX", "ZB 7"),
    ("30 ZA1 JFK-LAX / airline", "", "ZA 1"),
  )

  all_trips = [last_day(), named("March", booked, flown), april()]
  message = "trips: March: 2026-03-30 {leg} JFK-LAX is already paid, "
    + "as 2026-03-30 ZA 1 JFK-LAX, in the trip April, which waits for a later --through"
  expect_unsettled(paid_in_april, all_trips, message, through: march)
}

test "a flight moves out of a trip once that trip no longer waits" with scenarios {
  all_trips = [as_booked("March", "30 ZA1 JFK-LAX"), april()]
  expect_settlement(paid_in_april, all_trips, "", through: "2026-03-29")

  paid = "M1,March,flown,2026-03-30,ZA,1,JFK,LAX,2469\n"
  taken_back = paid_in_april.replace("2469", "-2469")
  stdout = paid
    + "M1,April,flown,2026-03-31,ZA,3,JFK,LAX,2469\n"
    + "M1,April,flown,2026-04-04,ZA,2,LAX,JFK,2469\n"
    + taken_back
  expect_settlement(paid_in_april, all_trips, stdout, through: "2026-04-04")

  // It needn't wait for that if the miles were already taken back.
  expect_settlement(paid_in_april + taken_back, all_trips, paid, through: march)
}

test "a flight that moves into a waiting trip is taken back now" with scenarios {
  had = "M1,March,flown,2026-03-30,ZA,1,JFK,LAX,2469\n"
  all_trips = [named("March", "", ""), as_booked("April", "30 ZA1 JFK-LAX, 35 ZA2 LAX-JFK")]
  expect_settlement(had, all_trips, had.replace("2469", "-2469"), through: march)
}
