import ./helpers { day, trip }

test "a trip waits until the date of its latest leg, booked or flown, wherever that's listed" {
  legs = each("31 ZA1 JFK-HNL, 32 ZA2 HNL-HND", "32 ZA8 HND-HNL, 31 ZA9 HNL-LAX")
  earlier = each("", "30 ZA3 JFK-LAX")
  given = each(trip(legs, earlier), trip(earlier, legs))
  expect given.waits(day(each(-400, 30, 31)))
  expect not given.waits(day(each(32, 33, 400)))
}

test "a booked leg counts, whoever changed it" {
  expect trip("2 ZA1 JFK-LAX / {each("airline", "passenger")}", "1 ZA1 JFK-LAX").waits(day(1))
}

test "a trip with no legs never waits" (through: Date?) { expect not trip("", "").waits(through) }

test "no trip waits without a date" (given: Trip) { expect not given.waits(none) }
