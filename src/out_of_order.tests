import ./comparison { compare }
import ./helpers { leg, overnight, test_charts, trip }

fn misplaced_in(booked: Str, flown: Str) -> Leg? {
  first_out_of_order(compare(trip(booked, flown), test_charts()).award)
}

test "the added leg is named, on any airline, whether it's too late or too early" {
  added = each("2 ZB7 JFK-LAX", "2 ZA9 JFK-LAX first", "2 ZX7 JFK-LAX")
  expect misplaced_in(overnight, "3 ZA2 LAX-JFK, 2 ZA5 BOS-JFK, {added}") == leg(added)
  expect misplaced_in("1 ZA2 LAX-JFK, 2 ZA1 JFK-LAX / airline", "{added}, 1 ZA2 LAX-JFK")
    == leg(added)
}

test "another date or airport isn't taken for the canceled leg" {
  added = each("3 ZB7 JFK-LAX", "2 ZB7 EWR-LAX", "2 ZB7 JFK-SFO", "2 ZB7 JFK-ORD, 2 ZB8 ORD-LAX")
  expect misplaced_in(overnight, "3 ZA2 LAX-JFK, {added}") is none
}
