test "the older module's distances and cities reach Stet" {
  expect Legacy.distance("JFK", "LAX") == 2469
  expect Legacy.city("EWR") == "New York"
  expect Legacy.city("QQQ") is none
}
