import ./helpers { on_day }

test "the day changes at midnight in Pune" {
  midnight = time.parse("2027-02-28T18:30:00Z") else never
  expect today(midnight - 1ms) == on_day(-1)
  expect today(midnight) == on_day(0)
}

test "a record may be from today, or up to 365 days before" {
  now = on_day(0).start_of_day()
  check_can_record(on_day(each(0, -365)), now)
  expect check_can_record(on_day(1), now) fails e and e.message == "That day hasn't come yet."
  expect check_can_record(on_day(-366), now) fails e and e.message.contains("over a year ago")
}
