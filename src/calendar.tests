import ./helpers { days_ago, first_day }

test "the day changes at midnight in Pune" {
  midnight = time.parse("2027-02-28T18:30:00Z") else never
  expect today(midnight - 1ms) == days_ago(1)
  expect today(midnight) == first_day
}

test "a record may be from today, or up to 365 days before" {
  now = first_day.start_of_day()
  check_can_record(days_ago(each(0, 365)), now)
  expect check_can_record(days_ago(-1), now) fails e and e.message == "That day hasn't come yet."
  expect check_can_record(days_ago(366), now) fails e and e.message.contains("over a year ago")
}
