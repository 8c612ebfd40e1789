// Days are Pune's, wherever the server or the phone is.
import calls
import time { Date }

// India keeps one time all year.
const ahead_of_utc = 330m

// Anything older is likelier to be a slip in the year than a late entry.
const max_age_in_days = 365

pub fn today(now: Moment) -> Date { time.date(now + ahead_of_utc) }

// Refuses a day that a new tally or visit can't have.
pub fn check_can_record(day: Date, now: Moment) {
  if day > today(now) {
    fail calls.invalid("That day hasn't come yet.", field: "day")
  }

  if time.days_between(day, today(now)) > max_age_in_days {
    fail calls.invalid("That's over a year ago. Check the date.", field: "day")
  }
}
