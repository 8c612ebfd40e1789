// Days are Pune's, wherever the server or the phone is.
import calls
import time { Date }
import zone
import ../share/planning { max_days_ahead }

// India keeps one time all year.
const ahead_of_utc = 330m

// Anything older is likelier to be a slip in the year than a late entry.
const max_age_in_days = 365

pub fn today(now: Moment) -> Date {
  // From 1970 until the year 9000, it changes at 18:30 UTC.
  claim if 0 <= now.ms() < 221_845_392_000_000 {
    result.day_number() == (now.ms() + 5 * 3_600_000 + 30 * 60_000) / 86_400_000
  }

  time.date(now + ahead_of_utc)
}

pub spec fn can_record(day: Date, now: Moment) -> Bool {
  0 <= today(now).day_number() - day.day_number() <= 365
}

// Refuses a day that a new tally or visit can't have.
pub fn check_can_record(day: Date, now: Moment) {
  claim succeeds == can_record(day, now)

  if day > today(now) {
    fail calls.invalid("That day hasn't come yet.", field: "day")
  }

  if time.days_between(day, today(now)) > max_age_in_days {
    fail calls.invalid("That's over a year ago. Check the date.", field: "day")
  }
}

// Refuses a day that a plan can't be made for, or moved to.
pub fn check_can_plan(day: Date, today: Date) {
  if day < today { fail calls.invalid("That day has passed.", field: "day") }
  if time.days_between(today, day) > max_days_ahead {
    fail calls.invalid("That's more than {max_days_ahead} days ahead.", field: "day")
  }
}

// As the page writes it in English.
pub fn in_words(day: Date) -> Text { zone.format("%b %-d, %Y", day.start_of_day()) }
