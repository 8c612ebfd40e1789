// Whether a lane has enough tallies to give a visit a sound starting level.
import time { DayNumber }
import ../share/levels { days_before_visit }
import ../share/planning { days_to_be_ready }
import ./follow_up { DayTotal }

// How many more days of tallies it needs for a visit on this day. It's ready if that's 0.
pub fn days_needed(day: DayNumber, totals: [DayTotal]) -> Int {
  tallied = totals.count(total => day - days_before_visit <= total.day < day)
  max(0, days_to_be_ready - tallied)
}
