// The figures as the brief and NOTES.md define them, for one lane's visits and tallies. None of
// this runs, and it calls none of the code that's proved against it.
import time { DayNumber }
import ./follow_up { DayTotal }
import ./standing { Standing }

// A tally belongs to the most recent visit before it.
pub spec fn belongs_to(day: Int, visit: Int, visits: [DayNumber]) -> Bool {
  visit < day and every other in visits { not (visit < other < day) }
}

// The homes that separated over the homes served, to the nearest whole percent.
pub spec fn level(tallies: [DayTotal]) -> Int? {
  served = tallies.sum(tally => tally.served)
  if served <= 0 { return none }
  (200 * tallies.sum(tally => tally.separated) + served).floor_div(2 * served)
}

pub spec fn starting_level(visit: Int, tallies: [DayTotal]) -> Int? {
  level(tallies.filter(tally => visit - 14 <= tally.day < visit))
}

// Week 1 is the 1st to the 7th day after a visit.
pub spec fn is_in_week(day: Int, week: Int, visit: Int, visits: [DayNumber]) -> Bool {
  belongs_to(day, visit, visits) and 7 * (week - 1) < day - visit <= 7 * week
}

pub spec fn week_level(week: Int, visit: Int, visits: [DayNumber], tallies: [DayTotal]) -> Int? {
  level(tallies.filter(tally => is_in_week(tally.day, week, visit, visits)))
}

// Whether this is the level of the last week that has tallies, or none if no week has.
pub spec fn is_latest_level(
  found: Int?,
  visit: Int,
  visits: [DayNumber],
  tallies: [DayTotal],
) -> Bool {
  if found is none {
    return every week: Int { week_level(week, visit, visits, tallies) is none }
  }

  any week: Int {
    week_level(week, visit, visits, tallies) == found and every later: Int {
      if later > week { week_level(later, visit, visits, tallies) is none }
    }
  }
}

// The same for the highest week.
pub spec fn is_best_level(
  found: Int?,
  visit: Int,
  visits: [DayNumber],
  tallies: [DayTotal],
) -> Bool {
  best = found else return every week: Int { week_level(week, visit, visits, tallies) is none }
  (any week: Int { week_level(week, visit, visits, tallies) == best })
    and every week: Int { (week_level(week, visit, visits, tallies) else best) <= best }
}

// In points above the starting level.
pub spec fn gain(week: Int, visit: Int, visits: [DayNumber], tallies: [DayTotal]) -> Int? {
  (try week_level(week, visit, visits, tallies)) - (try starting_level(visit, tallies))
}

// What has become of the lane since this visit.
pub spec fn standing_after(visit: Int, visits: [DayNumber], tallies: [DayTotal]) -> Standing {
  if starting_level(visit, tallies) is none { return :no_start }
  if every week: Int { gain(week, visit, visits, tallies) is none } { return :waiting }
  if every week: Int { not was_up(week, visit, visits, tallies) } { return :no_rise }
  is_still_up = any week: Int {
    was_up(week, visit, visits, tallies) and every later: Int {
      if later > week { gain(later, visit, visits, tallies) is none }
    }
  }

  if is_still_up { :holding } else { :slipped }
}

pub spec fn was_up(week: Int, visit: Int, visits: [DayNumber], tallies: [DayTotal]) -> Bool {
  gain(week, visit, visits, tallies) is some(points) and points > 2
}

// The tallies that say where a lane stands today. Until the week that today falls in, after the
// latest visit, has tallies from 3 different days, they're those from before that week.
pub spec fn counted_on(today: Int, visits: [DayNumber], tallies: [DayTotal]) -> [DayTotal] {
  opaque

  latest = visits.last() else return tallies
  first_day = today - (today - latest - 1).floor_mod(7)
  if today <= latest or has_three_days(first_day, tallies) { return tallies }
  tallies.filter(tally => tally.day < first_day)
}

pub spec fn has_three_days(first_day: Int, tallies: [DayTotal]) -> Bool {
  any a in tallies {
    any b in tallies {
      any c in tallies { first_day <= a.day < b.day < c.day < first_day + 7 }
    }
  }
}

// A lane stands where its latest visit has left it. `visits` has the oldest first.
pub spec fn standing(visits: [DayNumber], tallies: [DayTotal]) -> Standing {
  latest = visits.last() else return :unvisited
  standing_after(latest, visits, tallies)
}
