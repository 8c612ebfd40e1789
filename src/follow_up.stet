// Lines up one lane's tallies with one of its visits.
part proofs/follow_up

import time { DayNumber }
import ../share/levels { Level, days_before_visit, days_to_count }
import ./definitions { belongs_to, is_in_week }

// All that a lane's collectors counted on one day.
pub data DayTotal { day: DayNumber, served: Int, separated: Int }
  where 0 <= separated <= served and served > 0

// There's one total for each day that has tallies, oldest first, and it adds up just that day's.
pub spec fn are_totals_of(totals: [DayTotal], tallies: [DayTotal]) -> Bool {
  (every i in 1..totals.size { totals[i - 1].day < totals[i].day }) and every day: Int {
    served_on(day, totals) == served_on(day, tallies)
      and separated_on(day, totals) == separated_on(day, tallies)
  }
}

pub spec fn served_on(day: Int, totals: [DayTotal]) -> Int {
  totals.sum(total => if total.day == day { total.served } else { 0 })
}

pub spec fn separated_on(day: Int, totals: [DayTotal]) -> Int {
  totals.sum(total => if total.day == day { total.separated } else { 0 })
}

// Adds together the tallies that several collectors made on one day.
pub fn by_day(tallies: [DayTotal]) -> List<DayTotal> {
  proved require every i in 1..tallies.size { tallies[i - 1].day <= tallies[i].day }
  claim are_totals_of(result, tallies)

  var totals = List<DayTotal>()
  for at, tally in tallies {
    invariant are_totals_of(totals, tallies[..at])
    invariant totals.last()?.day == tallies[..at].last()?.day

    var total = tally
    if totals.last()?.day == tally.day and totals.pop() is some(other) {
      total = DayTotal {
        day: tally.day,
        served: other.served + tally.served,
        separated: other.separated + tally.separated,
      }
    }

    totals.push(total)
  }

  totals
}

// `weeks[0]` is week 1, and a week that has no tallies is none.
pub data FollowUp { start: Level?, weeks: List<Level?> }

pub spec fn adds_up(level: Level?, totals: [DayTotal]) -> Bool {
  found = level else return totals.is_empty()
  found.days == totals.size
    and found.served == totals.sum(total => total.served)
    and found.separated == totals.sum(total => total.separated)
}

// The starting level adds up just the 14 days before the visit.
pub spec fn is_lined_up(
  start: Level?,
  weeks: [Level?],
  visit: Int,
  visits: [DayNumber],
  totals: [DayTotal],
) -> Bool {
  adds_up(start, totals.filter(total => visit - 14 <= total.day < visit))
    // Each week has just the tallies that belong to this visit and fall in that week.
    and (every i in 0..weeks.size {
      adds_up(weeks[i], totals.filter(total => is_in_week(total.day, i + 1, visit, visits)))
    })
    // None of them is left out.
    and (every total in totals {
      if belongs_to(total.day, visit, visits) { total.day - visit <= 7 * weeks.size }
    })
    // The last week says where the lane is now, so an empty one would take it off the slipped list.
    and if weeks.last() is some(week) { week is not none }
}

// `visits` are the days of all the lane's visits.
pub fn FollowUp.new(visit: DayNumber, visits: [DayNumber], totals: [DayTotal]) -> FollowUp {
  claim is_lined_up(result.start, result.weeks, visit, visits, totals)

  before = totals.filter(total => visit - days_before_visit <= total.day < visit)
  weeks = by_week(visit, days_after(visit, visits, totals))
  prove every i in 0..weeks.size {
    adds_up(weeks[i], totals.filter(total => is_in_week(total.day, i + 1, visit, visits)))
  } by {
    week_of_days_after(i, visit, visits, totals)
  }

  FollowUp { start: pooled(before), weeks }
}

// A tally from the day of the next visit still belongs to this one, since waste is put out early.
fn days_after(visit: DayNumber, visits: [DayNumber], totals: [DayTotal]) -> List<DayTotal> {
  claim result == totals.filter(total => belongs_to(total.day, visit, visits))

  next_visit = visits.filter(other => other > visit).min()
  totals.filter(total => visit < total.day and total.day <= (next_visit else total.day))
}

fn by_week(visit: DayNumber, totals: [DayTotal]) -> List<Level?> {
  claim every i in 0..result.size {
    adds_up(result[i], totals.filter(total => 7 * i < total.day - visit <= 7 * (i + 1)))
  }

  last_day = totals.map(total => total.day).max() else return []
  List.filled_by(week_number(visit, last_day), i => {
    pooled(totals.filter(total => 7 * i < total.day - visit <= 7 * (i + 1)))
  })
}

// Returns the visit that a day's tallies belong to.
pub fn visit_before(day: DayNumber, visits: [DayNumber]) -> DayNumber? {
  claim if result is some(visit) {
    visits.has(visit) and belongs_to(day, visit, visits)
  } else {
    every visit in visits { visit >= day }
  }

  visits.filter(visit => visit < day).max()
}

// Week 1 is the 1st to the 7th day after a visit.
pub fn week_number(visit: DayNumber, day: DayNumber) -> Int { (day - visit + 6) / 7 }

// Leaves out the week that today falls in after the latest visit, if it has too few days so far.
// `visits` has the oldest first.
pub fn counted_on(today: DayNumber, visits: [DayNumber], totals: [DayTotal]) -> List<DayTotal> {
  proved require every i in 1..totals.size { totals[i - 1].day < totals[i].day }
  claim result == definitions.counted_on(today, visits, totals)

  // One morning never decides a week by itself, and no tally is kept waiting for more than a week.
  claim if visits.last() is some(visit)
      and visit < today
      and every total in totals { total.day <= today - 7 or total.day == today } {
    every total in result { total.day != today }
  }

  claim every total in totals { total.day > today - 7 or result.has(total) }

  latest = visits.last() else return totals
  first_day = latest + 7 * week_number(latest, today) - 6
  days = totals.count(total => first_day <= total.day < first_day + 7)
  proof three_totals_are_three_days(first_day, totals)
  if today <= latest or days >= days_to_count { return totals }
  totals.filter(total => total.day < first_day)
}

pub fn pooled(totals: [DayTotal]) -> Level? {
  claim adds_up(result, totals)

  if totals.is_empty() { return none }
  Level {
    served: totals.sum(total => total.served),
    separated: totals.sum(total => total.separated),
    days: totals.size,
  }
}

// No day's tallies are credited to two visits, even if the visits are a day apart.
pub proof fn never_counted_twice(
  a: DayNumber,
  b: DayNumber,
  visits: [DayNumber],
  totals: [DayTotal],
) {
  require visits.has(a) and visits.has(b) and a != b
  claim every total in days_after(a, visits, totals) {
    not days_after(b, visits, totals).has(total)
  }
}

// Picking a visit's days, and then a week of those, is the same as doing both at once.
proof fn week_of_days_after(i: Int, visit: Int, visits: [DayNumber], totals: [DayTotal]) {
  claim identical(
    totals
      .filter(total => belongs_to(total.day, visit, visits))
      .filter(total => 7 * i < total.day - visit <= 7 * (i + 1)),
    totals.filter(total => is_in_week(total.day, i + 1, visit, visits)),
  )
}
