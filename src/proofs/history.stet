// The steps from a lane's lined-up weeks to definitions.stet.
part of history

proof fn percent_is_level(level: Level?, totals: [DayTotal]) {
  require follow_up.adds_up(level, totals)
  claim level?.exact_percent() == definitions.level(totals)
  claim (level is none) == totals.is_empty()
}

// The weeks that the list doesn't reach have no tallies.
proof fn week_is_as_defined(week: Int, outcome: Outcome, visits: [DayNumber], totals: [DayTotal]) {
  spec visit = outcome.day.day_number()

  require follow_up.is_lined_up(outcome.start, outcome.weeks, visit, visits, totals)

  claim percent_in(week, outcome.weeks) == definitions.week_level(week, visit, visits, totals)

  spec in_week = totals.filter(total => definitions.is_in_week(total.day, week, visit, visits))
  if 1 <= week <= outcome.weeks.size { percent_is_level(outcome.weeks[week - 1], in_week) }
}

proof fn standing_is_as_defined(outcome: Outcome, visits: [DayNumber], totals: [DayTotal]) {
  spec visit = outcome.day.day_number()
  spec weeks = outcome.weeks

  require outcome.start?.exact_percent() == definitions.starting_level(visit, totals)
  require every week: Int {
    percent_in(week, weeks) == definitions.week_level(week, visit, visits, totals)
  }

  require if weeks.last() is some(week) { week is not none }
  require outcome.standing == standing.after_visit(outcome.start?.exact_percent(), percents(weeks))

  claim outcome.standing == definitions.standing_after(visit, visits, totals)

  if outcome.start?.exact_percent() is some(start) {
    prove every week: Int {
      definitions.gain(week, visit, visits, totals)
        == percent_in(week, weeks).map(level => level - start)
    }

    prove every i in 0..weeks.size { percent_in(i + 1, weeks) == weeks[i]?.exact_percent() }
    prove every week: Int {
      if percent_in(week, weeks) is some(level) { percents(weeks).has(level) }
    }

    prove every level in percents(weeks) {
      any i in 0..weeks.size { percent_in(i + 1, weeks) == level }
    }

    prove definitions.gain(weeks.size, visit, visits, totals)
      == percents(weeks).last().map(level => level - start)
  }
}

// Adding up each day's tallies first makes no difference to the level of any set of days.
proof fn level_is_same(totals: [DayTotal], tallies: [DayTotal], is_counted: fn(Int) -> Bool) {
  require follow_up.are_totals_of(totals, tallies)
  claim definitions.level(totals.filter(total => is_counted(total.day)))
    == definitions.level(tallies.filter(tally => is_counted(tally.day)))

  sums_are_same_before(2_932_897, totals, tallies, is_counted)
  all_are_before_the_end(totals, is_counted)
  all_are_before_the_end(tallies, is_counted)
}

proof fn all_are_before_the_end(totals: [DayTotal], is_counted: fn(Int) -> Bool) {
  claim totals.filter(it => is_counted(it.day)).sum(it => it.served)
    == totals.sum(it => if it.day < 2_932_897 and is_counted(it.day) { it.served } else { 0 })
  claim totals.filter(it => is_counted(it.day)).sum(it => it.separated)
    == totals.sum(it => if it.day < 2_932_897 and is_counted(it.day) { it.separated } else { 0 })
}

proof fn sums_are_same_before(
  end: Int,
  totals: [DayTotal],
  tallies: [DayTotal],
  is_counted: fn(Int) -> Bool,
) {
  require follow_up.are_totals_of(totals, tallies) and end <= 2_932_897
  decreases end + 719_528
  claim totals.sum(it => if it.day < end and is_counted(it.day) { it.served } else { 0 })
    == tallies.sum(it => if it.day < end and is_counted(it.day) { it.served } else { 0 })
  claim totals.sum(it => if it.day < end and is_counted(it.day) { it.separated } else { 0 })
    == tallies.sum(it => if it.day < end and is_counted(it.day) { it.separated } else { 0 })

  if end > -719_528 {
    sums_are_same_before(end - 1, totals, tallies, is_counted)

    // The last day adds the same to both.
    adds_one_day(end - 1, totals, is_counted)
    adds_one_day(end - 1, tallies, is_counted)
  }
}

proof fn adds_one_day(day: Int, totals: [DayTotal], is_counted: fn(Int) -> Bool) {
  claim totals.sum(it => if it.day < day + 1 and is_counted(it.day) { it.served } else { 0 })
    == totals.sum(it => if it.day < day and is_counted(it.day) { it.served } else { 0 })
      + if is_counted(day) { follow_up.served_on(day, totals) } else { 0 }
  claim totals.sum(it => if it.day < day + 1 and is_counted(it.day) { it.separated } else { 0 })
    == totals.sum(it => if it.day < day and is_counted(it.day) { it.separated } else { 0 })
      + if is_counted(day) { follow_up.separated_on(day, totals) } else { 0 }
}

proof fn holds_of_tallies(
  outcome: Outcome,
  visits: [DayNumber],
  totals: [DayTotal],
  tallies: [DayTotal],
) {
  require follow_up.are_totals_of(totals, tallies) and outcome.is_as_defined(visits, totals)
  claim outcome.is_as_defined(visits, tallies)

  spec visit = outcome.day.day_number()
  level_is_same(totals, tallies, day => visit - 14 <= day < visit)
  prove every week: Int {
    definitions.week_level(week, visit, visits, totals)
      == definitions.week_level(week, visit, visits, tallies)
  } by {
    level_is_same(totals, tallies, day => definitions.is_in_week(day, week, visit, visits))
  }

  prove every week: Int {
    definitions.gain(week, visit, visits, totals) == definitions.gain(week, visit, visits, tallies)
  }
}

proof fn all_hold_of_tallies(
  outcomes: [Outcome],
  visits: [DayNumber],
  totals: [DayTotal],
  tallies: [DayTotal],
) {
  require follow_up.are_totals_of(totals, tallies)
  require every outcome in outcomes { outcome.is_as_defined(visits, totals) }
  claim every outcome in outcomes { outcome.is_as_defined(visits, tallies) }

  prove every outcome in outcomes { outcome.is_as_defined(visits, tallies) } by {
    holds_of_tallies(outcome, visits, totals, tallies)
  }
}

proof fn counted_as_shown(past: History, days: [Day]) {
  spec visits = days_of(past.outcomes)

  require days.size == past.totals.size
  require every i, day in days { day.shows(past.totals[i], visits) }

  claim are_counted_as_shown(days, past.outcomes)

  prove every outcome in past.outcomes {
    every i in 0..outcome.weeks.size {
      is_sum_of(
        outcome.weeks[i],
        days.filter(day => day.visit == outcome.day and day.week == i + 1),
      )
    }
  } by {
    week_has_its_days(i + 1, outcome.day, visits, past.totals, days)
  }
}

proof fn week_has_its_days(
  week: Int,
  visit: Date,
  visits: [DayNumber],
  totals: [DayTotal],
  days: [Day],
) {
  require visits.has(visit.day_number()) and days.size == totals.size
  require every i, day in days { day.shows(totals[i], visits) }

  spec shown = days.filter(day => day.visit == visit and day.week == week)
  spec counted =
    totals.filter(total => definitions.is_in_week(total.day, week, visit.day_number(), visits))
  claim shown.size == counted.size
  claim shown.sum(day => day.served) == counted.sum(total => total.served)
  claim shown.sum(day => day.separated) == counted.sum(total => total.separated)

  if days.size > 0 {
    spec last = days.size - 1
    week_has_its_days(week, visit, visits, totals[..last], days[..last])
    shown_where_counted(week, visit, visits, totals[last], days[last])
  }
}

proof fn shown_where_counted(
  week: Int,
  visit: Date,
  visits: [DayNumber],
  total: DayTotal,
  day: Day,
) {
  require visits.has(visit.day_number()) and day.shows(total, visits)
  claim (day.visit == visit and day.week == week)
    == definitions.is_in_week(total.day, week, visit.day_number(), visits)
}
