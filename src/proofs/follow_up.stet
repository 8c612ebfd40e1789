// What carries over from a lane's tallies to its daily totals.
part of follow_up

// Leaving out some days before adding up is the same as leaving them out after.
pub proof fn totals_of_some_days(
  totals: [DayTotal],
  tallies: [DayTotal],
  is_kept: fn(Int) -> Bool,
) {
  require are_totals_of(totals, tallies)
  claim are_totals_of(totals.filter(it => is_kept(it.day)), tallies.filter(it => is_kept(it.day)))

  stays_in_order(totals, is_kept)
  prove every day: Int {
    served_on(day, totals.filter(it => is_kept(it.day)))
        == served_on(day, tallies.filter(it => is_kept(it.day)))
      and separated_on(day, totals.filter(it => is_kept(it.day)))
        == separated_on(day, tallies.filter(it => is_kept(it.day)))
  }
}

proof fn stays_in_order(totals: [DayTotal], is_kept: fn(Int) -> Bool) {
  require every i in 1..totals.size { totals[i - 1].day < totals[i].day }

  spec kept = totals.filter(it => is_kept(it.day))
  claim every i in 1..kept.size { kept[i - 1].day < kept[i].day }
}

pub proof fn is_its_days_sum(total: DayTotal, totals: [DayTotal]) {
  require totals.has(total) and every i in 1..totals.size { totals[i - 1].day < totals[i].day }
  claim served_on(total.day, totals) == total.served
  claim separated_on(total.day, totals) == total.separated
}

proof fn has_day_if_served(day: Int, totals: [DayTotal]) {
  claim (served_on(day, totals) > 0) == any total in totals { total.day == day }
}

proof fn three_totals_are_three_days(first_day: Int, totals: [DayTotal]) {
  require every i in 1..totals.size { totals[i - 1].day < totals[i].day }
  claim (totals.count(total => first_day <= total.day < first_day + 7) >= 3)
    == definitions.has_three_days(first_day, totals)

  spec week = totals.filter(total => first_day <= total.day < first_day + 7)
  stays_in_order(totals, day => first_day <= day < first_day + 7)
  if week.size >= 3 {
    prove totals.has(week[0]) and totals.has(week[1]) and totals.has(week[2])
  }
}

proof fn three_days_carry_over(first_day: Int, from: [DayTotal], to: [DayTotal]) {
  require every day: Int { served_on(day, from) == served_on(day, to) }
  claim if definitions.has_three_days(first_day, from) { definitions.has_three_days(first_day, to) }

  prove every total in from {
    any other in to { other.day == total.day }
  } by {
    // The day has homes served in one list, so it has in the other.
    has_day_if_served(total.day, from)
    has_day_if_served(total.day, to)
  }
}

pub proof fn totals_of_counted(
  today: Int,
  visits: [DayNumber],
  totals: [DayTotal],
  tallies: [DayTotal],
) {
  require are_totals_of(totals, tallies)
  claim are_totals_of(
    definitions.counted_on(today, visits, totals),
    definitions.counted_on(today, visits, tallies),
  )

  if visits.last() is some(latest) {
    spec first_day = today - (today - latest - 1).floor_mod(7)

    // Either both lists have three days in that week, or neither has.
    three_days_carry_over(first_day, totals, tallies)
    three_days_carry_over(first_day, tallies, totals)
    totals_of_some_days(totals, tallies, day => day < first_day)
  }
}
