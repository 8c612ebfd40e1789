// The steps that privacy.stet needs.
part of state

// Two lists of daily totals are the same if they add up to the same on every day.
proof fn same_totals(a: [DayTotal], b: [DayTotal]) {
  require follow_up.are_totals_of(a, b) and follow_up.are_totals_of(b, a)
  claim a == b

  // Each has all of the other's totals, and both are in order.
  prove every total in a { b.has(total) } by { is_in_both(total, a, b) }
  prove every total in b { a.has(total) } by { is_in_both(total, b, a) }

  same_members_sorted(a, b, (x, y) => x.day < y.day)
}

proof fn is_in_both(total: DayTotal, a: [DayTotal], b: [DayTotal]) {
  require follow_up.are_totals_of(a, b) and follow_up.are_totals_of(b, a) and a.has(total)
  claim b.has(total)

  follow_up.is_its_days_sum(total, a)
  if b.first_where(other => other.day == total.day) is some(other) {
    follow_up.is_its_days_sum(other, b)
  }
}

// What a tally adds to a lane's days doesn't depend on the last part of its key.
proof fn one_tally_more(fewer: State, more: State, key: TallyKey, tally: Tally, lane_id: Str) {
  require fewer.tallies.row(key) is none and more.tallies.row(key) == tally
  require every other: TallyKey {
    other == key or more.tallies.row(other) == fewer.tallies.row(other)
  }

  claim every day: Int {
    is_there = key.0 == lane_id and key.1.day_number() == day
    follow_up.served_on(day, more.saved_tallies(lane_id))
        == follow_up.served_on(day, fewer.saved_tallies(lane_id))
          + (if is_there { tally.served } else { 0 })
      and follow_up.separated_on(day, more.saved_tallies(lane_id))
        == follow_up.separated_on(day, fewer.saved_tallies(lane_id))
          + (if is_there { tally.separated } else { 0 })
  }

  spec all = more.tallies.entries()
  spec rest = fewer.tallies.entries()
  prove all.has((key, tally))
  if all.find((key, tally)) is some(at) {
    spec others = all.without(at)
    prove every i in 0..all.size {
      every j in 0..i { all[j].0 < all[i].0 }
    }

    prove every i in 0..rest.size {
      every j in 0..i { rest[j].0 < rest[i].0 }
    }

    prove every i in 0..others.size {
      every j in 0..i { others[j].0 < others[i].0 }
    }

    prove every row in others { rest.has(row) }
    prove every row in rest { others.has(row) }
    same_members_sorted(others, rest, (a, b) => a.0 < b.0)
  }
}
