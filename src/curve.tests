// Returns the weeks of the peak, of the last point that's up, and of the first that isn't.
fn weeks_of_rise(gains: Gains) -> (Int, Int, Int?)? {
  rise = try main_rise(average([gains]))
  (rise.peak.week, rise.last_up.week, rise.gone?.week)
}

test "each week is averaged over just the visits that have tallies in it" {
  visits: List<Gains> = [[30, none, 10, none, -4], [21, 12], []]
  expect average(visits) == [
    Point { week: 1, gain: 26, visits: 2 },
    Point { week: 2, gain: 12, visits: 1 },
    Point { week: 3, gain: 10, visits: 1 },
    Point { week: 5, gain: -4, visits: 1 },
  ]
}

test "the curve ends after 26 weeks" {
  expect average([List.filled(40, some(9))]).last()?.week == 26
}

test "a rise lasts until the curve is next back within 2 points" {
  expect weeks_of_rise([1, 20, 30, 3, 2, 29]) == (3, 4, some(5))
  expect weeks_of_rise([20, 10, none, none, 0]) == (1, 2, some(5))
  expect weeks_of_rise([20, 20, 3]) == (1, 3, none)
  expect weeks_of_rise([2, -5]) is none
  expect weeks_of_rise([]) is none
}

test "the rise is the stretch that holds the heaviest week, and the earlier on a tie" {
  expect weeks_of_rise([1, 20, 30, 3, 2, 50]) == (6, 6, none)
  expect weeks_of_rise([3, 2, 5, none, 30, 1, 30]) == (5, 5, some(6))

  // Week 1 weighs 2 × 15. A week that's only 2 points up weighs nothing, however many visits it
  // has.
  expect main_rise(average([[15, 0, 30], [15]]))?.peak.week == 1
  expect main_rise(average([[15, 0, 31], [15]]))?.peak.week == 3
  expect main_rise(average([[2, 0, 3], [2]]))?.peak.week == 3

  // The peak is that stretch's highest week, even if another of its weeks is heavier.
  expect main_rise(average([[25, 20, 0, 30], [none, 20]]))?.peak.week == 1
}
