// Returns the weeks of the peak, of the last point that's up, and of the first that isn't.
fn weeks_of_rise(gains: Gains) -> (Int, Int, Int?)? {
  rise = try first_rise(average([gains]))
  (rise.peak.week, rise.last_up.week, rise.gone?.week)
}

test "each week is averaged over just the visits that have tallies in it" {
  visits: List<Gains> = [[30, none, 10, none, -4], [21, 12], []]
  expect average(visits) == [
    Point { week: 1, gain: 26, visits: 2 },
    Point { week: 2, gain: 12, visits: 1 },
    Point { week: 3, gain: 10, visits: 1 },
    Point { week: 5, gain: -4, visits: 1 },
  ]
}

test "the curve ends after 26 weeks" {
  expect average([List.filled(40, some(9))]).last()?.week == 26
}

test "a rise lasts until the curve is first back within 2 points" {
  expect weeks_of_rise([1, 20, 30, 3, 2, 50]) == (3, 4, some(5))
  expect weeks_of_rise([20, 10, none, none, 0]) == (1, 2, some(5))
  expect weeks_of_rise([20, 20, 3]) == (1, 3, none)
  expect weeks_of_rise([2, -5]) is none
  expect weeks_of_rise([]) is none
}
