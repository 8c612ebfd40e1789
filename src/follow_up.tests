fn total_on(day: DayNumber, separated: Int, served: Int = 100) -> DayTotal {
  DayTotal { day, served, separated }
}

fn percents(result: FollowUp) -> List<Int?> { result.weeks.map(week => week?.percent()) }

test "the tallies of three collectors on one day make one total" {
  tallies = [
    total_on(1, 10),
    total_on(3, 20),
    total_on(3, 5, served: 50),
    total_on(3, 1),
    total_on(4, 30),
  ]
  expect by_day(tallies) == [total_on(1, 10), total_on(3, 26, served: 250), total_on(4, 30)]
  expect by_day([]).is_empty()
}

test "the starting level is from the 14 days before, and not the 15th or the day itself" {
  totals = [total_on(85, 100), total_on(86, 20), total_on(99, 40), total_on(100, 100)]
  result = FollowUp(100, [100], totals)
  expect result.start == Level { served: 200, separated: 60, days: 2 }
  expect result.weeks.is_empty()
}

test "a large tally weighs more than a small one" {
  result = FollowUp(100, [100], [total_on(98, 10, served: 10), total_on(99, 9, served: 90)])
  expect result.start?.percent() == 19
}

test "week 1 is the 1st to the 7th day, and a week with no tallies is a gap" {
  totals = [total_on(122, 30), total_on(101, 80), total_on(108, 50), total_on(107, 60)]
  result = FollowUp(100, [100], totals)
  expect result.start is none
  expect percents(result) == [some(70), some(50), none, some(30)]
}

test "a second visit takes over from the day after it, and starts from its own two weeks" {
  totals = [total_on(95, 20), total_on(103, 70), total_on(110, 60), total_on(111, 90)]
  (first, second) = (FollowUp(100, [110, 100], totals), FollowUp(110, [110, 100], totals))
  expect first.start?.percent() == 20 and percents(first) == [some(70), some(60)]
  expect second.start?.percent() == 70 and percents(second) == [some(90)]
}

type NearbyDay = Int where 0 <= it <= 60

test "every home that's counted after the first visit is counted once" (
  visit_days: Set<NearbyDay>,
  counts: Map<NearbyDay, u8>,
) {
  var visits = List<DayNumber>()
  for day in visit_days { visits.push(day) }
  totals = counts.map((day, separated) => total_on(day, separated, served: 255))
  first_visit = visits.min() else 61
  counted = visits.sum(visit => {
    FollowUp(visit, visits, totals).weeks.sum(week => week?.separated else 0)
  })

  expect counted == totals.filter(total => total.day > first_visit).sum(total => total.separated)
}
