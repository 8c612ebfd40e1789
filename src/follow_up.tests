fn on_day(day: DayNumber, separated: Int, served: Int = 100) -> DayTotal {
  DayTotal { day, served, separated }
}

fn percents(result: FollowUp) -> List<Int?> { result.weeks.map(week => week?.percent()) }

test "the tallies of three collectors on one day make one total" {
  tallies = [on_day(1, 10), on_day(3, 20), on_day(3, 5, served: 50), on_day(3, 1), on_day(4, 30)]
  expect by_day(tallies) == [on_day(1, 10), on_day(3, 26, served: 250), on_day(4, 30)]
  expect by_day([]).is_empty()
}

test "the starting level is from the 14 days before, and not the 15th or the day itself" {
  totals = [on_day(85, 100), on_day(86, 20), on_day(99, 40), on_day(100, 100)]
  result = FollowUp(100, [100], totals)
  expect result.start == Level { served: 200, separated: 60, days: 2 }
  expect result.weeks.is_empty()
}

test "a large tally weighs more than a small one" {
  result = FollowUp(100, [100], [on_day(98, 10, served: 10), on_day(99, 9, served: 90)])
  expect result.start?.percent() == 19
}

test "week 1 is the 1st to the 7th day, and a week with no tallies is a gap" {
  totals = [on_day(122, 30), on_day(101, 80), on_day(108, 50), on_day(107, 60)]
  result = FollowUp(100, [100], totals)
  expect result.start is none
  expect percents(result) == [some(70), some(50), none, some(30)]
}

test "a second visit takes over from the day after it, and starts from its own two weeks" {
  totals = [on_day(95, 20), on_day(103, 70), on_day(110, 60), on_day(111, 90)]
  (first, second) = (FollowUp(100, [110, 100], totals), FollowUp(110, [110, 100], totals))
  expect first.start?.percent() == 20 and percents(first) == [some(70), some(60)]
  expect second.start?.percent() == 70 and percents(second) == [some(90)]
}

type NearbyDay = Int where 0 <= it <= 60

test "every home that's counted after the first visit is counted once" (
  visit_days: Set<NearbyDay>,
  counts: Map<NearbyDay, u8>,
) {
  var visits = List<DayNumber>()
  for day in visit_days { visits.push(day) }
  totals = counts.map((day, separated) => on_day(day, separated, served: 255))
  first_visit = visits.min() else 61
  counted = visits.sum(visit => {
    FollowUp(visit, visits, totals).weeks.sum(week => week?.separated else 0)
  })

  expect counted == totals.filter(total => total.day > first_visit).sum(total => total.separated)
}
