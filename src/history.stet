// Puts one lane's saved tallies and visits through follow_up.stet and standing.stet. It never sees
// a day that's set aside.
part proofs/history

import fields
import time { Date, DayNumber }
import server/backend { User }
import ../share/levels { Level }
import ./curve { Gains }
import ./definitions
import ./follow_up { DayTotal, FollowUp }
import ./standing { Standing }
import ./state { State }

// What came of one visit. `weeks` is as in a FollowUp.
pub data Outcome { day: Date, start: Level?, weeks: List<Level?>, standing: Standing }

// Both lists have the oldest first.
pub type History { pub readonly totals: List<DayTotal>, pub readonly outcomes: List<Outcome> }
  claim every i in 1..@outcomes.size {
    @outcomes[i - 1].day.day_number() < @outcomes[i].day.day_number()
  }
  claim are_lined_up(@outcomes, days_of(@outcomes), @totals)

spec fn are_lined_up(outcomes: [Outcome], visits: [DayNumber], totals: [DayTotal]) -> Bool {
  every outcome in outcomes {
    follow_up.is_lined_up(outcome.start, outcome.weeks, outcome.day.day_number(), visits, totals)
  }
}

pub spec fn days_of(outcomes: [Outcome]) -> [DayNumber] {
  outcomes.map(outcome => outcome.day.day_number())
}

// Its levels and its standing are those that definitions.stet gives for these visits and tallies.
pub spec fn Outcome.is_as_defined(self, visits: [DayNumber], tallies: [DayTotal]) -> Bool {
  visit = @day.day_number()
  @start?.exact_percent() == definitions.starting_level(visit, tallies)
    and (every week: Int {
      percent_in(week, @weeks) == definitions.week_level(week, visit, visits, tallies)
    })
    and definitions.is_latest_level(percent_in(@weeks.size, @weeks), visit, visits, tallies)
    and definitions.is_best_level(
      @weeks.filter_map(week => week?.exact_percent()).max(),
      visit,
      visits,
      tallies,
    )
    and @standing == definitions.standing_after(visit, visits, tallies)
}

spec fn percent_in(week: Int, weeks: [Level?]) -> Int? {
  if 1 <= week <= weeks.size { weeks[week - 1]?.exact_percent() } else { none }
}

fn Outcome.new(day: Date, visits: [DayNumber], totals: [DayTotal]) -> Outcome {
  claim result.day == day
  claim follow_up.is_lined_up(result.start, result.weeks, day.day_number(), visits, totals)
  claim result.is_as_defined(visits, totals)

  FollowUp { start, weeks } = FollowUp(day.day_number(), visits, totals)
  outcome = Outcome {
    day,
    standing: standing.after_visit(start?.percent(), percents(weeks)),
    start,
    weeks,
  }

  spec visit = day.day_number()
  proof percent_is_level(outcome.start, totals.filter(total => visit - 14 <= total.day < visit))
  prove every week: Int {
    percent_in(week, outcome.weeks) == definitions.week_level(week, visit, visits, totals)
  } by {
    week_is_as_defined(week, outcome, visits, totals)
  }

  proof standing_is_as_defined(outcome, visits, totals)
  outcome
}

// It has an outcome for each of these visits, and the figures that these tallies give.
pub spec fn History.is_of(self, visits: [DayNumber], tallies: [DayTotal]) -> Bool {
  days_of(@outcomes) == visits
    and follow_up.are_totals_of(@totals, tallies)
    and every outcome in @outcomes { outcome.is_as_defined(visits, tallies) }
}

pub fn History.new(db: State, user: User, lane_id: Str) -> History {
  claim result.is_of(db.saved_visits(lane_id), db.kept_tallies(lane_id))
  claim result.is_of(db.saved_visits(lane_id), result.totals)

  past = lined_up(db.visit_days(user, lane_id), db.kept_totals(user, lane_id))
  proof all_hold_of_tallies(
    past.outcomes,
    db.saved_visits(lane_id),
    past.totals,
    db.kept_tallies(lane_id),
  )
  past
}

fn lined_up(visit_days: [Date], take totals: List<DayTotal>) -> History {
  proved require every i in 1..visit_days.size {
    visit_days[i - 1].day_number() < visit_days[i].day_number()
  }

  claim result.totals == old totals
  claim days_of(result.outcomes) == visit_days.map(day => day.day_number())
  claim every outcome in result.outcomes {
    outcome.is_as_defined(days_of(result.outcomes), result.totals)
  }

  visits = visit_days.map(day => day.day_number())
  outcomes = visit_days.map(day => Outcome(day, visits, totals))
  History { totals, outcomes }
}

// A lane as it is today. Where it stands is from `counted`, which is `all` without a week that has
// only just begun.
pub data Present { all: History, counted: History }

pub fn Present.new(db: State, user: User, lane_id: Str, today: Date) -> Present {
  claim result.all.is_of(db.saved_visits(lane_id), db.kept_tallies(lane_id))
  claim result.counted.is_of(db.saved_visits(lane_id), counted_tallies(db, lane_id, today))

  all = History(db, user, lane_id)
  visit_days = all.outcomes.map(outcome => outcome.day)
  totals =
    follow_up.counted_on(today.day_number(), visit_days.map(day => day.day_number()), all.totals)
  spec visits = db.saved_visits(lane_id)
  spec tallies = counted_tallies(db, lane_id, today)
  prove identical(visit_days.map(day => day.day_number()), visits)
  proof follow_up.totals_of_counted(
    today.day_number(),
    visits,
    all.totals,
    db.kept_tallies(lane_id),
  )
  counted = if totals == all.totals { copy all } else { lined_up(visit_days, totals) }
  proof all_hold_of_tallies(counted.outcomes, visits, counted.totals, tallies)
  Present { all, counted }
}

pub spec fn counted_tallies(db: State, lane_id: Str, today: Date) -> [DayTotal] {
  definitions.counted_on(today.day_number(), db.saved_visits(lane_id), db.kept_tallies(lane_id))
}

// The week since the latest visit that has tallies, but too few to count yet.
pub fn Present.week_not_counted(self) -> Int? {
  first_left_out = try @all.totals.get(@counted.totals.size)
  follow_up.week_number((try @all.outcomes.last()).day.day_number(), first_left_out.day)
}

// Leaves out the weeks that have no tallies.
pub fn percents(weeks: [Level?]) -> List<Int> {
  claim result == weeks.filter_map(week => week?.exact_percent())

  weeks.filter_map(week => week?.percent())
}

// It's empty if there's no starting level to compare with.
pub fn Outcome.gains(self) -> Gains {
  claim every week: Int {
    curve.gain_in(week, result)
      == if @start is some(start) {
        percent_in(week, @weeks).map(level => level - start.exact_percent())
      } else {
        none
      }
  }

  start = @start?.percent() else return []
  @weeks.map(week => week.map(level => level.percent() - start))
}

// The latest week since the latest visit. If there's been no visit, it's the seven days up to the
// latest tally.
pub fn History.level_now(self) -> Level? {
  if @outcomes.last() is some(latest) { return try latest.weeks.last() }
  last_day = (try @totals.last()).day
  follow_up.pooled(@totals.filter(total => total.day > last_day - 7))
}

// The last few days that have tallies, oldest first.
pub fn History.last_days(self, count: Size) -> List<Date> {
  @totals[max(0, @totals.size - count)..].map(total => Date.from_day_number(total.day))
}

// One day's total, with the visit that it belongs to and its week since then.
pub data Day { day: Date, served: Int, separated: Int, percent: Int, visit: Date?, week: Int? }

pub Day is fields.Fields

// Each week of each visit adds up just the days that are shown with that visit and that week, and
// no day is shown with a week that isn't there.
pub spec fn are_counted_as_shown(days: [Day], outcomes: [Outcome]) -> Bool {
  (every outcome in outcomes {
    every i in 0..outcome.weeks.size {
      is_sum_of(
        outcome.weeks[i],
        days.filter(day => day.visit == outcome.day and day.week == i + 1),
      )
    }
  })
    and every day in days {
      (day.visit is none) == (day.week is none)
        and if day.week is some(week) {
          any outcome in outcomes { day.visit == outcome.day and 1 <= week <= outcome.weeks.size }
        }
    }
}

spec fn is_sum_of(week: Level?, days: [Day]) -> Bool {
  level = week else return days.is_empty()
  level.days == days.size
    and level.served == days.sum(day => day.served)
    and level.separated == days.sum(day => day.separated)
}

// It has this total's counts, and the one visit and week that definitions.stet puts its day in.
pub spec fn Day.shows(self, total: DayTotal, visits: [DayNumber]) -> Bool {
  @day.day_number() == total.day
    and @served == total.served
    and @separated == total.separated
    and -@served < 2 * (@percent * @served - 100 * @separated) <= @served
    and if @visit is some(visit) {
      visits.has(visit.day_number())
        and @week is some(week)
        and definitions.is_in_week(total.day, week, visit.day_number(), visits)
    } else {
      @week is none and every visit in visits { visit >= total.day }
    }
}

pub fn History.days(self) -> List<Day> {
  claim result.size == @totals.size
  claim every i, day in result { day.shows(@totals[i], days_of(@outcomes)) }
  claim are_counted_as_shown(result, @outcomes)

  visits = @outcomes.map(outcome => outcome.day.day_number())
  days = @totals.map(total => Day(total, visits))
  proof counted_as_shown(self, days)
  days
}

fn Day.new(total: DayTotal, visits: [DayNumber]) -> Day {
  claim result.shows(total, visits)

  visit = follow_up.visit_before(total.day, visits)
  Day {
    day: Date.from_day_number(total.day),
    served: total.served,
    separated: total.separated,
    percent: levels.percent(total.separated, total.served),
    visit: visit.map(day => Date.from_day_number(day)),
    week: visit.map(day => follow_up.week_number(day, total.day)),
  }
}
