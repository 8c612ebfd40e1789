// Puts one lane's saved tallies and visits through follow_up.stet and standing.stet.
import fields
import time { Date }
import server/backend { User }
import ../share/levels { Level }
import ./curve { Gains }
import ./follow_up { DayTotal, FollowUp }
import ./standing { Standing }
import ./state { State }

// What came of one visit. `weeks` is as in a FollowUp.
pub data Outcome { day: Date, start: Level?, weeks: List<Level?>, standing: Standing }

// Both lists have the oldest first.
pub data History { totals: List<DayTotal>, outcomes: List<Outcome> }

pub fn History.new(db: State, user: User, lane_id: Str) -> History {
  totals = db.day_totals(user, lane_id)
  visit_days = db.visit_days(user, lane_id)
  visits = visit_days.map(day => day.day_number())
  outcomes = visit_days.map(day => {
    FollowUp { start, weeks } = FollowUp(day.day_number(), visits, totals)
    Outcome { day, standing: standing.after_visit(start?.percent(), percents(weeks)), start, weeks }
  })

  History { totals, outcomes }
}

// Leaves out the weeks that have no tallies.
pub fn percents(weeks: [Level?]) -> List<Int> { weeks.filter_map(week => week?.percent()) }

// It's empty if there's no starting level to compare with.
pub fn Outcome.gains(self) -> Gains {
  start = @start?.percent() else return []
  @weeks.map(week => week.map(level => level.percent() - start))
}

// The latest week since the latest visit. If there's been no visit, it's the seven days up to the
// latest tally.
pub fn History.level_now(self) -> Level? {
  if @outcomes.last() is some(latest) { return try latest.weeks.last() }
  last_day = (try @totals.last()).day
  follow_up.pooled(@totals.filter(total => total.day > last_day - 7))
}

// One day's total, with the visit that it belongs to and its week since then.
pub data Day { day: Date, served: Int, separated: Int, percent: Int, visit: Date?, week: Int? }

pub Day is fields.Fields

pub fn History.days(self) -> List<Day> {
  visits = @outcomes.map(outcome => outcome.day.day_number())
  @totals.map(total => {
    visit = follow_up.visit_before(total.day, visits)
    Day {
      day: Date.from_day_number(total.day),
      served: total.served,
      separated: total.separated,
      percent: levels.percent(total.separated, total.served),
      visit: visit.map(day => Date.from_day_number(day)),
      week: visit.map(day => follow_up.week_number(day, total.day)),
    }
  })
}
