// Where each lane stands.
import fields
import time { Date, DayNumber }
import server/backend { Now, User }
import ./calendar
import ./curve { Gains }
import ./days_aside { LaneDay }
import ./definitions
import ./follow_up { DayTotal }
import ./history { Day, Outcome, Present }
import ./lanes { Lane }
import ./plans { ListedPlan }
import ./standing { Standing }
import ./state { State }

// The levels are percents. `start`, `best` and `gains` are about the latest visit. They leave out
// any `week_not_counted`, and so do `standing` and `now`.
pub data Summary {
  lane: Lane,
  standing: Standing,
  last_visit: Date?,
  last_tally: Date?,
  start: Int?,
  best: Int?,
  now: Int?,
  gains: Gains,
  week_not_counted: Int?,
}

pub Summary is fields.Fields

pub fn Summary.new(lane: Lane, present: Present) -> Summary {
  latest = present.counted.outcomes.last()
  Summary {
    lane,
    standing: latest?.standing else :unvisited,
    last_visit: latest?.day,
    last_tally: present.all.last_days(1).first(),
    start: latest?.start?.percent(),
    best: if latest is some(outcome) { history.percents(outcome.weeks).max() } else { none },
    now: present.counted.level_now()?.percent(),
    gains: latest?.gains() else [],
    week_not_counted: present.week_not_counted(),
  }
}

// It names the lane as it's saved, and has the figures that definitions.stet gives for that lane.
pub spec fn Summary.is_as_saved(self, db: State, today: Date) -> Bool {
  (visits, tallies) = (db.saved_visits(@lane.id), history.counted_tallies(db, @lane.id, today))
  db.lanes.row(@lane.id)
      == state.Lane { name: @lane.name, area: @lane.area, is_closed: @lane.is_closed }
    and @standing == definitions.standing(visits, tallies)
    and @last_visit?.day_number() == visits.last()
    and if visits.last() is some(visit) { @has_levels_after(visit, visits, tallies) }
}

spec fn Summary.has_levels_after(
  self,
  visit: Int,
  visits: [DayNumber],
  tallies: [DayTotal],
) -> Bool {
  @start == definitions.starting_level(visit, tallies)
    and definitions.is_latest_level(@now, visit, visits, tallies)
    and definitions.is_best_level(@best, visit, visits, tallies)
}

export query summaries(user: User, db: State, now: Now) -> List<Summary> {
  claim succeeds and result.map(summary => summary.lane.id) == db.lanes.entries().map(row => row.0)
  claim succeeds and every summary in result { summary.is_as_saved(db, calendar.today(now)) }

  today = calendar.today(now)
  var found = List<Summary>()
  for (id, saved) in db.all_lanes(user) {
    found.push(Summary(Lane(id, saved), Present(db, user, id, today)))
  }

  found
}

// The lists have the oldest first. They include a week that isn't counted yet, so where the latest
// visit stands today is in `summary`. A day that's set aside is only in `days_aside`.
pub data LaneReport {
  summary: Summary,
  outcomes: List<Outcome>,
  days: List<Day>,
  days_aside: List<LaneDay>,
  plan: ListedPlan?,
}

export query of_lane(user: User, db: State, now: Now, lane_id: Text) -> LaneReport {
  claim succeeds == (db.lanes.row(lane_id) is not none)
  claim if succeeds {
    result.summary.lane.id == lane_id and result.summary.is_as_saved(db, calendar.today(now))
  }

  claim if succeeds { history.days_of(result.outcomes) == db.saved_visits(lane_id) }
  claim if succeeds {
    every outcome in result.outcomes {
      outcome.is_as_defined(db.saved_visits(lane_id), db.kept_tallies(lane_id))
    }
  }

  claim if succeeds { history.are_counted_as_shown(result.days, result.outcomes) }
  claim if succeeds { days_aside.are_as_saved(result.days_aside, db, lane_id) }

  lane = Lane(lane_id, db.lane(user, lane_id))
  present = Present(db, user, lane_id, calendar.today(now))
  LaneReport {
    summary: Summary(lane, present),
    days: present.all.days(),
    outcomes: present.all.outcomes,
    days_aside: days_aside.of_lane(db, user, lane_id),
    plan: plans.of_lane(db, user, lane_id, calendar.today(now)),
  }
}
