// Where each lane stands.
import fields
import time { Date, DayNumber }
import server/backend { User }
import ./curve { Gains }
import ./definitions
import ./follow_up { DayTotal }
import ./history { Day, History, Outcome }
import ./lanes { Lane }
import ./standing { Standing }
import ./state { State }

// The levels are percents. `start`, `best` and `gains` are about the latest visit.
pub data Summary {
  lane: Lane,
  standing: Standing,
  last_visit: Date?,
  last_tally: Date?,
  start: Int?,
  best: Int?,
  now: Int?,
  gains: Gains,
}

pub Summary is fields.Fields

pub fn Summary.new(lane: Lane, past: History) -> Summary {
  latest = past.outcomes.last()
  Summary {
    lane,
    standing: latest?.standing else :unvisited,
    last_visit: latest?.day,
    last_tally: past.totals.last().map(total => Date.from_day_number(total.day)),
    start: latest?.start?.percent(),
    best: if latest is some(outcome) { history.percents(outcome.weeks).max() } else { none },
    now: past.level_now()?.percent(),
    gains: latest?.gains() else [],
  }
}

// It names the lane as it's saved, and has the figures that definitions.stet gives for that lane.
pub spec fn Summary.is_as_saved(self, db: State) -> Bool {
  (visits, tallies) = (db.saved_visits(@lane.id), db.saved_tallies(@lane.id))
  db.lanes.row(@lane.id)
      == state.Lane { name: @lane.name, area: @lane.area, is_closed: @lane.is_closed }
    and @standing == definitions.standing(visits, tallies)
    and @last_visit?.day_number() == visits.last()
    and if visits.last() is some(visit) { @has_levels_after(visit, visits, tallies) }
}

spec fn Summary.has_levels_after(
  self,
  visit: Int,
  visits: [DayNumber],
  tallies: [DayTotal],
) -> Bool {
  @start == definitions.starting_level(visit, tallies)
    and definitions.is_latest_level(@now, visit, visits, tallies)
    and definitions.is_best_level(@best, visit, visits, tallies)
}

export query summaries(user: User, db: State) -> List<Summary> {
  claim succeeds and result.map(summary => summary.lane.id) == db.lanes.entries().map(row => row.0)
  claim succeeds and every summary in result { summary.is_as_saved(db) }

  db.all_lanes(user).map(((id, saved)) => Summary(Lane(id, saved), History(db, user, id)))
}

// Both lists have the oldest first.
pub data LaneReport { summary: Summary, outcomes: List<Outcome>, days: List<Day> }

export query of_lane(user: User, db: State, lane_id: Text) -> LaneReport {
  claim succeeds == (db.lanes.row(lane_id) is not none)
  claim if succeeds {
    result.summary.lane.id == lane_id and result.summary.is_as_saved(db)
  }

  claim if succeeds { history.days_of(result.outcomes) == db.saved_visits(lane_id) }
  claim if succeeds {
    every outcome in result.outcomes {
      outcome.is_as_defined(db.saved_visits(lane_id), db.saved_tallies(lane_id))
    }
  }

  claim if succeeds { history.are_counted_as_shown(result.days, result.outcomes) }

  lane = Lane(lane_id, db.lane(user, lane_id))
  past = History(db, user, lane_id)
  LaneReport { summary: Summary(lane, past), days: past.days(), outcomes: past.outcomes }
}
