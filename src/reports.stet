// Where each lane stands.
import fields
import time { Date }
import server/backend { User }
import ./curve { Gains }
import ./history { Day, History, Outcome }
import ./lanes { Lane }
import ./standing { Standing }
import ./state { State }

// The levels are percents. `start`, `best` and `gains` are about the latest visit.
pub data Summary {
  lane: Lane,
  standing: Standing,
  last_visit: Date?,
  last_tally: Date?,
  start: Int?,
  best: Int?,
  now: Int?,
  gains: Gains,
}

pub Summary is fields.Fields

pub fn Summary.new(lane: Lane, past: History) -> Summary {
  latest = past.outcomes.last()
  Summary {
    lane,
    standing: latest?.standing else :unvisited,
    last_visit: latest?.day,
    last_tally: past.totals.last().map(total => Date.from_day_number(total.day)),
    start: latest?.start?.percent(),
    best: if latest is some(outcome) { history.percents(outcome.weeks).max() } else { none },
    now: past.level_now()?.percent(),
    gains: latest?.gains() else [],
  }
}

export query summaries(user: User, db: State) -> List<Summary> {
  db.all_lanes(user).map(((id, saved)) => Summary(Lane(id, saved), History(db, user, id)))
}

// Both lists have the oldest first.
pub data LaneReport { summary: Summary, outcomes: List<Outcome>, days: List<Day> }

export query of_lane(user: User, db: State, lane_id: Text) -> LaneReport {
  lane = Lane(lane_id, db.lane(user, lane_id))
  past = History(db, user, lane_id)
  LaneReport { summary: Summary(lane, past), days: past.days(), outcomes: past.outcomes }
}
