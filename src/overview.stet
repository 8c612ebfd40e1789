// All the lanes, lined up by weeks since a visit.
import fields
import time { Date }
import unicode
import server/backend { User }
import ./curve { Gains, Point, Rise, max_weeks }
import ./history { History }
import ./lanes { Lane }
import ./state { State }

// A lane's first visit, or those after it.
pub type VisitKind = all | first | repeat

// `start` is a percent.
pub data LinedUp { lane: Lane, day: Date, start: Int, gains: Gains }

pub LinedUp is fields.Fields

// `left_out` counts the visits that have no starting level, or no tallies in the curve's weeks.
pub data Overview { visits: List<LinedUp>, left_out: Int, points: List<Point>, rise: Rise? }

// Gives each area once, however its lanes spell it.
export query areas(user: User, db: State) -> List<Text> {
  var by_spelling = Map<Text, Text>()
  for (_, lane) in db.all_lanes(user) { _ = by_spelling.get_or_insert(lane.address().0, lane.area) }
  by_spelling.values().sorted_by(area => unicode.lower(area))
}

// An empty `area` stands for all of them.
export query of(user: User, db: State, area: Text, kind: VisitKind) -> Overview {
  var visits = List<LinedUp>(), left_out = 0
  for (id, lane) in db.all_lanes(user) {
    if not area.is_empty() and lane.address().0 != state.plain_spelling(area) { continue }
    for i, outcome in History(db, user, id).outcomes {
      if not includes(kind, is_first: i == 0) { continue }
      gains = within_curve(outcome.gains())
      if outcome.start is some(start) and not gains.is_empty() {
        visits.push(LinedUp {
          lane: Lane(id, lane),
          day: outcome.day,
          start: start.percent(),
          gains,
        })
      } else {
        left_out += 1
      }
    }
  }

  points = curve.average(visits.map(visit => visit.gains))
  Overview { visits, left_out, rise: curve.first_rise(points), points }
}

table includes(kind: VisitKind, is_first: Bool) -> Bool {
  :all    | _     => true
  :first  | true  => true
  :repeat | false => true
  _       | _     => false
}

// Ends at the last of the curve's weeks that has tallies.
fn within_curve(take gains: Gains) -> Gains {
  gains.truncate(max_weeks)
  last = gains.find_last_where(gain => gain is not none) else return []
  gains[..last + 1]
}

expect within_curve([some(5)] + List<Int?>.filled(25, none) + [some(7)]) == [some(5)]
