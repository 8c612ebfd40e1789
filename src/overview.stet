// All the lanes, lined up by weeks since a visit.
part proofs/overview

import fields
import time { Date, DayNumber }
import unicode
import server/backend { User }
import ../share/spelling { plain_spelling }
import ./curve { Gains, Point, Rise, max_weeks }
import ./definitions
import ./history { History }
import ./lanes { Lane }
import ./state { State }

// A lane's first visit, or those after it.
pub type VisitKind = all | first | repeat

// `start` is a percent.
pub data LinedUp { lane: Lane, day: Date, start: Int, gains: Gains }

pub LinedUp is fields.Fields

// `left_out` counts the visits that have no starting level, or no tallies in the curve's weeks.
pub data Overview { visits: List<LinedUp>, left_out: Int, points: List<Point>, rise: Rise? }

// `name` is its oldest lane's spelling. The page sorts by `lower_case`, and would be 4 KB larger if
// it worked that out itself.
pub data Area { name: Text, lower_case: Text }

// By each spelling that a lane has.
pub type Areas = Map<Text, Area>

export query areas(user: User, db: State) -> Areas {
  var names = Map<Text, Text>(), by_spelling = Map<Text, Area>()
  for (_, lane) in db.all_lanes(user) {
    if by_spelling.has(lane.area) { continue }
    name = names.get_or_insert(plain_spelling(lane.area), lane.area)
    by_spelling[lane.area] = Area { name, lower_case: unicode.lower(name) }
  }

  by_spelling
}

// The gain in this week of every saved visit that was asked for and has one. Closed lanes count
// too.
spec fn saved_gains(
  week: Int,
  db: State,
  lanes: [(Text, state.Lane)],
  area: Str,
  kind: VisitKind,
) -> [Int] {
  lanes
    .filter(row => area.is_empty() or plain_spelling(row.1.area) == plain_spelling(area))
    .flat_map(row => lane_gains(week, db, row.0, of_kind(kind, db.saved_visits(row.0))))
}

spec fn lane_gains(week: Int, db: State, lane_id: Str, visits: [DayNumber]) -> [Int] {
  visits.filter_map(
    visit => definitions.gain(week, visit, db.saved_visits(lane_id), db.kept_tallies(lane_id))
  )
}

spec fn of_kind(kind: VisitKind, visits: [DayNumber]) -> [DayNumber] {
  match kind {
    :all => visits
    :first => visits[..min(1, visits.size)]
    :repeat => visits[min(1, visits.size)..]
  }
}

spec fn lined_up_gains(week: Int, visits: [LinedUp]) -> [Int] {
  curve.gains_in(week, visits.map(visit => visit.gains))
}

// An empty `area` stands for all of them.
export query of(user: User, db: State, area: Text, kind: VisitKind) -> Overview {
  claim succeeds and every week in 1..=26 {
    lined_up_gains(week, result.visits) == saved_gains(week, db, db.lanes.entries(), area, kind)
  }

  claim succeeds and curve.is_average(result.points, result.visits.map(visit => visit.gains))
  claim succeeds
    and if result.rise is some(rise) {
      curve.is_main_rise(rise, result.points)
    } else {
      every point in result.points { point.gain <= 2 }
    }

  var visits = List<LinedUp>(), left_out = 0
  area_spelling = plain_spelling(area)
  all_lanes = db.all_lanes(user)
  for at, (id, lane) in all_lanes {
    invariant every week in 1..=26 {
      lined_up_gains(week, visits) == saved_gains(week, db, all_lanes[..at], area, kind)
    }

    if not area.is_empty() and plain_spelling(lane.area) != area_spelling { continue }
    for i, outcome in History(db, user, id).outcomes {
      invariant every week in 1..=26 {
        lined_up_gains(week, visits)
          == saved_gains(week, db, all_lanes[..at], area, kind)
            + lane_gains(week, db, id, of_kind(kind, db.saved_visits(id)[..i]))
      }

      proof one_more_visit(db, id, kind, i)
      if not includes(kind, is_first: i == 0) { continue }
      gains = within_curve(outcome.gains())
      prove every week in 1..=26 {
        curve.gain_in(week, gains) == definitions.gain(
          week,
          db.saved_visits(id)[i],
          db.saved_visits(id),
          db.kept_tallies(id),
        )
      }

      if outcome.start is some(start) and not gains.is_empty() {
        visit = LinedUp { lane: Lane(id, lane), day: outcome.day, start: start.percent(), gains }
        proof one_more_row(visits, visit)
        visits.push(visit)
      } else {
        left_out += 1
      }
    }
  }

  points = curve.average(visits.map(visit => visit.gains))
  Overview { visits, left_out, rise: curve.main_rise(points), points }
}

table includes(kind: VisitKind, is_first: Bool) -> Bool {
  :all    | _     => true
  :first  | true  => true
  :repeat | false => true
  _       | _     => false
}

// Ends at the last of the curve's weeks that has tallies.
fn within_curve(take gains: Gains) -> Gains {
  claim every week in 1..=26 {
    curve.gain_in(week, result) == curve.gain_in(week, old gains)
  }

  gains.truncate(max_weeks)
  last = gains.find_last_where(gain => gain is not none) else return []
  gains[..last + 1]
}

expect within_curve([some(5)] + List<Int?>.filled(25, none) + [some(7)]) == [some(5)]
