// The rise and fade over many visits.
import ../share/levels { is_up, rounded }

// Half a year. Few lanes go longer without another visit, so later weeks would say little.
pub const max_weeks = 26

// One visit's points above its starting level, from week 1 on. A week with no tallies is none.
pub type Gains = List<Int?>

// `gain` is the average over the `visits` that have tallies in this week.
pub data Point { key week: Int, gain: Int, visits: Int }

// Each visit counts once, and against its own starting level. So the curve doesn't move just
// because a large lane, or one that always did well, has no tallies for a week.
pub fn average(visits: [Gains]) -> List<Point> {
  var points = List<Point>()
  for week in 1..=max_weeks {
    gains = visits.filter_map(visit => visit.get(week - 1) else none)
    if gains.is_empty() { continue }
    points.push(Point { week, gain: rounded(gains.sum(), gains.size), visits: gains.size })
  }

  points
}

// The curve's first stretch above the starting level. `gone` is the point after that, if any.
pub data Rise { peak: Point, last_up: Point, gone: Point? }

// A later bump doesn't count, since the last weeks rest on the fewest lanes.
pub fn first_rise(points: [Point]) -> Rise? {
  claim (result is none) == every point in points { point.gain <= 2 }
  claim if result is some(rise) {
    rise.peak.gain >= rise.last_up.gain > 2 and (rise.gone?.gain else 0) <= 2
  }

  from_rise = points[try points.find_where(point => is_up(point.gain))..]
  end = from_rise.find_where(point => not is_up(point.gain)) else from_rise.size
  up = from_rise[..end]
  Rise {
    peak: try up.max_by(point => point.gain),
    last_up: try up.last(),
    gone: from_rise.get(end),
  }
}
