// The rise and fade over many visits.
import ../share/levels { is_up, rounded }

// Half a year. Few lanes go longer without another visit, so later weeks would say little.
pub const max_weeks = 26

// One visit's points above its starting level, from week 1 on. A week with no tallies is none.
pub type Gains = List<Int?>

// `gain` is the average over the `visits` that have tallies in this week.
pub data Point { key week: Int, gain: Int, visits: Int }

// The gains of the visits that have tallies in this week.
pub spec fn gains_in(week: Int, visits: [Gains]) -> [Int] {
  visits.filter_map(gains => gain_in(week, gains))
}

pub spec fn gain_in(week: Int, gains: [Int?]) -> Int? {
  if 1 <= week <= gains.size { gains[week - 1] } else { none }
}

// Each of the 26 weeks that has any tallies has a point, in order, which is that week's average to
// the nearest whole number.
pub spec fn is_average(points: [Point], visits: [Gains]) -> Bool {
  (every i in 1..points.size { points[i - 1].week < points[i].week })
    and (every point in points {
      1 <= point.week <= 26 and is_average_of_its_week(point, visits)
    })
    and every week in 1..=26 {
      gains_in(week, visits).is_empty() or any point in points { point.week == week }
    }
}

spec fn is_average_of_its_week(point: Point, visits: [Gains]) -> Bool {
  gains = gains_in(point.week, visits)
  point.visits == gains.size
    and -gains.size < 2 * (point.gain * gains.size - gains.sum()) <= gains.size
}

// Each visit counts once, and against its own starting level. So the curve doesn't move just
// because a large lane, or one that always did well, has no tallies for a week.
pub fn average(visits: [Gains]) -> List<Point> {
  claim is_average(result, visits)

  // The curve never shows more of a rise, or more of a fall, than some lane really had that week.
  claim every point in result {
    (any gain in gains_in(point.week, visits) { gain >= point.gain })
      and any gain in gains_in(point.week, visits) { gain <= point.gain }
  }

  var points = List<Point>()
  for week in 1..=max_weeks {
    gains = visits.filter_map(visit => visit.get(week - 1) else none)
    prove identical(gains, gains_in(week, visits))
    if gains.is_empty() { continue }
    points.push(Point { week, gain: rounded(gains.sum(), gains.size), visits: gains.size })
  }

  points
}

// A stretch of the curve that's above the starting level. `gone` is the point after it, if any.
pub data Rise { peak: Point, last_up: Point, gone: Point? }

pub spec fn is_main_rise(rise: Rise, points: [Point]) -> Bool {
  any from in 0..points.size {
    any to in from + 1..=points.size {
      is_stretch(rise, points, from, to) and any at in from..to { weighs_most(at, points) }
    }
  }
}

// Of the points that are up, it has the greatest gain times visits, and is the earlier on a tie.
spec fn weighs_most(at: Int, points: [Point]) -> Bool {
  require 0 <= at < points.size

  most = points[at].gain * points[at].visits
  every i, point in points {
    point.gain <= 2
      or point.gain * point.visits < most
      or (point.gain * point.visits == most and i >= at)
  }
}

// All the points are up from `from` until `to`, and those on either side aren't. If two tie for the
// peak, it's the earlier.
spec fn is_stretch(rise: Rise, points: [Point], from: Int, to: Int) -> Bool {
  require 0 <= from < to <= points.size

  (from == 0 or points[from - 1].gain <= 2)
    and (every i in from..to { 2 < points[i].gain <= rise.peak.gain })
    and (any i in from..to {
      points[i] == rise.peak and every j in from..i { points[j].gain < rise.peak.gain }
    })
    and rise.last_up == points[to - 1]
    and if to < points.size {
      rise.gone == points[to] and points[to].gain <= 2
    } else {
      rise.gone is none
    }
}

// The stretch that the headline is about.
pub fn main_rise(points: [Point]) -> Rise? {
  claim (result is none) == every point in points { point.gain <= 2 }
  claim if result is some(rise) { is_main_rise(rise, points) }

  // A week that's higher than the headline's peak is only passed over if it rests on fewer visits
  // than a lower one that's up.
  claim if result is some(rise) {
    every point in points {
      if point.gain > rise.peak.gain and point.visits > 0 {
        any other in points {
          2 < other.gain <= rise.peak.gain and other.visits > point.visits
        }
      }
    }
  }

  at = try heaviest_up(points)
  from = (points[..at].find_last_where(point => not is_up(point.gain)) else -1) + 1
  to = at + (points[at..].find_where(point => not is_up(point.gain)) else points.size - at)
  up = points[from..to]
  rise = Rise {
    peak: try up.max_by(point => point.gain),
    last_up: try up.last(),
    gone: points.get(to),
  }

  prove from <= at < to and is_stretch(rise, points, from, to)
  rise
}

// A week is weighed by its visits, since the last weeks rest on the fewest lanes.
fn heaviest_up(points: [Point]) -> Size? {
  claim if result is some(at) {
    at < points.size and points[at].gain > 2 and weighs_most(at, points)
  } else {
    every point in points { point.gain <= 2 }
  }

  heaviest =
    try points.filter(point => is_up(point.gain)).max_by(point => point.gain * point.visits)
  points.find(heaviest)
}
