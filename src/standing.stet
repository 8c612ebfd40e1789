// What has become of a lane since a visit.
import ../share/levels { is_up }

pub type Standing =
  | slipped  // It rose, and is back where it started.
  | no_rise
  | holding
  | waiting   // There have been no tallies since, or only some that don't count yet.
  | no_start  // There were none in the two weeks before.
  | unvisited

// `weeks` has the percent for each week that has tallies, in order. Only the latest says where the
// lane is now, so one that dips and recovers is holding.
pub fn after_visit(start: Int?, weeks: [Int]) -> Standing {
  claim (result is :no_start) == (start is none)
  claim (result is :waiting) == (start is not none and weeks.is_empty())
  claim result is not :unvisited
  claim if start is some(level) and weeks.last() is some(now) {
    (result is :holding) == (now > level + 2)
      and (result is :slipped) == (now <= level + 2 and any week in weeks { week > level + 2 })
      and (result is :no_rise) == (every week in weeks { week <= level + 2 })
  }

  // A lane that's no better off than before always gets someone's attention, and one that we know
  // nothing about is never blamed.
  claim if start is some(level) and weeks.last() is some(now) and now <= level {
    result is :slipped | :no_rise
  }

  claim if start is none or weeks.is_empty() { result is :no_start | :waiting }

  starting = start else return :no_start
  latest = weeks.last() else return :waiting
  if is_up(latest - starting) { return :holding }
  if weeks.any(week => is_up(week - starting)) { :slipped } else { :no_rise }
}

expect after_visit(40, [70, 43]) is :holding
expect after_visit(40, [70, 42]) is :slipped
expect after_visit(40, [70, 30, 50]) is :holding
expect after_visit(40, [42, 30]) is :no_rise
expect after_visit(40, [39, 42]) is :no_rise
expect after_visit(40, []) is :waiting
expect after_visit(none, [70, 10]) is :no_start
