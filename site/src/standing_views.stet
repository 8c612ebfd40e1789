// Small pictures of where a lane stands, which several screens use.
import ../../src/curve { Gains }
import ../../src/reports { Summary }
import ../../src/standing { Standing }

pub table standing_title(standing: Standing) -> Str {
  :slipped   => "Slipped back"
  :no_rise   => "No rise"
  :holding   => "Holding"
  :waiting   => "No tallies since"
  :no_start  => "No starting level"
  :unvisited => "Not visited"
}

pub view StandingBadge(standing: Standing) {
  <span
    class="badge"
    class.danger={standing is :slipped}
    class.warning={standing is :no_rise}
    class.success={standing is :holding}
  >
    {standing_title(standing)}
  </span>
}

// A lane that's waiting may have tallies, in a week that isn't counted yet.
pub view LaneBadge(summary: Summary) {
  if summary.standing is :waiting and summary.week_not_counted is not none {
    <span class="badge">"Waiting"</span>
  } else {
    <StandingBadge standing={summary.standing}/>
  }
}

pub fn percent_text(percent: Int?) -> Text { percent.map(known => "{known}%") else "–" }

pub fn signed(gain: Int) -> Text {
  if gain > 0 { "+{gain}" } else if gain < 0 { "−{-gain}" } else { "0" }
}

// Each week that has tallies, with its gain, beginning from the visit itself at week 0.
pub fn known_weeks(gains: Gains) -> List<(Int, Int)> {
  var weeks: List<(Int, Int)> = [(0, 0)]
  for i, gain in gains {
    if gain is some(points) { weeks.push((i + 1, points)) }
  }

  weeks
}

// The outline of what's above the starting level, or with a `side` of -1, what's below it.
fn shading(weeks: [(Int, Int)], side: Int) -> Text {
  var corners = List<Text>(), previous = (0, 0)
  for (week, gain) in weeks {
    (last_week, last_gain) = previous
    if last_gain * gain < 0 {
      crossing = F64(last_week) + F64((week - last_week) * last_gain) / F64(last_gain - gain)
      corners.push("{crossing.to_fixed(2)},0")
    }

    if side * gain >= 0 { corners.push("{week},{-gain}") }
    previous = (week, gain)
  }

  "{corners.join(" ")} {previous.0},0"
}

// One visit's rise and fade, over a dashed line at its starting level. It's stretched to fit, but a
// rise of a few points isn't blown up to look like a large one.
pub view Sparkline(gains: Gains) {
  live weeks = known_weeks(gains)
  live top = max(30, @weeks.map(week => week.1).max() else 0)
  live bottom = min(-5, @weeks.map(week => week.1).min() else 0)
  live line = @weeks.map(((week, gain)) => "{week},{-gain}").join(" ")
  live width = max(8, gains.size)

  if gains.is_empty() { return }
  <svg viewBox="0 {-@top} {@width} {@top - @bottom}" preserveAspectRatio="none" aria-hidden="true">
    <polygon class="rise" points={shading(@weeks, side: 1)}/>
    <polygon class="fall" points={shading(@weeks, side: -1)}/>
    <line x1="0" y1="0" x2={@width} y2="0"/>
    <polyline points={@line}/>
  </svg>
}
