// The rise and fade: a faint line for each visit, and a strong one for their average.
import ../../src/curve { Point }
import ../../src/overview { Overview }
import ./plot { Plot, Scale, Tick }
import ./standing_views { known_weeks, signed }

// An average of fewer visits than this is drawn hollow.
pub const enough_visits = 3

pub fn weeks_shown(found: Overview) -> Int { max(8, found.points.last()?.week else 0) }

// It runs between multiples of 10, and has room for every visit's line.
fn gain_scale(found: Overview) -> Scale {
  gains = found.visits.flat_map(visit => visit.gains.filter_map(gain => gain))
  top = max(10, gains.max() else 0).ceil_div(10) * 10
  bottom = min(-10, gains.min() else 0).floor_div(10) * 10
  Scale { from: top, to: bottom }
}

fn gain_ticks(scale: Scale) -> List<Tick> {
  step = if scale.from - scale.to > 80 { 20 } else { 10 }
  var ticks = List<Tick>()
  for gain in scale.to..=scale.from {
    if gain % step == 0 {
      ticks.push(Tick { place: scale.place(gain), label: signed(gain) })
    }
  }

  ticks
}

fn week_ticks(scale: Scale) -> List<Tick> {
  step = if scale.to > 12 { 2 } else { 1 }
  List.filled_by(scale.to / step + 1, i => Tick {
    place: scale.place(i * step),
    label: "{i * step}",
  })
}

fn path(weeks: [(Int, Int)], x: Scale, y: Scale) -> Text {
  weeks.map(((week, gain)) => "{x.place(week)},{y.place(gain)}").join(" ")
}

pub view CurveChart(found: Overview) {
  live x = Scale { from: 0, to: weeks_shown(found) }
  live y = gain_scale(found)
  live average = [(0, 0)] + found.points.map(point => (point.week, point.gain))
  live start = @y.place(0)

  <figure>
    <p class="axis">"Points above the starting level"</p>
    <Plot label="The average rise and fade" across={week_ticks(@x)} down={gain_ticks(@y)}>
      view lines() {
        <polygon points="{path(@average, @x, @y)} {@x.place(@average.last()?.0 else 0)},{@start}"/>
        <g class.crowded={found.visits.size > 60}>
          for visit in found.visits key (visit.lane.id, visit.day) {
            <polyline class="one" points={path(known_weeks(visit.gains), @x, @y)}/>
          }
        </g>
        <line class="start" x1="0" x2="100" y1={@start} y2={@start}/>
        <polyline class="average" points={path(@average, @x, @y)}/>
      }
      for point in found.points { <Dot point={point} x={@x} y={@y}/> }
    </Plot>
    <p class="axis across">"Weeks since the visit"</p>
    <figcaption>
      <span class="key average">"Average"</span>
      <span class="key one">"One visit"</span>
      <span class="key start">"Starting level"</span>
      <span class="key thin">"Fewer than {enough_visits} visits"</span>
    </figcaption>
  </figure>
}

view Dot(point: Point, x: Scale, y: Scale) {
  live across = x.place(point.week)
  live down = y.place(point.gain)
  live words =
    "Week {point.week}: {signed(point.gain)}, from {point.visits.with_noun("visit", "visits")}"

  <circle
    cx="{@across}%"
    cy="{@down}%"
    r="5"
    class.thin={point.visits < enough_visits}
    role="img"
    tabindex="0"
    aria-label={@words}
    data-tip={@words}
  />
  <text
    x="{@across}%"
    y="{@down}%"
    dy="-12"
    class.wide-only={x.to > 12 and point.week % 2 == 0}
    aria-hidden="true"
  >
    {signed(point.gain)}
  </text>
}
