// One lane by the calendar: a dot for each day's tallies, and the levels that each visit is judged
// by.
import locale
import time { Date }
import ../../share/levels { Level, days_before_visit }
import ../../src/history { Day, Outcome }
import ./plot { Plot, Scale, Tick }
import ./visit_captions { VisitCaptions }

const percents = Scale { from: 100, to: 0 }

// Older days would crowd the picture, and they're in the table below it.
const max_days = 182

// It runs from the first record, or the two weeks before it, to the last. There has to be a tally.
fn day_scale(days: [Day], outcomes: [Outcome]) -> Scale {
  visits = outcomes.map(outcome => Int(outcome.day.day_number()))
  marked =
    days.map(it => Int(it.day.day_number())) + visits + visits.map(day => day - days_before_visit)
  last = marked.max() else panic("there's a tally")
  first = marked.min() else last
  Scale { from: first.clamp(last - max_days, last - days_before_visit), to: last }
}

fn date_ticks(x: Scale) -> List<Tick> {
  List.filled_by(4, i => {
    day = x.from + (x.to - x.from) * i / 3
    Tick { place: x.place(day), label: locale.date(Date.from_day_number(day), :month_and_day) }
  })
}

// A visit's lines have their own color and dashes. Five of one and three of the other don't repeat
// for 15 visits, and no more starting lines than that can overlap.
const colors: [Literal] = [
  "var(--chart-2)", "var(--chart-3)", "var(--chart-4)", "var(--foreground)", "var(--chart-5)",
]

const dashes: [Literal] = ["9 5", "2 4", "12 4 2 4"]

fn color_of(visit: Size) -> Literal { colors[visit % colors.size] }
fn dashes_of(visit: Size) -> Literal { dashes[visit % dashes.size] }

pub view TimelineChart(days: List<Day>, outcomes: List<Outcome>) {
  live x = day_scale(days, outcomes)
  live visits = outcomes.map(it => it.day.day_number()).filter(day => day >= @x.from)
  live down = [0, 25, 50, 75, 100].map(it => Tick { place: percents.place(it), label: "{it}%" })

  <figure>
    <Plot label="Homes that separate, day by day" across={date_ticks(@x)} down={@down}>
      view lines() {
        for i, outcome in outcomes key outcome.day {
          <Levels
            outcome={outcome}
            index={i}
            until={outcomes.get(i + 1)?.day.day_number() else @x.to}
            x={@x}
          />
        }
      }
      for i, outcome in outcomes if outcome.day.day_number() >= @x.from key outcome.day {
        across = @x.place(outcome.day.day_number())
        <line class="visit" x1="{across}%" x2="{across}%" y1="-4" y2="100%" stroke={color_of(i)}/>

        // This pins the starting line to its own visit, since it may cross others.
        if outcome.start is some(start) {
          <rect
            x="{across}%"
            y="{percents.place(start.percent())}%"
            width="12"
            height="12"
            fill={color_of(i)}
            data-tip={start_label(outcome.day, start)}
          />
        }
      }
      <VisitCaptions places={@visits.map(day => @x.place(day))}/>
      for it in days if it.day.day_number() >= @x.from key it.day {
        <circle
          cx="{@x.place(it.day.day_number())}%"
          cy="{percents.place(it.percent)}%"
          r="3.5"
          data-tip="{locale.date(it.day)}: {it.separated} of {it.served} homes"
        />
      }
    </Plot>
    <figcaption>
      <span class="key day">"One day"</span>
      <span class="key week">"A week after a visit"</span>
      for i, outcome in outcomes key outcome.day {
        start = outcome.start else continue
        if outcomes.get(i + 1) is some(next) and next.day.day_number() <= @x.from { continue }
        <span class="key start">
          <svg width="32" height="4" aria-hidden="true">
            <line
              x1="0"
              x2="32"
              y1="2"
              y2="2"
              stroke={color_of(i)}
              stroke-dasharray={dashes_of(i)}
            />
          </svg>
          {start_label(outcome.day, start)}
        </span>
      }
    </figcaption>
  </figure>
}

fn start_label(visit: Date, start: Level) -> Text {
  "Start for the {locale.date(visit, :month_and_day)} visit: {start.percent()}%"
}

// `until` is the day of the next visit, or else the chart's last.
view Levels(outcome: Outcome, index: Size, until: Int, x: Scale) {
  live visit = outcome.day.day_number()

  if outcome.start is some(start) {
    <Bar
      class="start"
      stroke={color_of(index)}
      stroke-dasharray={dashes_of(index)}
      percent={start.percent()}
      from={@visit - days_before_visit}
      to={until}
      x={x}
    />
  }
  for i, week in outcome.weeks key i {
    level = week else continue
    <Bar
      class="week"
      percent={level.percent()}
      from={@visit + 7 * i}
      to={min(until, @visit + 7 * (i + 1))}
      x={x}
    />
  }
}

view Bar(percent: Int, from: Int, to: Int, x: Scale, ...polyline) {
  live y = percents.place(percent)

  if to > x.from {
    <polyline points="{x.place(max(from, x.from))},{@y} {x.place(to)},{@y}" .../>
  }
}
