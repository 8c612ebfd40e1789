// The answer to the app's question, and what it rests on.
import ../../share/levels { days_before_visit, margin }
import ../../src/curve { Rise }
import ../../src/overview { Overview, VisitKind }
import ./area_filter { AreaSelect }
import ./curve_chart { CurveChart, enough_visits, weeks_shown }
import ./layout { Shell }
import ./lined_up_table { LinedUpTable }
import ./welcome { Sketch }

view CurveScreen(edit area: Text = "", edit visits: VisitKind = :all) at "/curve" in Shell {
  live areas = await Server.overview.areas()
  live found = await Server.overview.of(@area, @visits)

  <title>"Rise and fade"</title>
  <header>
    <Headline found={@found}/>
    <div class="row">
      <AreaSelect area={edit @area} areas={@areas} order={:letter_by_letter}/>
      <select aria-label="Which visits" value={edit @visits}>
        <option value="all">"All visits"</option>
        <option value="first">"First visits"</option>
        <option value="repeat">"Repeat visits"</option>
      </select>
    </div>
  </header>
  if @found.points.is_empty() {
    <div class="empty">
      <Sketch/>
      <p>"The curve appears once a lane has tallies from before a visit and from after it."</p>
    </div>
  } else {
    if @found.rise is some(rise) { <Caution rise={rise}/> }
    <CurveChart found={@found}/>
    <section>
      <hgroup>
        <h2>"Every visit, lined up"</h2>
        <p>
          "Points above the starting level in week 1, 2, 3 and so on. "
          <span id="basis">{basis(@found)}</span>
        </p>
      </hgroup>
      <LinedUpTable visits={@found.visits} weeks={weeks_shown(@found)}/>
    </section>
  }
  <Method/>
}

view Headline(found: Overview) {
  <hgroup>
    if found.rise is some(rise) {
      weeks = rise.last_up.week.with_noun("week", "weeks")
      peak = "Separation peaks {rise.peak.gain} points up in week {rise.peak.week}"
      if rise.gone is some(gone) {
        <h1>"A talk lasts about {weeks}"</h1>
        <p>"{peak}, and is back where it started by week {gone.week}."</p>
      } else {
        <h1>"A talk lasts at least {weeks}"</h1>
        <p>"{peak}, and is still {rise.last_up.gain} up in week {rise.last_up.week}."</p>
      }
    } else if found.points.is_empty() {
      <h1>"How long does a talk last?"</h1>
      <p>"It's too soon to say."</p>
    } else {
      <h1>"No rise so far"</h1>
      <p>"On average, no week has been more than {margin} points above the starting level."</p>
    }
  </hgroup>
}

view Caution(rise: Rise) {
  live deciding = rise.gone else rise.last_up

  if @deciding.visits < enough_visits {
    <p class="alert warning">
      "Treat that as a first guess. Week {@deciding.week} rests on only {@deciding.visits.with_noun("visit", "visits")}."
    </p>
  }
}

fn basis(found: Overview) -> Text {
  lane_count = Set.of(found.visits.map(visit => visit.lane.id)).size
  counted =
    "{found.visits.size.with_noun("visit", "visits")} in {lane_count.with_noun("lane", "lanes")}."
  if found.left_out == 0 { return counted }
  "{counted} {found.left_out.with_noun("more has", "more have")} no tallies before or after to compare."
}

view Method() {
  <details>
    <summary>"How this is worked out"</summary>
    <ul>
      <li>
        "A lane's starting level is the share of homes that separated in the {days_before_visit} days before a visit. Going from 40% to 55% is 15 points up."
      </li>
      <li>
        "Each later tally belongs only to the lane's most recent visit before it. Week 1 is the 1st to the 7th day after that."
      </li>
      <li>
        "The curve averages the visits that have tallies in each week. Within {margin} points counts as back at the start."
      </li>
      <li>
        "If the curve rises more than once, the headline is about the rise that has the week with the greatest gain times visits."
      </li>
      <li>
        "Lanes that slip early get visited again, which ends their line. So the later weeks lean toward the lanes that held on."
      </li>
    </ul>
  </details>
}
