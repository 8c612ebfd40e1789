// One lane's whole story.
import locale
import ../../share/levels { Level, days_to_count }
import ../../src/account
import ../../src/history { Outcome }
import ../../src/reports { Summary }
import ./day_table { DayTable }
import ./lane_forms { LaneMenu }
import ./layout { Shell }
import ./plan_forms { PlanDialog, PlanDialogs }
import ./plan_views { PlanOrOffer }
import ./standing_views { LaneBadge, StandingBadge, percent_text }
import ./timeline_chart { TimelineChart }
import ./visit_form { VisitDialog }

view LaneScreen(id: Text) at "/lanes/{id}" in Shell {
  live me = await Server.account.me()
  live report = await Server.reports.of_lane(id)
  live lane = @report.summary.lane
  var is_recording = false
  var plan_dialog: PlanDialog? = none

  <title>{@lane.name}</title>
  <header>
    <hgroup>
      <h1>{@lane.name}</h1>
      <p>"{@lane.area} " <LaneBadge summary={@report.summary}/></p>
    </hgroup>
    if @me.allowed.has(:record_visit) and not @lane.is_closed {
      <button class="primary" on.click={@is_recording = true}>"Record a visit"</button>
    }
    if @me.allowed.has(:manage) { <LaneMenu lane={@lane}/> }
  </header>
  if @lane.is_closed {
    <p class="alert">"This lane is closed, so it takes no new tallies or visits."</p>
  }
  <PlanOrOffer lane={@lane} listed={@report.plan} me={@me} on.open={@plan_dialog = value}/>
  if @report.days.is_empty() {
    <p class="empty">
      if @report.days_aside.is_empty() {
        "There are no tallies yet."
      } else {
        "There are no tallies that count."
      }
      " A visit needs some from the two weeks before it."
    </p>
  } else {
    <Figures summary={@report.summary}/>
    if @report.summary.week_not_counted is some(week) {
      <p class="alert">
        "Week {week} isn't counted yet. It will be once it has tallies from {days_to_count} days, or when it's over."
      </p>
    }
    <TimelineChart days={@report.days} outcomes={@report.outcomes}/>
  }

  <div class="columns">
    <section>
      <h2>"Visits"</h2>
      if @report.outcomes.is_empty() { <p class="muted">"Nobody has visited yet."</p> }
      <ul class="list">
        for outcome in @report.outcomes.reversed() key outcome.day {
          <VisitRow outcome={outcome} summary={@report.summary}/>
        }
      </ul>
    </section>
    <section>
      <h2>"Day by day"</h2><DayTable report={@report} may_set_aside={@me.allowed.has(:manage)}/>
    </section>
  </div>
  if @is_recording {
    <VisitDialog lane={@lane} today={@me.today} on.close={@is_recording = false}/>
  }
  <PlanDialogs open={edit @plan_dialog} me={@me} lane_now={@lane}/>
}

view Figures(summary: Summary) {
  <dl class="stats">
    <div><dt>"Starting level"</dt><dd>{percent_text(summary.start)}</dd></div>
    <div><dt>"Best week"</dt><dd>{percent_text(summary.best)}</dd></div>
    <div><dt>"Now"</dt><dd>{percent_text(summary.now)}</dd></div>
  </dl>
}

view VisitRow(outcome: Outcome, summary: Summary) {
  live is_latest = outcome.day == summary.last_visit

  <li class="visit">
    <p>
      <strong>{locale.date(outcome.day)}</strong>" "
      if @is_latest {
        <LaneBadge summary={summary}/>
      } else {
        <StandingBadge standing={outcome.standing}/>
      }
    </p>
    <p class="muted">{start_text(outcome.start)}</p>
    <ol>
      for i, week in outcome.weeks key i {
        level = week else continue
        <li>
          <small>"Wk {i + 1} "</small>"{level.percent()}%"
          if @is_latest and summary.week_not_counted == i + 1 { <small>" not counted yet"</small> }
        </li>
      }
    </ol>
  </li>
}

fn start_text(start: Level?) -> Text {
  level = start else return "There were no tallies in the two weeks before."
  "Started at {level.percent()}%, from {level.days.with_noun("day", "days")} of tallies."
}
