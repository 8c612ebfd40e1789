// Where outreach workers should go next.
import locale
import time { Date }
import ../../share/levels { days_before_visit, margin }
import ../../src/account { Me }
import ../../src/lanes { Lane }
import ../../src/overview
import ../../src/revisits { Revisit }
import ./area_filter { AreaSelect, is_in_area }
import ./layout { Shell }
import ./plan_forms { PlanDialog, PlanDialogs }
import ./plan_views { PlanOrOffer }
import ./standing_views { Sparkline, percent_text }
import ./visit_form { VisitDialog }

view SlippedScreen(edit area: Text = "") at "/slipped" in Shell {
  live me = await Server.account.me()
  live found = await Server.revisits.list()
  live areas = await Server.overview.areas()
  live chosen = area_filter.name_of(@area, @areas)
  live slipped = @found.slipped.filter(it => is_in_area(it.summary.lane, @chosen, @areas))
  live no_rise = @found.no_rise.filter(it => is_in_area(it.summary.lane, @chosen, @areas))
  var visiting: Lane? = none
  var plan_dialog: PlanDialog? = none
  live being_planned = if @plan_dialog is some(:new_plan(lane)) {
    (@slipped + @no_rise).first_where(it => it.summary.lane.id == lane.id)?.summary
  } else {
    none
  }

  // A new plan's form closes if its card leaves the list that it was opened from.
  task close_with_card {
    run while @plan_dialog is some(:new_plan(_))

    opened_as = @being_planned?.standing
    await until @being_planned?.standing != opened_as
    @plan_dialog = none
  }

  <title>"Slipped back"</title>
  <header>
    <hgroup>
      <h1>"Slipped back"</h1>
      <p>
        "These lanes rose after their latest visit, and are now within {margin} points of where they started, or lower. Those that have lost the most homes come first."
      </p>
    </hgroup>
    <AreaSelect area={edit @area} areas={@areas}/>
  </header>
  if @slipped.is_empty() and not @area.is_empty() {
    <p class="empty">"No lane in {@chosen} has slipped back."</p>
  } else if @slipped.is_empty() {
    <p class="empty">
      "No lane has slipped back."
      if @found.holding_count > 0 {
        " {@found.holding_count.with_noun("lane is", "lanes are")} holding."
      }
    </p>
  } else {
    <Cards
      id="slipped"
      revisits={@slipped}
      me={@me}
      on.visit={@visiting = value}
      on.open={@plan_dialog = value}
    />
  }

  if not @no_rise.is_empty() {
    <section>
      <hgroup>
        <h2>"No rise"</h2>
        <p>
          "These haven't risen since their latest visit, so may need something other than a talk."
        </p>
      </hgroup>
      <Cards
        id="no-rise"
        revisits={@no_rise}
        me={@me}
        on.visit={@visiting = value}
        on.open={@plan_dialog = value}
      />
    </section>
  }

  if @visiting is some(lane) {
    <VisitDialog key={lane.id} lane={lane} today={@me.today} on.close={@visiting = none}/>
  }
  <PlanDialogs open={edit @plan_dialog} me={@me} lane_now={@being_planned?.lane}/>
}

view Cards(revisits: List<Revisit>, me: Me, on.visit: Lane, on.open: PlanDialog, ...ul) {
  <ul class="cards" ...>
    for revisit in revisits key revisit.summary.lane.id {
      lane = revisit.summary.lane
      <li class="card">
        <hgroup><h3><a href="/lanes/{lane.id}">{lane.name}</a></h3><p>{lane.area}</p></hgroup>
        <Evidence revisit={revisit} today={me.today}/>
        <div class="next">
          <PlanOrOffer lane={lane} listed={revisit.plan} me={me} on.open={on.open(value)}/>
          if me.allowed.has(:record_visit) {
            <button aria-label="Record a visit to {lane.name}" on.click={on.visit(lane)}>
              "Record a visit"
            </button>
          }
        </div>
      </li>
    }
  </ul>
}

view Evidence(revisit: Revisit, today: Date) {
  live summary = revisit.summary

  <Sparkline gains={@summary.gains}/>
  <dl>
    <div><dt>"Start"</dt><dd>{percent_text(@summary.start)}</dd></div>
    <div><dt>"Best week"</dt><dd>{percent_text(@summary.best)}</dd></div>
    <div><dt>"Now"</dt><dd class="danger">{percent_text(@summary.now)}</dd></div>
  </dl>
  if revisit.back_by_week is some(week) {
    <p class="loss">
      "Back by week {week}. About {revisit.homes_lost.with_noun("home has", "homes have")} gone back to mixing."
    </p>
  }
  if @summary.last_visit is some(visit) and revisit.now_until is some(tally) {
    <p class="basis">
      "Visited {locale.date(visit)}. “Now” is from {revisit.now.days.with_noun("day", "days")} of tallies, up to {locale.date(tally)}."
    </p>
  }
  if not revisit.last_days.any(day => 1 <= time.days_between(day, today) <= days_before_visit) {
    <p class="alert warning">
      "A visit today would have no starting level. Go a day or more after a fresh tally."
    </p>
  }
}
