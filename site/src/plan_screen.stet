// Who is going where, and which lanes could be next.
import locale
import extra/data_table { Column, column }
import ../../share/levels { days_before_visit }
import ../../share/planning { days_to_be_ready }
import ../../src/account { Me }
import ../../src/agenda { Planned, Suggested, Unready }
import ../../src/lanes { Lane }
import ../../src/overview
import ../../src/plans { Plan }
import ./area_filter { AreaSelect, is_in_area }
import ./layout { Shell }
import ./plan_forms { DoneDialog, NewPlanDialog }
import ./plan_views { PlanActions, PlanBadges, PlanButton }

// A list of this many rows fits on one page, whichever size was chosen.
const smallest_page = 10

view PlanScreen(edit area: Text = "", edit mine: Bool = false) at "/plan" in Shell {
  live me = await Server.account.me()
  live found = await Server.agenda.lists()
  live areas = await Server.overview.areas()
  live chosen = area_filter.name_of(@area, @areas)
  live planned = @found.planned.filter(
    it => is_in_area(it.lane, @chosen, @areas) and (not @mine or it.listed.plan.worker_id == @me.id)
  )
  live to_plan = @found.to_plan.filter(it => is_in_area(it.lane, @chosen, @areas))
  live needs_tallies = @found.needs_tallies.filter(it => is_in_area(it.lane, @chosen, @areas))

  // The form has to outlast its row, which goes if someone else plans the lane first.
  var planning: Lane? = none
  var finishing: (Lane, Plan)? = none

  <title>"Plan"</title>
  <header>
    <hgroup><h1>"Plan"</h1><p>"Who is going where, and which lanes could be next."</p></hgroup>
    <AreaSelect area={edit @area} areas={@areas}/>
  </header>
  <section id="planned">
    <header>
      <h2>"Planned"</h2>
      if @me.allowed.has(:plan) or @mine {
        <label><input type="checkbox" checked={edit @mine}/>"Only mine"</label>
      }
    </header>
    <PlannedList rows={@planned} me={@me} on.done={@finishing = value}/>
  </section>
  <section id="to-plan">
    <hgroup>
      <h2>"To plan"</h2>
      <p>
        "These are ready for a visit. Those that have slipped come first, and then those never visited."
      </p>
    </hgroup>
    <SuggestedList rows={@to_plan} me={@me} on.plan={@planning = value}/>
  </section>
  <section id="needs-tallies">
    <hgroup>
      <h2>"Needs tallies"</h2>
      <p>
        "These have tallies from fewer than {days_to_be_ready} of the {days_before_visit} days before today."
      </p>
    </hgroup>
    <UnreadyList rows={@needs_tallies} me={@me} on.plan={@planning = value}/>
  </section>
  if @planning is some(lane) {
    <NewPlanDialog key={lane.id} lane={lane} me={@me} on.close={@planning = none}/>
  }
  if @finishing is some((lane, plan)) {
    <DoneDialog key={plan.revision} lane={lane} plan={plan} on.close={@finishing = none}/>
  }
}

view PlannedList(rows: List<Planned>, me: Me, on.done: (Lane, Plan)) {
  live columns = columns_for(me, [("day", "Day"), ("worker", "Who goes"), ("status", "Status")])
  live table = data_table.table(rows, it => it.lane.id, @columns)

  <data_table.Table table={@table} label="Planned" empty="No visits are planned.">
    view cell(it, field) {
      match field {
        "day" => "{locale.date(it.listed.plan.day)}"
        "worker" => "{it.listed.plan.worker}"
        "status" => <PlanBadges listed={it.listed}/>
        "actions" => <PlanActions
          lane={it.lane}
          listed={it.listed}
          me={me}
          on.done={on.done((it.lane, it.listed.plan))}
        />
        else => <LaneCell lane={it.lane} field={field}/>
      }
    }
  </data_table.Table>
  if rows.size > smallest_page {
    <data_table.Footer table={@table} label="Pages of Planned"/>
  }
}

view SuggestedList(rows: List<Suggested>, me: Me, on.plan: Lane) {
  live columns = columns_for(me, [("why", "Why")])
  live table = data_table.table(rows, it => it.lane.id, @columns)

  <data_table.Table table={@table} label="To plan" empty="No lane is waiting for a plan.">
    view cell(it, field) {
      match field {
        "why" => match it.reason {
          :slipped(lost) => "Slipped back: {lost.with_noun("home", "homes")} lost"
          :unvisited(mixing) => "Not visited: {mixing.with_noun("home", "homes")} mixing"
        }
        "actions" => <PlanButton lane={it.lane} on.plan={on.plan(it.lane)}/>
        else => <LaneCell lane={it.lane} field={field}/>
      }
    }
  </data_table.Table>
  if rows.size > smallest_page {
    <data_table.Footer table={@table} label="Pages of To plan"/>
  }
}

view UnreadyList(rows: List<Unready>, me: Me, on.plan: Lane) {
  live columns = columns_for(me, [("last", "Last tally")])
  live table = data_table.table(rows, it => it.lane.id, @columns)

  <data_table.Table table={@table} label="Needs tallies" empty="No unplanned lane needs tallies.">
    view cell(it, field) {
      match field {
        "last" => "{it.last_tally.map(day => locale.date(day)) else "No tallies"}"
        "actions" => <PlanButton lane={it.lane} on.plan={on.plan(it.lane)}/>
        else => <LaneCell lane={it.lane} field={field}/>
      }
    }
  </data_table.Table>
  if rows.size > smallest_page {
    <data_table.Footer table={@table} label="Pages of Needs tallies"/>
  }
}

// The lists keep the server's order, so no column sorts.
fn columns_for(me: Me, details: [(Str, Str)]) -> List<Column> {
  var columns: List<Column> = [
    column("lane.name", "Lane", sortable: false),
    column("lane.area", "Area", sortable: false),
  ]
  for (field, label) in details {
    columns.push(column(field, label, sortable: false, has_data: false))
  }

  if me.allowed.has(:plan) {
    columns.push(data_table.actions_column("Changes", width: 160))
  }

  columns
}

view LaneCell(lane: Lane, field: Str) {
  if field == "lane.name" { <a href="/lanes/{lane.id}">{lane.name}</a> } else { "{lane.area}" }
}
