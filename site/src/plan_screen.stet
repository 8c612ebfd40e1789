// Who is going where, and which lanes could be next.
import fields
import locale
import time { Date }
import extra/data_table { Column, column }
import ../../share/levels { days_before_visit }
import ../../share/planning { days_to_be_ready }
import ../../src/account { Me }
import ../../src/agenda { Reason }
import ../../src/lanes { Lane }
import ../../src/overview
import ../../src/plans { ListedPlan }
import ./area_filter { AreaSelect, is_in_area }
import ./layout { Shell }
import ./plan_forms { PlanDialog, PlanDialogs }
import ./plan_views { PlanActions, PlanBadges, PlanButton }

// A list of this many rows fits on one page, whichever size was chosen.
const smallest_page = 10

// The three lists have one type of row, so that one view can draw them. A view that took each
// list's cells as a parameter passes `stet check`, but `stet build` refuses it with edit-overlap.
data Row { lane: Lane, detail: Detail }
type Detail = planned(ListedPlan) | suggested(Reason) | unready(last_tally: Date?)

Row is fields.Fields

view PlanScreen(edit area: Text = "", edit mine: Bool = false) at "/plan" in Shell {
  live me = await Server.account.me()
  live found = await Server.agenda.lists()
  live areas = await Server.overview.areas()
  live chosen = area_filter.name_of(@area, @areas)
  live planned = @found.planned
    .filter(it => is_in_area(it.lane, @chosen, @areas))
    .filter(it => not @mine or it.listed.plan.worker_id == @me.id)
    .map(it => Row { lane: it.lane, detail: :planned(it.listed) })
  live to_plan = @found.to_plan
    .filter(it => is_in_area(it.lane, @chosen, @areas))
    .map(it => Row { lane: it.lane, detail: :suggested(it.reason) })
  live needs_tallies = @found.needs_tallies
    .filter(it => is_in_area(it.lane, @chosen, @areas))
    .map(it => Row { lane: it.lane, detail: :unready(it.last_tally) })
  var plan_dialog: PlanDialog? = none

  <title>"Plan"</title>
  <header>
    <hgroup><h1>"Plan"</h1><p>"Who is going where, and which lanes could be next."</p></hgroup>
    <AreaSelect area={edit @area} areas={@areas}/>
  </header>
  <section id="planned">
    <header>
      <h2>"Planned"</h2>
      if @me.allowed.has(:plan) or @mine {
        <label><input type="checkbox" checked={edit @mine}/>"Only mine"</label>
      }
    </header>
    <LaneList
      label="Planned"
      empty="No visits are planned."
      details={[("day", "Day"), ("worker", "Who goes"), ("status", "Status")]}
      rows={@planned}
      me={@me}
      on.open={@plan_dialog = value}
    />
  </section>
  <section id="to-plan">
    <hgroup>
      <h2>"To plan"</h2>
      <p>
        "These are ready for a visit. Those that have slipped come first, and then those never visited."
      </p>
    </hgroup>
    <LaneList
      label="To plan"
      empty="No lane is waiting for a plan."
      details={[("why", "Why")]}
      rows={@to_plan}
      me={@me}
      on.open={@plan_dialog = value}
    />
  </section>
  <section id="needs-tallies">
    <hgroup>
      <h2>"Needs tallies"</h2>
      <p>
        "These have tallies from fewer than {days_to_be_ready} of the {days_before_visit} days before today."
      </p>
    </hgroup>
    <LaneList
      label="Needs tallies"
      empty="No unplanned lane needs tallies."
      details={[("last", "Last tally")]}
      rows={@needs_tallies}
      me={@me}
      on.open={@plan_dialog = value}
    />
  </section>
  <PlanDialogs open={edit @plan_dialog} me={@me}/>
}

// `details` has the field and the label of each column that's between the area and the buttons.
view LaneList(
  label: Str,
  empty: Str,
  details: [(Str, Str)],
  rows: List<Row>,
  me: Me,
  on.open: PlanDialog,
) {
  live columns = columns_for(me, details)
  live table = data_table.table(rows, it => it.lane.id, @columns)

  <data_table.Table table={@table} label={label} empty={empty}>
    view cell(row, field) {
      lane = row.lane
      match (field, row.detail) {
        ("lane.name", _) => <a href="/lanes/{lane.id}">{lane.name}</a>
        ("lane.area", _) => "{lane.area}"
        ("day", :planned(listed)) => "{locale.date(listed.plan.day)}"
        ("worker", :planned(listed)) => "{listed.plan.worker}"
        ("status", :planned(listed)) => <PlanBadges listed={listed}/>
        ("why", :suggested(reason)) => "{reason_text(reason)}"
        ("last", :unready(some(day))) => "{locale.date(day)}"
        ("last", :unready(none)) => "No tallies"
        ("actions", :planned(listed)) => <PlanActions
          lane={lane}
          listed={listed}
          me={me}
          on.open={on.open(value)}
        />
        ("actions", _) => <PlanButton lane={lane} on.open={on.open(value)}/>
        else => {}
      }
    }
  </data_table.Table>
  if rows.size > smallest_page {
    <data_table.Footer table={@table} label="Pages of {label}"/>
  }
}

// The lists keep the server's order, so no column sorts.
fn columns_for(me: Me, details: [(Str, Str)]) -> List<Column> {
  var columns: List<Column> = [
    column("lane.name", "Lane", sortable: false),
    column("lane.area", "Area", sortable: false),
  ]
  for (field, label) in details {
    columns.push(column(field, label, sortable: false, has_data: false))
  }

  if me.allowed.has(:plan) {
    columns.push(data_table.actions_column("Changes", width: 160))
  }

  columns
}

fn reason_text(reason: Reason) -> Text {
  match reason {
    :slipped(lost) => "Slipped back: {lost.with_noun("home", "homes")} lost"
    :unvisited(mixing) => "Not visited: {mixing.with_noun("home", "homes")} mixing"
  }
}
