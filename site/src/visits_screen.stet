// The log of visits.
import calls
import icons { Icon }
import locale
import extra/data_table { Query, column }
import widgets/dialog
import ../../src/account
import ../../src/overview
import ../../src/visits { ListedVisit }
import ./area_filter
import ./lane_rows
import ./layout { Shell }
import ./visit_form { VisitDialog }

view VisitsScreen(edit filter: Text = "") at "/visits" in Shell {
  live me = await Server.account.me()
  live all = await Server.visits.list()
  live areas = await Server.overview.areas()
  var query = Query {}
  live search = @query.search
  live rows = lane_rows.rows_of(@all, it => it.lane, @areas, @search)
  live columns = [
    column("row.visit.day", "Day"),
    column("row.lane.name", "Lane", also_shows: ["found_by"]),
    column("area", "Area", filter: true, also_shows: ["row.lane.area"]),
    column("row.visit.worker", "Recorded by", filter: true),
    data_table.actions_column("Changes"),
  ]
  live table = data_table.table(
    @rows,
    it => "{it.row.lane.id} {it.row.visit.day}",
    @columns,
    area_filter.filtered(@query, @filter, @areas),
    default_sort: "-row.visit.day",
    on.query: (@query, @filter) = (copy value, value.filter),
  )
  var is_recording = false

  <title>"Visits"</title>
  <header>
    <hgroup><h1>"Visits"</h1><p>"The days that someone went door to door, explaining."</p></hgroup>
    if @me.allowed.has(:record_visit) {
      <button class="primary" on.click={@is_recording = true}>
        <Icon name={icons.plus}/>"Record a visit"
      </button>
    }
  </header>
  <data_table.DataTable table={@table} label="Visits" empty="There have been no visits yet.">
    view cell(it, field) {
      listed = it.row
      match field {
        "row.visit.day" => "{locale.date(listed.visit.day)}"
        "row.lane.name" => <a href="/lanes/{listed.lane.id}">{listed.lane.name}</a>
        "area" => "{listed.lane.area}"
        "actions" => if listed.may_delete { <DeleteButton listed={listed}/> }
        else => "{@table.cell_text(it, field)}"
      }
    }
  </data_table.DataTable>
  if @is_recording {
    <VisitDialog lane={none} today={@me.today} on.close={@is_recording = false}/>
  }
}

view DeleteButton(listed: ListedVisit) {
  live decision = calls.deciding_on(listed.visit)
  live which = "the visit to {listed.lane.name} on {locale.date(listed.visit.day)}"

  fn delete() {
    detail = "The tallies that followed it will count toward the visit before, if there was one."
    if await dialog.confirm("Delete {@which}?", detail, accept: "Delete it", is_destructive: true) {
      await Server.visits.delete(@decision.seen)
    }
  }

  <button class="ghost icon" aria-label="Delete {@which}" on.click={await delete()}>
    <Icon name={icons.trash_2}/>
  </button>
}
