// Every lane, and where it stands.
import icons { Icon }
import locale
import extra/data_table { FilterOption, Query, column }
import ../../src/account
import ../../src/overview
import ../../src/reports { Summary }
import ../../src/standing { Standing }
import ./area_filter
import ./lane_forms { NewLaneDialog }
import ./lane_rows { LaneRow }
import ./layout { Shell }
import ./standing_views { LaneBadge, Sparkline, percent_text, standing_title }

view LanesScreen(edit filter: Text = "") at "/lanes" in Shell {
  live me = await Server.account.me()
  live summaries = await Server.reports.summaries()
  live areas = await Server.overview.areas()
  var query = Query {}
  live search = @query.search
  live rows = lane_rows.rows_of(@summaries, it => it.lane, @areas, @search)
  live standings = Standing.all.map(it => FilterOption {
    value: it.name,
    label: if it is :waiting { "Waiting, or no tallies since" } else { standing_title(it) },
  })

  live columns = [
    column("row.lane.name", "Lane", also_shows: ["found_by"]),
    column("area", "Area", filter: true, also_shows: ["row.lane.area"]),
    column("row.standing", "Status", options: @standings, cell_class: "card-top"),
    column("row.last_visit", "Last visit"),
    column("row.start", "Start"),
    column("row.now", "Now"),
    column("trend", "Since the visit", cell_class: "wide-only", has_data: false),
    column("row.last_tally", "Last tally", cell_class: "wide-only"),
  ]
  live table = data_table.table(
    @rows,
    it => it.row.lane.id,
    @columns,
    area_filter.filtered(@query, @filter, @areas),
    default_sort: "area,row.lane.name",
    on.query: (@query, @filter) = (copy value, value.filter),
  )
  var is_adding = false

  <title>"Lanes"</title>
  <header>
    <hgroup>
      <h1>"Lanes"</h1>
      <p>
        "The share of homes that separate their waste, before each lane's latest visit and now."
      </p>
    </hgroup>
    <a class="button ghost wide-only" href="/daily-totals.csv" download="">
      <Icon name={icons.download}/>"Daily totals"
    </a>
    if @me.allowed.has(:add_lane) {
      <button class="primary" on.click={@is_adding = true}>
        <Icon name={icons.plus}/>"Add a lane"
      </button>
    }
  </header>
  <data_table.DataTable
    table={@table}
    label="Lanes"
    empty="There are no lanes yet."
    cell={LaneCell}
  />
  if @is_adding { <NewLaneDialog on.close={@is_adding = false}/> }
}

view LaneCell(listed: LaneRow<Summary>, field: Text) {
  summary = listed.row

  match field {
    "row.lane.name" => <a class="row-link" href="/lanes/{summary.lane.id}">
      {summary.lane.name}
      if summary.lane.is_closed { <span class="muted">" (closed)"</span> }
    </a>
    "area" => "{summary.lane.area}"
    "row.standing" => <LaneBadge summary={summary}/>
    "row.last_visit" => "{summary.last_visit.map(day => locale.date(day)) else "–"}"
    "row.start" => "{percent_text(summary.start)}"
    "row.now" => "{percent_text(summary.now)}"
    "trend" => <Sparkline gains={summary.gains}/>
    else => "{summary.last_tally.map(day => locale.date(day)) else "–"}"
  }
}
