// Every lane, and where it stands.
import icons { Icon }
import locale
import extra/data_table { FilterOption, column }
import ../../src/account
import ../../src/reports { Summary }
import ../../src/standing { Standing }
import ./lane_forms { NewLaneDialog }
import ./layout { Shell }
import ./standing_views { Sparkline, StandingBadge, percent_text, standing_title }

view LanesScreen() at "/lanes" in Shell {
  live me = await Server.account.me()
  live summaries = await Server.reports.summaries()
  live standings =
    Standing.all.map(it => FilterOption { value: it.name, label: standing_title(it) })
  live columns = [
    column("lane.name", "Lane"),
    column("lane.area", "Area", filter: true),
    column("standing", "Status", options: @standings, cell_class: "card-top"),
    column("last_visit", "Last visit"),
    column("start", "Start"),
    column("now", "Now"),
    column("trend", "Since the visit", cell_class: "wide-only", has_data: false),
    column("last_tally", "Last tally", cell_class: "wide-only"),
  ]
  live table =
    data_table.table(@summaries, it => it.lane.id, @columns, default_sort: "lane.area,lane.name")
  var is_adding = false

  <title>"Lanes"</title>
  <header>
    <hgroup>
      <h1>"Lanes"</h1>
      <p>
        "The share of homes that separate their waste, before each lane's latest visit and now."
      </p>
    </hgroup>
    <a class="button ghost wide-only" href="/daily-totals.csv" download="">
      <Icon name={icons.download}/>"Daily totals"
    </a>
    if @me.allowed.has(:add_lane) {
      <button class="primary" on.click={@is_adding = true}>
        <Icon name={icons.plus}/>"Add a lane"
      </button>
    }
  </header>
  <data_table.DataTable
    table={@table}
    label="Lanes"
    empty="There are no lanes yet."
    cell={LaneCell}
  />
  if @is_adding { <NewLaneDialog on.close={@is_adding = false}/> }
}

view LaneCell(summary: Summary, field: Text) {
  match field {
    "lane.name" => <a class="row-link" href="/lanes/{summary.lane.id}">
      {summary.lane.name}
      if summary.lane.is_closed { <span class="muted">" (closed)"</span> }
    </a>
    "lane.area" => "{summary.lane.area}"
    "standing" => <StandingBadge standing={summary.standing}/>
    "last_visit" => "{summary.last_visit.map(day => locale.date(day)) else "–"}"
    "start" => "{percent_text(summary.start)}"
    "now" => "{percent_text(summary.now)}"
    "trend" => <Sparkline gains={summary.gains}/>
    else => "{summary.last_tally.map(day => locale.date(day)) else "–"}"
  }
}
