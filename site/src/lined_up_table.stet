// A row for each visit and a column for each week, shaded by how far the lane was from its start.
import locale
import extra/data_table { column }
import ../../share/levels { is_up, margin }
import ../../src/overview { LinedUp }
import ./standing_views { signed }

pub view LinedUpTable(visits: List<LinedUp>, weeks: Int) {
  live week_columns = List.filled_by(weeks, i => {
    column("{i + 1}", "{i + 1}", cell_class: "week", has_data: false)
  })

  live columns = [
    column("lane.name", "Lane", also_shows: ["lane.area"]),
    column("day", "Visit"),
    column("start", "Start"),
  ] + @week_columns
  live table =
    data_table.table(visits, it => "{it.lane.id} {it.day}", @columns, default_sort: "day")

  <data_table.Table
    table={@table}
    label="Every visit"
    cards={false}
    class="pin-first lined-up"
    cell={Cell}
  />
  <data_table.Footer table={@table}/>
}

view Cell(visit: LinedUp, field: Text) {
  match field {
    "lane.name" => <a href="/lanes/{visit.lane.id}">
      {visit.lane.name}" "
      <small class="wide-only">{visit.lane.area}</small>
      <small class="narrow-only">{locale.date(visit.day)}</small>
    </a>
    "day" => "{locale.date(visit.day)}"
    "start" => "{visit.start}%"
    else => if gain_in(visit, field) is some(gain) {
      <span class="gain {shade(gain)}">{signed(gain)}</span>
    }
  }
}

// A week's column is named by its number.
fn gain_in(visit: LinedUp, field: Str) -> Int? { try visit.gains.get((try field.to_int()) - 1) }

fn shade(gain: Int) -> Literal {
  if gain < -margin { return "below" }
  if not is_up(gain) { return "level" }
  if gain < 10 { "up-1" } else if gain < 20 { "up-2" } else if gain < 30 { "up-3" } else { "up-4" }
}
