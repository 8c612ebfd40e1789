// A lane's totals for each day, where a coordinator can set a day aside or put it back.
import calls
import fields
import icons { Icon }
import locale
import time { Date }
import extra/data_table { column }
import widgets/dialog
import ../../share/levels
import ../../src/days_aside { LaneDay }
import ../../src/reports { LaneReport }

// A day that's set aside has no visit or week, and no percent if its tallies have all been deleted.
data Row { total: LaneDay, percent: Int?, visit: Date? = none, week: Int? = none }

Row is fields.Fields

fn rows_of(report: LaneReport) -> List<Row> {
  kept = report.days.map(it => Row {
    total: LaneDay {
      lane_id: report.summary.lane.id,
      day: it.day,
      served: it.served,
      separated: it.separated,
      is_aside: false,
    },
    percent: it.percent,
    visit: it.visit,
    week: it.week,
  })

  aside = report.days_aside.map(total => Row {
    total,
    percent: if total.served > 0 { levels.percent(total.separated, total.served) } else { none },
  })

  (kept + aside).sorted_by(row => row.total.day)
}

pub view DayTable(report: LaneReport, may_set_aside: Bool) {
  live rows = rows_of(report)
  live columns = [
    column("total.day", "Day"),
    column("percent", "Separated"),
    column("week", "After a visit", sortable: false),
    data_table.actions_column("Changes"),
  ].filter(it => may_set_aside or not it.is_actions)
  var query = data_table.Query { page_size: 10 }
  live table = data_table.table(
    @rows,
    it => "{it.total.day}",
    @columns,
    @query,
    default_sort: "-total.day",
    on.query: @query = value,
  )

  <data_table.Table table={@table} label="Day by day" empty="There are no tallies yet.">
    view cell(it, field) {
      match field {
        "total.day" => "{locale.date(it.total.day)}"
        "percent" => if it.percent is some(percent) {
          "{it.total.separated} of {it.total.served} ({percent}%)"
        } else {
          "No tallies"
        }
        "actions" => <AsideButton total={it.total}/>
        else => if it.total.is_aside {
          <span class="badge warning">"Set aside"</span>
        } else if it.visit is some(visit) and it.week is some(week) {
          "Week {week} from {locale.date(visit, :month_and_day)}"
        } else {
          "–"
        }
      }
    }
  </data_table.Table>
  <data_table.Footer table={@table}/>
}

view AsideButton(total: LaneDay) {
  live decision = calls.deciding_on(total)
  live day = locale.date(total.day)

  fn set_aside() {
    detail = "It will count in no figure until it's put back, even if its tallies are corrected. Nobody's tally is changed."
    if await dialog.confirm("Set {@day} aside?", detail, accept: "Set it aside") {
      await Server.days_aside.set(@decision.seen, true)
    }
  }

  if total.is_aside {
    <button
      class="ghost icon"
      aria-label="Put {@day} back"
      data-tip="Put this day back"
      on.click={await Server.days_aside.set(@decision.seen, false)}
    >
      <Icon name={icons.undo_2}/>
    </button>
  } else {
    <button
      class="ghost icon"
      aria-label="Set {@day} aside"
      data-tip="Set this day aside"
      on.click={await set_aside()}
    >
      <Icon name={icons.calendar_off}/>
    </button>
  }
}
