// A collector's own screen, which is made for a phone at the end of a lane.
import icons { Icon }
import locale
import extra/data_table { Query, column }
import ../../share/levels
import ../../src/account
import ../../src/rounds { OwnTally }
import ../../src/tallies { Entry }
import ./lane_picker { full_name }
import ./layout { Shell }
import ./tally_forms { CorrectionDialog, NewTallyDialog }
import ./words { say }

type Form = adding(OwnTally?) | correcting(OwnTally)

view TalliesScreen(
  edit search: Text = "",
  edit page: Int = 1,
  edit page_size: Int = 10,
) at "/tallies" in Shell {
  live me = await Server.account.me()
  live round = await Server.rounds.round()
  live history =
    await Server.rounds.history(Query { search: @search, page: @page, page_size: @page_size })
  live done = @round.latest.count(own => own.entry.day == @round.today)
  var open_form: Form? = none

  // The screen may have newer counts than it had when the form was opened.
  fn as_it_is_now(opened: OwnTally) -> OwnTally {
    shown = @round.latest + @history.rows
    shown.first_where(own => id_of(own) == id_of(opened)) else opened
  }

  <title>{say(:my_tallies)}</title>
  if not @me.allowed.has(:tally) {
    <h1>"Only collectors and coordinators keep tallies."</h1>
    return
  }

  <header>
    <hgroup>
      <h1>{say(:todays_round)}</h1>
      <p>{locale.date(@round.today, :full)}</p>
    </hgroup>
    <button class="primary" on.click={@open_form = :adding(none)}>
      <Icon name={icons.plus}/>
      {say(:add_tally)}
    </button>
  </header>
  if @round.latest.is_empty() {
    <p class="empty">{say(:empty_round)}</p>
  } else {
    <p role="status">{say(:lanes_done(@done, @round.latest.size))}</p>
    <ul class="round">
      for own in @round.latest key own.lane.id {
        is_done = own.entry.day == @round.today
        <Stop
          own={own}
          is_done={is_done}
          is_visit_coming={@round.to_count.has(own.lane.id)}
          on.open={@open_form = if is_done { :correcting(own) } else { :adding(own) }}
        />
      }
    </ul>
  }

  <section>
    <hgroup>
      <h2>{say(:my_tallies)}</h2>
      <p>{say(:only_yours)}</p>
    </hgroup>
    <History
      found={@history}
      query={Query { search: @search, page: @page, page_size: @page_size }}
      on.query={(@search, @page, @page_size) = (value.search, value.page, value.page_size)}
      on.correct={@open_form = :correcting(value)}
    />
  </section>

  match @open_form {
    some(:adding(last)) => <NewTallyDialog
      last={last}
      today={@round.today}
      on.close={@open_form = none}
    />
    some(:correcting(opened)) => <CorrectionDialog
      own={as_it_is_now(opened)}
      round={@round.latest.map(own => own.lane)}
      today={@round.today}
      on.close={@open_form = none}
    />
    none => {}
  }
}

fn id_of(own: OwnTally) -> Text { "{own.entry.lane_id} {own.entry.day}" }

fn counts_text(entry: Entry) -> Text {
  say(:counts(entry.separated, entry.served, levels.percent(entry.separated, entry.served)))
}

view Stop(own: OwnTally, is_done: Bool, is_visit_coming: Bool, on.open) {
  <li>
    <button class="plain stop" class.done={is_done} on.click={on.open()}>
      <span class="mark">
        <Icon name={if is_done { icons.check } else { icons.plus }}/>
      </span>
      <span class="lane"><strong>{own.lane.name}</strong><small>{own.lane.area}</small></span>
      <span class="result">
        if is_done { "{counts_text(own.entry)}" } else { "{say(:not_counted)}" }
      </span>
      if is_visit_coming { <span class="badge warning">{say(:visit_coming)}</span> }
    </button>
  </li>
}

view History(
  found: data_table.ServerPage<OwnTally>,
  query: Query,
  on.query: Query,
  on.correct: OwnTally,
) {
  live columns = [
    column("day", say(:day), sortable: false),
    column("lane", say(:lane), sortable: false),
    column("counts", say(:separated), sortable: false),
    data_table.actions_column("Changes"),
  ]
  live table = data_table.table(
    found.rows,
    id_of,
    @columns,
    query,
    server_total: found.total,
    on.query: on.query(value),
  )

  <data_table.Search table={@table} label={say(:search_by_lane)}/>
  <data_table.Table table={@table} label={say(:my_tallies)} empty={say(:no_tallies)}>
    view cell(own, field) {
      day = locale.date(own.entry.day)
      match field {
        "day" => "{day}"
        "lane" => "{full_name(own.lane)}"
        "counts" => "{counts_text(own.entry)}"
        else => <button
          class="ghost icon"
          aria-label={say(:correct(own.lane.name, day))}
          on.click={on.correct(own)}
        >
          <Icon name={icons.pencil}/>
        </button>
      }
    }
  </data_table.Table>
  <data_table.Footer table={@table}/>
}
