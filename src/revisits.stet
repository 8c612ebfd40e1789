// The lanes that need another visit.
import server/backend { User }
import ../share/levels { Level, is_up, rounded }
import ./curve { Gains }
import ./history { History }
import ./lanes { Lane }
import ./reports { Summary }
import ./state { State }

// - `now` is the latest week, so that a reader can see how much the verdict rests on.
// - `homes_lost` is how many fewer homes separate on a day than did in the lane's best week.
pub data Revisit { summary: Summary, now: Level, back_by_week: Int?, homes_lost: Int }

// In `slipped`, the lane that has lost the most homes is first. In `no_rise`, it's the lowest.
pub data Revisits { slipped: List<Revisit>, no_rise: List<Revisit>, holding_count: Int }

export query list(user: User, db: State) -> Revisits {
  var found = Revisits { slipped: [], no_rise: [], holding_count: 0 }
  for (id, saved) in db.all_lanes(user) {
    if saved.is_closed { continue }
    past = History(db, user, id)
    summary = Summary(Lane(id, saved), past)
    now = past.level_now() else continue
    match summary.standing {
      :slipped => found.slipped.push(Revisit(summary, now))
      :no_rise => found.no_rise.push(Revisit(summary, now))
      :holding => found.holding_count += 1
      :waiting | :no_start | :unvisited => {}
    }
  }

  found.slipped.sort_by(revisit => -revisit.homes_lost)
  found.no_rise.sort_by(revisit => revisit.now.percent())
  found
}

fn Revisit.new(summary: Summary, now: Level) -> Revisit {
  best = summary.best else panic("the latest week is one of its weeks")
  homes_lost = rounded((best - now.percent()) * now.served, 100 * now.days)
  Revisit { summary, now, back_by_week: back_by_week(summary.gains), homes_lost }
}

// The first week with tallies after the last one that was up.
fn back_by_week(gains: Gains) -> Int? {
  last_up = try gains.find_last_where(gain => gain is some(points) and is_up(points))
  skipped = try gains[last_up + 1..].find_where(gain => gain is not none)
  last_up + skipped + 2
}

expect back_by_week([30, 0, 10, none, 2, -1]) == 5
expect back_by_week([30, 3]) is none and back_by_week([1, 2]) is none
