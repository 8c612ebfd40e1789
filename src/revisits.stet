// The lanes that need another visit.
import time { Date }
import server/backend { Now, User }
import ../share/levels { Level, is_up, rounded }
import ./calendar
import ./curve { Gains }
import ./definitions
import ./history { Present }
import ./lanes { Lane }
import ./plans { ListedPlan }
import ./reports { Summary }
import ./standing { Standing }
import ./state { State }

// - `now` is the latest week that counts, and `now_until` is its last day with tallies. They let a
//   reader see how much the verdict rests on.
// - `last_days` are the last two days that have tallies. One may be today, so it takes two to tell
//   whether a visit today would have a starting level.
pub data Revisit {
  summary: Summary,
  now: Level,
  now_until: Date?,
  back_by_week: Int?,
  homes_lost: Int,
  last_days: List<Date>,
  plan: ListedPlan?,
}

// In `slipped`, the lane that has lost the most homes is first. In `no_rise`, it's the lowest.
pub data Revisits { slipped: List<Revisit>, no_rise: List<Revisit>, holding_count: Int }

// The ids of the open lanes whose saved visits and tallies give them this standing.
spec fn open_lanes(
  db: State,
  today: Date,
  lanes: [(Text, state.Lane)],
  standing: Standing,
) -> [Text] {
  lanes
    .filter(
      row => not row.1.is_closed
        and definitions.standing(db.saved_visits(row.0), history.counted_tallies(db, row.0, today))
          == standing
    )
    .map(row => row.0)
}

spec fn lane_ids(revisits: [Revisit]) -> [Text] { revisits.map(revisit => revisit.summary.lane.id) }

spec fn is_worth_a_visit(summary: Summary) -> Bool {
  not summary.lane.is_closed
    and summary.now is some(now)
    and summary.start is some(start)
    and now <= start + 2
}

export query list(user: User, db: State, asked_at: Now) -> Revisits {
  spec today = calendar.today(asked_at)
  claim succeeds
    and is_permutation(
      lane_ids(result.slipped),
      open_lanes(db, today, db.lanes.entries(), :slipped),
    )
  claim succeeds
    and is_permutation(
      lane_ids(result.no_rise),
      open_lanes(db, today, db.lanes.entries(), :no_rise),
    )
  claim succeeds
    and result.holding_count == open_lanes(db, today, db.lanes.entries(), :holding).size
  claim succeeds
    and every revisit in result.slipped + result.no_rise { revisit.summary.is_as_saved(db, today) }
  claim succeeds and every i in 1..result.slipped.size {
    result.slipped[i - 1].homes_lost >= result.slipped[i].homes_lost
  }

  // Nobody is sent to a lane that's closed, or whose own card shows that it's still up.
  claim succeeds
    and every revisit in result.slipped + result.no_rise { is_worth_a_visit(revisit.summary) }

  var found = Revisits { slipped: [], no_rise: [], holding_count: 0 }
  all_lanes = db.all_lanes(user)
  for at, (id, saved) in all_lanes {
    invariant lane_ids(found.slipped) == open_lanes(db, today, all_lanes[..at], :slipped)
    invariant lane_ids(found.no_rise) == open_lanes(db, today, all_lanes[..at], :no_rise)
    invariant found.holding_count == open_lanes(db, today, all_lanes[..at], :holding).size
    invariant every revisit in found.slipped {
      revisit.summary.is_as_saved(db, today) and is_worth_a_visit(revisit.summary)
    }

    invariant every revisit in found.no_rise {
      revisit.summary.is_as_saved(db, today) and is_worth_a_visit(revisit.summary)
    }

    if saved.is_closed { continue }
    present = Present(db, user, id, calendar.today(asked_at))
    summary = Summary(Lane(id, saved), present)
    prove summary.is_as_saved(db, today)
    prove if summary.standing is :slipped | :no_rise | :holding {
      present.counted.level_now() is not none
    }

    prove if summary.standing is :slipped | :no_rise { is_worth_a_visit(summary) }
    now = present.counted.level_now() else continue
    has_card = summary.standing is :slipped | :no_rise
    plan = if has_card { plans.of_lane(db, user, id, calendar.today(asked_at)) } else { none }
    match summary.standing {
      :slipped => found.slipped.push(Revisit(summary, now, present, plan))
      :no_rise => found.no_rise.push(Revisit(summary, now, present, plan))
      :holding => found.holding_count += 1
      :waiting | :no_start | :unvisited => {}
    }
  }

  found.slipped.sort_by(revisit => -revisit.homes_lost)
  found.no_rise.sort_by(revisit => revisit.now.percent())
  found
}

fn Revisit.new(summary: Summary, now: Level, present: Present, plan: ListedPlan?) -> Revisit {
  proved require summary.best is not none
  claim result.summary == summary and result.now == now
  claim summary.best is some(best)
    and -100 * now.days
      < 2 * (result.homes_lost * 100 * now.days - (best - now.percent()) * now.served)
      <= 100 * now.days

  Revisit {
    summary,
    now,
    now_until: present.counted.last_days(1).first(),
    back_by_week: back_by_week(summary.gains),
    homes_lost: homes_lost(summary, now),
    last_days: present.all.last_days(2),
    plan,
  }
}

// How many fewer homes separate on a day than did in the lane's best week. `now` is its latest.
pub fn homes_lost(summary: Summary, now: Level) -> Int {
  proved require summary.best is not none

  best = summary.best else panic("the latest week is one of its weeks")
  rounded((best - now.percent()) * now.served, 100 * now.days)
}

// The first week with tallies after the last one that was up.
fn back_by_week(gains: Gains) -> Int? {
  last_up = try gains.find_last_where(gain => gain is some(points) and is_up(points))
  skipped = try gains[last_up + 1..].find_where(gain => gain is not none)
  last_up + skipped + 2
}

expect back_by_week([30, 0, 10, none, 2, -1]) == 5
expect back_by_week([30, 3]) is none and back_by_week([1, 2]) is none
