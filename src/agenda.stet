// The Plan screen's lists: the visits that are planned, and the lanes that could be next.
import time { Date }
import server/backend { Now, User }
import ../share/levels { rounded }
import ./calendar
import ./history { Present }
import ./lanes { Lane }
import ./plans { ListedPlan }
import ./readiness
import ./reports { Summary }
import ./revisits
import ./state { State }

pub data Planned { lane: Lane, listed: ListedPlan }
pub data Suggested { lane: Lane, reason: Reason }
pub data Unready { lane: Lane, last_tally: Date? }

pub type Reason = slipped(homes_lost: Int) | unvisited(homes_mixing: Int)

pub data Agenda { planned: List<Planned>, to_plan: List<Suggested>, needs_tallies: List<Unready> }

export query lists(user: User, db: State, now: Now) -> Agenda {
  today = calendar.today(now)
  var planned = List<Planned>(), to_plan = List<Suggested>(), needs_tallies = List<Unready>()
  all_lanes = db.all_lanes(user).map(((id, saved)) => Lane(id, saved))

  // The sorts below are stable, so this is the order of their ties.
  for lane in lanes.in_order(all_lanes, it => it) {
    if lane.is_closed { continue }
    if plans.of_lane(db, user, lane.id, today) is some(listed) {
      planned.push(Planned { lane, listed })
      continue
    }

    present = Present(db, user, lane.id, today)
    if readiness.days_needed(today.day_number(), present.all.totals) > 0 {
      needs_tallies.push(Unready { lane, last_tally: present.all.last_days(1).first() })
    } else if reason_to_visit(lane, present) is some(reason) {
      to_plan.push(Suggested { lane, reason })
    }
  }

  planned.sort_by(it => it.listed.plan.day)
  to_plan.sort_by(it => match it.reason {
    :slipped(homes_lost) => (0, -homes_lost)
    :unvisited(homes_mixing) => (1, -homes_mixing)
  })

  needs_tallies.sort_by(it => (it.last_tally is not none, it.last_tally?.day_number() else 0))
  Agenda { planned, to_plan, needs_tallies }
}

fn reason_to_visit(lane: Lane, present: Present) -> Reason? {
  summary = Summary(lane, present)
  now = try present.counted.level_now()
  match summary.standing {
    :slipped => :slipped(homes_lost: revisits.homes_lost(summary, now))
    :unvisited => :unvisited(homes_mixing: rounded(now.served - now.separated, now.days))
    :no_rise | :holding | :waiting | :no_start => none
  }
}
