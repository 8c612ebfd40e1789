// The Plan screen's lists: the visits that are planned, and the lanes that could be next.
import fields
import time { Date }
import server/backend { Now, User }
import ../share/levels { rounded }
import ./calendar
import ./history { Present }
import ./lanes { Lane }
import ./plans { ListedPlan }
import ./readiness
import ./reports { Summary }
import ./revisits { Revisit }
import ./state { State }

pub data Planned { lane: Lane, listed: ListedPlan }

// `homes` are those lost if it has slipped. Otherwise it was never visited, and they're mixing.
pub data Suggested { lane: Lane, has_slipped: Bool, homes: Int }
pub data Unready { lane: Lane, last_tally: Date? }

pub Planned is fields.Fields
pub Suggested is fields.Fields
pub Unready is fields.Fields

pub data Agenda { planned: List<Planned>, to_plan: List<Suggested>, needs_tallies: List<Unready> }

export query lists(user: User, db: State, now: Now) -> Agenda {
  today = calendar.today(now)
  var planned = List<Planned>(), to_plan = List<Suggested>(), needs_tallies = List<Unready>()
  all_lanes = db.all_lanes(user).map(((id, saved)) => Lane(id, saved))

  // The sorts below are stable, so this is the order of their ties.
  for lane in lanes.in_order(all_lanes, it => it) {
    if lane.is_closed { continue }
    if plans.of_lane(db, user, lane.id, today) is some(listed) {
      planned.push(Planned { lane, listed })
      continue
    }

    present = Present(db, user, lane.id, today)
    if readiness.days_needed(today.day_number(), present.all.totals) > 0 {
      needs_tallies.push(Unready { lane, last_tally: present.all.last_days(1).first() })
    } else if suggestion(lane, present) is some(suggested) {
      to_plan.push(suggested)
    }
  }

  planned.sort_by(it => it.listed.plan.day)
  to_plan.sort_by(it => (not it.has_slipped, -it.homes))
  needs_tallies.sort_by(it => (it.last_tally is not none, it.last_tally?.day_number() else 0))
  Agenda { planned, to_plan, needs_tallies }
}

fn suggestion(lane: Lane, present: Present) -> Suggested? {
  summary = Summary(lane, present)
  now = try present.counted.level_now()
  homes = match summary.standing {
    :slipped => Revisit(summary, now, present, plan: none).homes_lost
    :unvisited => rounded(now.served - now.separated, now.days)
    :no_rise | :holding | :waiting | :no_start => return none
  }

  Suggested { lane, has_slipped: summary.standing is :slipped, homes }
}
