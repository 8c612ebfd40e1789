// Who is going to visit a lane, and on which day.
import calls { Seen }
import fields
import time { Date }
import server/backend { Tx, User }
import ../share/levels { days_before_visit }
import ./account
import ./calendar
import ./readiness
import ./state { State }

// This is what someone saw when they chose to change a plan. `worker` is a name.
pub data Plan { lane_id: Text, day: Date, worker_id: Text, worker: Text, revision: Text }

// It's ready if `days_needed` is 0.
pub data ListedPlan { plan: Plan, is_overdue: Bool, days_needed: Int, may_change: Bool }

pub Plan is fields.Fields
pub ListedPlan is fields.Fields

fn Plan.new(db: State, lane_id: Str, saved: state.Plan) -> Plan {
  state.Plan { day, worker_id, revision, .. } = saved
  Plan { lane_id, day, worker_id, worker: account.name_of(db, worker_id), revision }
}

pub fn of_lane(db: State, user: User, lane_id: Str, today: Date) -> ListedPlan? {
  saved = try db.plan(user, lane_id, today)
  judged_on = max(saved.day.day_number(), today.day_number())
  ListedPlan {
    plan: Plan(db, lane_id, saved),
    is_overdue: saved.day < today,
    days_needed: readiness.days_needed(judged_on, db.kept_totals(user, lane_id)),
    may_change: state.may_plan_for(user, saved.worker_id),
  }
}

// Whether the lane's plan isn't ready, and today is one of the days that could make it so.
pub fn wants_tallies(db: State, user: User, lane_id: Str, today: Date) -> Bool {
  listed = of_lane(db, user, lane_id, today) else return false
  listed.days_needed > 0 and 1 <= time.days_between(today, listed.plan.day) <= days_before_visit
}

export mutation make(
  user: User,
  edit db: State,
  edit tx: Tx,
  lane_id: Text,
  worker_id: Text,
  day: Date,
) {
  today = calendar.today(tx.now)
  state.permit_plan_for(user, worker_id)
  db.check_lane_is_open(lane_id)
  if db.plan(user, lane_id, today) is some(first) {
    worker = account.name_of(db, first.worker_id)
    fail calls.invalid(
      "{worker} already plans to visit that lane on {calendar.in_words(first.day)}."
    )
  }

  check_day(db, lane_id, day, today)
  check_worker(tx, worker_id)
  db.plans.put(lane_id, state.Plan { day, worker_id, made_on: today, revision: tx.new_id() })
}

export mutation move(user: User, edit db: State, edit tx: Tx, seen: Seen<Plan>, day: Date) {
  (lane_id, today) = (seen.value.lane_id, calendar.today(tx.now))
  saved = as_seen(db, user, seen, today)
  check_day(db, lane_id, day, today)
  db.plans.put(lane_id, state.Plan { ..saved, day, revision: tx.new_id() })
}

export mutation hand_over(
  user: User,
  edit db: State,
  edit tx: Tx,
  seen: Seen<Plan>,
  worker_id: Text,
) {
  state.permit(user, :manage)
  saved = as_seen(db, user, seen, calendar.today(tx.now))
  check_worker(tx, worker_id)
  db.plans.put(seen.value.lane_id, state.Plan { ..saved, worker_id, revision: tx.new_id() })
}

export mutation cancel(user: User, edit db: State, edit tx: Tx, seen: Seen<Plan>) {
  _ = as_seen(db, user, seen, calendar.today(tx.now))
  db.plans.remove(seen.value.lane_id)
}

fn as_seen(db: State, user: User, seen: Seen<Plan>, today: Date) -> state.Plan {
  saved = db.plan_to_change(user, seen.value.lane_id, today)
  seen.check_unchanged(Plan(db, seen.value.lane_id, saved))
  saved
}

fn check_day(db: State, lane_id: Str, day: Date, today: Date) {
  calendar.check_can_plan(day, today)
  if db.visits.get((lane_id, day)) is some(visit) {
    worker = account.name_of(db, visit.worker_id)
    fail calls.invalid(
      "{worker} has already visited that lane on {calendar.in_words(day)}.",
      field: "day",
    )
  }
}

fn check_worker(tx: Tx, worker_id: Str) {
  if not state.is_worker(tx.members.get(worker_id)) {
    fail calls.invalid(
      "Choose an outreach worker or a coordinator who has joined and isn't disabled.",
      field: "worker_id",
    )
  }
}
