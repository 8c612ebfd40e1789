// Who is going to visit a lane, and on which day.
import calls { Seen }
import fields
import time { Date }
import server/backend { Tx, User }
import ../share/levels { days_before_visit }
import ./account
import ./calendar
import ./definitions
import ./readiness
import ./roles
import ./state { State }
import ./visits

// This is what someone saw when they chose to change a plan. `worker` is a name.
pub data Plan { lane_id: Text, day: Date, worker_id: Text, worker: Text, revision: Text }

// It's ready if `days_needed` is 0.
pub data ListedPlan {
  plan: Plan,
  is_overdue: Bool,
  days_needed: Int,
  may_change: Bool,
  may_mark_done: Bool,
}

pub Plan is fields.Fields
pub ListedPlan is fields.Fields

fn Plan.new(db: State, lane_id: Str, saved: state.Plan) -> Plan {
  state.Plan { day, worker_id, revision, .. } = saved
  Plan { lane_id, day, worker_id, worker: account.name_of(db, worker_id), revision }
}

pub fn of_lane(db: State, user: User, lane_id: Str, today: Date) -> ListedPlan? {
  saved = try db.plan(user, lane_id, today)
  judged_on = max(saved.day.day_number(), today.day_number())
  may_change = state.may_plan_for(user, saved.worker_id)
  ListedPlan {
    plan: Plan(db, lane_id, saved),
    is_overdue: saved.day < today,
    days_needed: readiness.days_needed(judged_on, db.kept_totals(user, lane_id)),
    may_change,
    may_mark_done: may_change and saved.day <= today,
  }
}

// Whether the lane's plan isn't ready, and today is one of the days that could make it so.
pub fn wants_tallies(db: State, user: User, lane_id: Str, today: Date) -> Bool {
  listed = of_lane(db, user, lane_id, today) else return false
  listed.days_needed > 0 and 1 <= time.days_between(today, listed.plan.day) <= days_before_visit
}

// The lane's plan, unless more than 7 days have passed since its day.
spec fn current(db: State, lane_id: Str, now: Moment) -> state.Plan? {
  saved = try db.plans.row(lane_id)
  if calendar.today(now).day_number() <= saved.day.day_number() + 7 { saved } else { none }
}

spec fn is_free_day(db: State, lane_id: Str, day: Date, now: Moment) -> Bool {
  0 <= day.day_number() - calendar.today(now).day_number() <= 28
    and db.visits.row((lane_id, day)) is none
}

spec fn acts_for(user: User, worker_id: Str) -> Bool {
  role = roles.with_rank(user.role)
  role is :coordinator or (role is :outreach_worker and worker_id == user.id)
}

// The plan hasn't ended, is this person's to change, and is still as they saw it.
spec fn can_change(db: State, user: User, seen: Plan, now: Moment) -> Bool {
  current(db, seen.lane_id, now) is some(saved)
    and acts_for(user, saved.worker_id)
    and seen.revision == saved.revision
    and seen.day == saved.day
    and seen.worker_id == saved.worker_id
    and seen.worker == account.name_of(db, saved.worker_id)
}

spec fn is_saved(db: State, lane_id: Str, worker_id: Str, day: Date, made_on: Date?) -> Bool {
  db.plans.row(lane_id) is some(saved)
    and saved.worker_id == worker_id
    and saved.day == day
    and made_on == saved.made_on
}

export mutation make(
  user: User,
  edit db: State,
  edit tx: Tx,
  lane_id: Text,
  worker_id: Text,
  day: Date,
) {
  claim succeeds
    == (acts_for(user, worker_id)
      and (old db).lanes.row(lane_id)?.is_closed == false
      and current(old db, lane_id, old tx.now) is none
      and is_free_day(old db, lane_id, day, old tx.now)
      and state.is_worker((old tx).members.get(worker_id)))
  claim if succeeds {
    is_saved(db, lane_id, worker_id, day, calendar.today(old tx.now))
  }

  claim db.differs_only_in_plan(old db, lane_id)

  today = calendar.today(tx.now)
  state.permit_plan_for(user, worker_id)
  db.check_lane_is_open(lane_id)
  if db.plan(user, lane_id, today) is some(first) {
    worker = account.name_of(db, first.worker_id)
    fail calls.invalid(
      "{worker} already plans to visit that lane on {calendar.in_words(first.day)}."
    )
  }

  check_day(db, lane_id, day, today)
  check_worker(tx, worker_id)
  db.plans.put(lane_id, state.Plan { day, worker_id, made_on: today, revision: tx.new_id() })
}

export mutation move(user: User, edit db: State, edit tx: Tx, seen: Seen<Plan>, day: Date) {
  spec was = seen.value
  claim succeeds
    == (can_change(old db, user, was, old tx.now)
      and is_free_day(old db, was.lane_id, day, old tx.now))
  claim if succeeds {
    is_saved(db, was.lane_id, was.worker_id, day, (old db).plans.row(was.lane_id)?.made_on)
  }

  claim db.differs_only_in_plan(old db, was.lane_id)

  (lane_id, today) = (seen.value.lane_id, calendar.today(tx.now))
  saved = as_seen(db, user, seen, today)
  check_day(db, lane_id, day, today)
  db.plans.put(lane_id, state.Plan { ..saved, day, revision: tx.new_id() })
}

export mutation hand_over(
  user: User,
  edit db: State,
  edit tx: Tx,
  seen: Seen<Plan>,
  worker_id: Text,
) {
  spec was = seen.value
  claim succeeds
    == (roles.with_rank(user.role) is :coordinator
      and can_change(old db, user, was, old tx.now)
      and state.is_worker((old tx).members.get(worker_id)))
  claim if succeeds {
    is_saved(db, was.lane_id, worker_id, was.day, (old db).plans.row(was.lane_id)?.made_on)
  }

  claim db.differs_only_in_plan(old db, was.lane_id)

  state.permit(user, :manage)
  saved = as_seen(db, user, seen, calendar.today(tx.now))
  check_worker(tx, worker_id)
  db.plans.put(seen.value.lane_id, state.Plan { ..saved, worker_id, revision: tx.new_id() })
}

export mutation cancel(user: User, edit db: State, edit tx: Tx, seen: Seen<Plan>) {
  claim succeeds == can_change(old db, user, seen.value, old tx.now)
  claim if succeeds { db.plans.row(seen.value.lane_id) is none }
  claim db.differs_only_in_plan(old db, seen.value.lane_id)

  _ = as_seen(db, user, seen, calendar.today(tx.now))
  db.plans.remove(seen.value.lane_id)
}

// Records the visit on the plan's day, and returns its starting level, if it has one.
export mutation mark_done(user: User, edit db: State, edit tx: Tx, seen: Seen<Plan>) -> Int? {
  spec was = seen.value
  claim succeeds
    == (can_change(old db, user, was, old tx.now)
      and was.day <= calendar.today(old tx.now)
      and (old db).lanes.row(was.lane_id)?.is_closed == false
      and (old db).visits.row((was.lane_id, was.day)) is none)
  claim if succeeds {
    db.visits.row((was.lane_id, was.day)) == state.Visit { worker_id: user.id }
      and db.plans.row(was.lane_id) is none
      and result == definitions.starting_level(was.day.day_number(), db.kept_tallies(was.lane_id))
  }

  // It never does half of its job, and never costs anyone another record.
  claim if fails { identical(db, old db) }
  claim db.differs_only_in_visit_and_plan(old db, was.lane_id, was.day)

  lane_id = seen.value.lane_id
  saved = as_seen(db, user, seen, calendar.today(tx.now))
  start = visits.record(user, edit db, edit tx, lane_id, saved.day)

  // The visit alone wouldn't end a plan that was moved while the server's clock was set back.
  db.plans.remove(lane_id)
  start
}

fn as_seen(db: State, user: User, seen: Seen<Plan>, today: Date) -> state.Plan {
  saved = db.plan_to_change(user, seen.value.lane_id, today)
  seen.check_unchanged(Plan(db, seen.value.lane_id, saved))
  saved
}

fn check_day(db: State, lane_id: Str, day: Date, today: Date) {
  calendar.check_can_plan(day, today)
  if db.visits.get((lane_id, day)) is some(visit) {
    worker = account.name_of(db, visit.worker_id)
    fail calls.invalid(
      "{worker} has already visited that lane on {calendar.in_words(day)}.",
      field: "day",
    )
  }
}

fn check_worker(tx: Tx, worker_id: Str) {
  if not state.is_worker(tx.members.get(worker_id)) {
    fail calls.invalid(
      "Choose an outreach worker or a coordinator who has joined and isn't disabled.",
      field: "worker_id",
    )
  }
}
