// The days that outreach workers went door to door.
import calls { Seen }
import fields
import time { Date }
import server/backend { Tx, User }
import ./account
import ./calendar
import ./definitions
import ./history { History }
import ./lanes { Lane }
import ./roles
import ./state { State }

// This is what someone saw when they chose to delete a visit.
pub data Visit { lane_id: Text, day: Date, worker: Text }
pub data ListedVisit { visit: Visit, lane: Lane, may_delete: Bool }

pub Visit is fields.Fields
pub ListedVisit is fields.Fields

fn Visit.new(db: State, lane_id: Str, day: Date, saved: state.Visit) -> Visit {
  Visit { lane_id, day, worker: account.name_of(db, saved.worker_id) }
}

// Gives the newest first.
export query list(user: User, db: State) -> List<ListedVisit> {
  visits = db.all_visits(user).map((((lane_id, day), saved)) => ListedVisit {
    visit: Visit(db, lane_id, day, saved),
    lane: Lane(lane_id, db.lane(user, lane_id)),
    may_delete: state.may_delete_visit(user, saved),
  })

  visits.sorted_by(listed => listed.visit.day).reversed()
}

// Returns the visit's starting level, if it has one.
export mutation record(user: User, edit db: State, edit tx: Tx, lane_id: Text, day: Date) -> Int? {
  claim succeeds
    == (roles.with_rank(user.role) is not :collector
      and (old db).lanes.row(lane_id)?.is_closed == false
      and calendar.can_record(day, old tx.now)
      and (old db).visits.row((lane_id, day)) is none)
  claim if succeeds {
    db.visits.row((lane_id, day)) == state.Visit { worker_id: user.id }
  }

  claim db.visits.differs_only_at(old db.visits, (lane_id, day))
  claim if succeeds {
    result == definitions.starting_level(day.day_number(), db.kept_tallies(lane_id))
  }

  // It ends the lane's plan, unless it's dated before that was first made.
  claim db.plans.differs_only_at(old db.plans, lane_id)
  claim if succeeds and (old db).plans.row(lane_id) is some(planned) and day >= planned.made_on {
    db.plans.row(lane_id) is none
  } else {
    db.plans.row(lane_id) == (old db).plans.row(lane_id)
  }

  state.permit(user, :record_visit)
  db.check_lane_is_open(lane_id)
  calendar.check_can_record(day, tx.now)
  if db.visits.get((lane_id, day)) is some(recorded) {
    worker = account.name_of(db, recorded.worker_id)
    fail calls.invalid("{worker} has already recorded a visit to that lane on that day.")
  }

  db.visits.insert((lane_id, day), state.Visit { worker_id: user.id })
  if db.plans.get(lane_id) is some(plan) and day >= plan.made_on { db.plans.remove(lane_id) }
  past = History(db, user, lane_id)
  prove db.visit_days(user, lane_id).has(day)
  prove db.saved_visits(lane_id).has(day.day_number())
  prove any outcome in past.outcomes { outcome.day.day_number() == day.day_number() }
  past.outcomes.first_where(outcome => outcome.day == day)?.start?.percent()
}

// The tallies that followed it then belong to the visit before, if there is one.
export mutation delete(user: User, edit db: State, seen: Seen<Visit>) {
  spec role = roles.with_rank(user.role)
  claim succeeds
    == ((old db).visits.row((seen.value.lane_id, seen.value.day)) is some(recorded)
      and (role is :coordinator or (role is :outreach_worker and recorded.worker_id == user.id))
      and seen.value.worker == account.name_of(old db, recorded.worker_id))
  claim if succeeds { db.visits.row((seen.value.lane_id, seen.value.day)) is none }
  claim db.visits.differs_only_at(old db.visits, (seen.value.lane_id, seen.value.day))

  Visit { lane_id, day, .. } = seen.value
  saved = db.visit_to_delete(user, lane_id, day)
  seen.check_unchanged(Visit(db, lane_id, day, saved))
  db.visits.remove((lane_id, day))
}
