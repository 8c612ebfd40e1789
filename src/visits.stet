// The days that outreach workers went door to door.
import calls { Seen }
import time { Date }
import server/backend { Tx, User }
import ./account
import ./calendar
import ./state { State }

pub data Visit { lane_id: Text, day: Date, worker: Text, may_delete: Bool }

pub fn Visit.new(db: State, user: User, lane_id: Str, day: Date, saved: state.Visit) -> Visit {
  worker = account.name_of(db, saved.worker_id)
  Visit { lane_id, day, worker, may_delete: state.may_delete_visit(user, saved) }
}

// Gives the newest first.
export query list(user: User, db: State) -> List<Visit> {
  visits =
    db.all_visits(user).map((((lane_id, day), saved)) => Visit(db, user, lane_id, day, saved))
  visits.sorted_by(visit => visit.day).reversed()
}

export mutation record(user: User, edit db: State, edit tx: Tx, lane_id: Text, day: Date) {
  state.permit(user, :record_visit)
  db.check_lane_is_open(lane_id)
  calendar.check_can_record(day, tx.now)
  if db.visits.get((lane_id, day)) is some(recorded) {
    worker = account.name_of(db, recorded.worker_id)
    fail calls.invalid("{worker} has already recorded a visit to that lane on that day.")
  }

  db.visits.insert((lane_id, day), state.Visit { worker_id: user.id })
}

// The tallies that followed it then belong to the visit before, if there is one.
export mutation delete(user: User, edit db: State, seen: Seen<Visit>) {
  Visit { lane_id, day, .. } = seen.value
  saved = db.visit_to_delete(user, lane_id, day)
  seen.check_unchanged(Visit(db, user, lane_id, day, saved))
  db.visits.remove((lane_id, day))
}
