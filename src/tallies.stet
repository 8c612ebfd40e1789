// A collector's own tallies. One is named by its lane and its day, and is always looked for under
// the caller's id, so there's no way even to ask for someone else's.
import calls { Edit, Seen }
import fields
import time { Date }
import server/backend { Tx, User }
import ./calendar
import ./roles
import ./state { HomesSeparated, HomesServed, State, Tally }

// All that a collector reports.
pub data Entry { lane_id: Text, day: Date, served: HomesServed, separated: HomesSeparated }

pub Entry is fields.Fields

// Nor can a collector send anything more, to be saved somewhere else. The lane has to be one that
// exists, so its id can't carry a name either.
pub proof fn entry_has_nothing_more(a: Entry, b: Entry) {
  require a.lane_id == b.lane_id and a.day == b.day
  claim if a.served == b.served and a.separated == b.separated { identical(a, b) }
}

pub fn Entry.new(lane_id: Str, day: Date, tally: Tally) -> Entry {
  Entry { lane_id, day, served: tally.served, separated: tally.separated }
}

// Whether this person could report this now, in a place where they have no tally yet.
spec fn can_add(db: State, user: User, entry: Entry, now: Moment) -> Bool {
  db.lanes.row(entry.lane_id)?.is_closed == false
    and calendar.can_record(entry.day, now)
    and db.tally_of(user.id, entry.lane_id, entry.day) is none
}

spec fn is_saved(db: State, user: User, entry: Entry) -> Bool {
  db.tally_of(user.id, entry.lane_id, entry.day) is some(tally)
    and tally.served == entry.served
    and tally.separated == entry.separated
}

export mutation add(user: User, edit db: State, edit tx: Tx, entry: Entry) {
  claim succeeds
    == (roles.with_rank(user.role) is not :outreach_worker
      and can_add(old db, user, entry, old tx.now)
      and entry.separated <= entry.served)
  claim if succeeds { is_saved(db, user, entry) }
  claim db.differs_only_in_tallies(old db, user.id, [(entry.lane_id, entry.day)])

  state.permit(user, :tally)
  check_is_new(db, user, entry, tx.now)
  db.put_own_tally(user, entry.lane_id, entry.day, counts_of(entry))
}

// What was typed, if this person has a tally there and it's still as they saw it.
spec fn typed_over(db: State, user: User, lane_id: Str, day: Date, change: Edit<Entry>) -> Entry? {
  saved = try db.tally_of(user.id, lane_id, day)
  seen = Entry { lane_id, day, served: saved.served, separated: saved.separated }
  change.over(seen) catch _ { return none }
}

// A correction may also move the tally to another lane or day.
export mutation correct(
  user: User,
  edit db: State,
  edit tx: Tx,
  lane_id: Text,
  day: Date,
  change: Edit<Entry>,
) -> Entry {
  spec typed = typed_over(old db, user, lane_id, day, change)
  claim succeeds
    == (roles.with_rank(user.role) is not :outreach_worker
      and typed is some(wanted)
      and wanted.separated <= wanted.served
      and ((wanted.lane_id, wanted.day) == (lane_id, day)
        or can_add(old db, user, wanted, old tx.now)))
  claim if succeeds { typed == result and is_saved(db, user, result) }
  claim if succeeds {
    db.differs_only_in_tallies(old db, user.id, [(lane_id, day), (result.lane_id, result.day)])
  }

  // A tally that's moved isn't counted twice, and doesn't replace another.
  claim if succeeds and (result.lane_id, result.day) != (lane_id, day) {
    db.tally_of(user.id, lane_id, day) is none and can_add(old db, user, result, old tx.now)
  }

  state.permit(user, :tally)
  saved = db.own_tally(user, lane_id, day) else fail calls.not_found(no_such_tally)
  entry = change.over(Entry(lane_id, day, saved))
  if entry.lane_id != lane_id or entry.day != day {
    check_is_new(db, user, entry, tx.now)
    db.remove_own_tally(user, lane_id, day)
  }

  db.put_own_tally(user, entry.lane_id, entry.day, counts_of(entry))
  entry
}

export mutation delete(user: User, edit db: State, seen: Seen<Entry>) {
  claim succeeds
    == (roles.with_rank(user.role) is not :outreach_worker and is_saved(old db, user, seen.value))
  claim if succeeds {
    db.tally_of(user.id, seen.value.lane_id, seen.value.day) is none
  }

  claim db.differs_only_in_tallies(old db, user.id, [(seen.value.lane_id, seen.value.day)])

  state.permit(user, :tally)
  Entry { lane_id, day, .. } = seen.value
  saved = db.own_tally(user, lane_id, day) else fail calls.not_found(no_such_tally)
  seen.check_unchanged(Entry(lane_id, day, saved))
  db.remove_own_tally(user, lane_id, day)
}

const no_such_tally = "You have no tally for that lane and day. It may have been moved or deleted."

fn check_is_new(db: State, user: User, entry: Entry, now: Moment) {
  db.check_lane_is_open(entry.lane_id)
  calendar.check_can_record(entry.day, now)
  if db.own_tally(user, entry.lane_id, entry.day) is not none {
    fail calls.invalid("You already have a tally for that lane and day. Correct that one instead.")
  }
}

fn counts_of(entry: Entry) -> Tally {
  if entry.separated > entry.served {
    fail calls.invalid("That's more homes than you served.", field: "separated")
  }

  Tally { served: entry.served, separated: entry.separated }
}
