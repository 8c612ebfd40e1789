// Who made someone else's tally stays in this module. Other code can only read the table through
// `day_totals` and `own_tally`, which this file covers, and `own_tallies`, which has its own
// claims. Add any new way of reading it here. Nothing calls this code.
part of state

// Putting a tally in another collector's name makes no difference to any lane's totals, or to what
// a third person finds as their own.
pub fn author_stays_hidden(
  edit db: State,
  viewer: User,
  tally_key: (Text, Date, Text),
  other_author: Text,
  asked_lane: Text,
  asked_day: Date,
) -> Bool fails nothing {
  claim result

  (lane_id, day, author) = tally_key
  tally = db.tallies.get(tally_key) else return true
  if db.tallies.has((lane_id, day, other_author)) { return true }
  if viewer.id == author or viewer.id == other_author { return true }

  totals_before = db.day_totals(viewer, asked_lane)
  own_before = db.own_tally(viewer, asked_lane, asked_day)
  spec before = db
  db.tallies.remove(tally_key)
  proof one_tally_more(db, before, tally_key, tally, asked_lane)
  spec between = db
  db.tallies.put((lane_id, day, other_author), tally)
  proof one_tally_more(between, db, (lane_id, day, other_author), tally, asked_lane)
  totals_after = db.day_totals(viewer, asked_lane)
  proof same_totals(totals_before, totals_after)
  totals_after == totals_before and db.own_tally(viewer, asked_lane, asked_day) == own_before
}
