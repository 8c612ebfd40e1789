// What a collector's own screen shows: the lanes to tally today, and the tallies so far.
import fields
import time { Date }
import extra/data_table { Query, ServerPage }
import server/backend { Now, User }
import ../share/lane_search { Key }
import ./calendar
import ./lanes { Lane }
import ./plans
import ./state { State }
import ./tallies { Entry }

pub data OwnTally { lane: Lane, entry: Entry }

pub OwnTally is fields.Fields

// `latest` has the newest tally for each open lane that the collector has served lately. Nobody has
// to assign lanes, since the round follows what they tally. `to_count` has the ids of those where a
// visit is coming that needs more tallies.
pub data Round { today: Date, latest: List<OwnTally>, to_count: List<Text> }

const days_on_round = 28

export query round(user: User, db: State, now: Now) -> Round {
  today = calendar.today(now)
  var by_lane = Map<Text, OwnTally>()
  for (lane_id, day, tally) in db.own_tallies(user) {
    if time.days_between(day, today) > days_on_round { break }
    if by_lane.has(lane_id) { continue }
    by_lane[lane_id] = described(db, user, Entry(lane_id, day, tally))
  }

  latest = by_lane.values().filter(own => not own.lane.is_closed)
  to_count = latest.map(own => own.lane.id).filter(id => plans.wants_tallies(db, user, id, today))
  Round { today, latest: lanes.in_order(latest, own => own.lane), to_count }
}

// Gives the newest first.
export query history(user: User, db: State, query: Query) -> ServerPage<OwnTally> {
  words = lane_search.words_in(query.search)
  var found = db.own_tallies(user)
  if not words.is_empty() {
    named = db.all_lanes(user).filter(((_, lane)) => Key(lane.name, lane.area).has(words))
    ids = Set.of(named.map(((id, _)) => id))
    found.retain(((lane_id, _, _)) => ids.has(lane_id))
  }

  query.page_of(
    found.map(((lane_id, day, tally)) => described(db, user, Entry(lane_id, day, tally)))
  )
}

fn described(db: State, user: User, entry: Entry) -> OwnTally {
  OwnTally { lane: Lane(entry.lane_id, db.lane(user, entry.lane_id)), entry }
}
