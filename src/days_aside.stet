// A coordinator takes a lane's day out of the figures, or puts it back. They go by the day's
// totals, and its tallies stay as they are.
import calls { Seen }
import fields
import time { Date }
import server/backend { User }
import ./follow_up { DayTotal }
import ./roles
import ./state { State }

// This is what someone saw when they decided. Both counts are 0 if the day has no tallies.
pub data LaneDay { lane_id: Text, day: Date, served: Int, separated: Int, is_aside: Bool }

pub LaneDay is fields.Fields

pub spec fn LaneDay.is_as_saved(self, db: State) -> Bool {
  @served == follow_up.served_on(@day.day_number(), db.saved_tallies(@lane_id))
    and @separated == follow_up.separated_on(@day.day_number(), db.saved_tallies(@lane_id))
    and @is_aside == (db.days_aside.row((@lane_id, @day)) is not none)
}

// `totals` are all of that lane's.
fn LaneDay.new(db: State, lane_id: Str, day: Date, totals: [DayTotal]) -> LaneDay {
  proved require follow_up.are_totals_of(totals, db.saved_tallies(lane_id))
  claim result.lane_id == lane_id and result.day == day and result.is_as_saved(db)

  total = totals.first_where(it => it.day == day.day_number())
  if total is some(found) {
    proof follow_up.is_its_days_sum(found, totals)
  }

  LaneDay {
    lane_id,
    day,
    served: total?.served else 0,
    separated: total?.separated else 0,
    is_aside: db.days_aside.has((lane_id, day)),
  }
}

// A day whose tallies have all been deleted is listed too, so that it can be put back.
pub fn of_lane(db: State, user: User, lane_id: Str) -> List<LaneDay> {
  claim are_as_saved(result, db, lane_id)

  totals = db.day_totals(user, lane_id)
  db.days_set_aside(user, lane_id).map(day => LaneDay(db, lane_id, day, totals))
}

// They're just the days that are set aside in this lane, each with its totals.
pub spec fn are_as_saved(days: [LaneDay], db: State, lane_id: Str) -> Bool {
  (every it in days { it.lane_id == lane_id and it.is_aside and it.is_as_saved(db) })
    and every day: Date {
      if db.days_aside.row((lane_id, day)) is not none {
        any it in days { it.day == day }
      }
    }
}

export mutation set(user: User, edit db: State, seen: Seen<LaneDay>, is_aside: Bool) {
  claim succeeds
    == (roles.with_rank(user.role) is :coordinator
      and (old db).lanes.row(seen.value.lane_id) is not none
      and seen.value.is_as_saved(old db)
      and (seen.value.served > 0 or not is_aside))
  claim if succeeds {
    (db.days_aside.row((seen.value.lane_id, seen.value.day)) is not none) == is_aside
  }

  claim db.differs_only_in_day_aside(old db, seen.value.lane_id, seen.value.day)

  LaneDay { lane_id, day, served, .. } = seen.value
  _ = db.lane_to_change(user, lane_id)
  seen.check_unchanged(LaneDay(db, lane_id, day, db.day_totals(user, lane_id)))
  if not is_aside { return db.days_aside.remove((lane_id, day)) }
  if served == 0 { fail calls.invalid("That day has no tallies to set aside.") }
  db.days_aside.put((lane_id, day), ())
}
