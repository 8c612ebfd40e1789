// What each pass of the loop in `of` adds to a week's gains.
part of overview

spec fn as_list(gain: Int?) -> [Int] {
  if gain is some(points) { [points] } else { [] }
}

proof fn one_more_visit(db: State, lane_id: Str, kind: VisitKind, i: Int) {
  spec visits = db.saved_visits(lane_id)

  require 0 <= i < visits.size

  claim every week: Int {
    lane_gains(week, db, lane_id, of_kind(kind, visits[..i + 1]))
      == lane_gains(week, db, lane_id, of_kind(kind, visits[..i]))
        + if includes(kind, is_first: i == 0) {
          as_list(definitions.gain(week, visits[i], visits, db.kept_tallies(lane_id)))
        } else {
          []
        }
  }

  prove of_kind(kind, visits[..i + 1])
    == of_kind(kind, visits[..i]) + if includes(kind, is_first: i == 0) { [visits[i]] } else { [] }
}

proof fn one_more_row(visits: [LinedUp], visit: LinedUp) {
  claim every week: Int {
    lined_up_gains(week, visits + [visit])
      == lined_up_gains(week, visits) + as_list(curve.gain_in(week, visit.gains))
  }
}
