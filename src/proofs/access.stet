// The steps that access.stet needs.
part of state

// A walk gives the same list as a filter of the whole table, since both are in the order of their
// keys and they have the same rows.
proof fn walk_is_filter<R: Exact>(
  walked: [R],
  all: [R],
  is_wanted: fn(R) -> Bool,
  before: fn(R, R) -> Bool,
) {
  require walked.strictly_sorted(before) and all.strictly_sorted(before)
  require every row in walked { is_wanted(row) and all.has(row) }
  require every row in all { not is_wanted(row) or walked.has(row) }
  claim identical(walked, all.filter(is_wanted))

  same_members_sorted(walked, all.filter(is_wanted), before)
}
