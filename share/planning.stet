// The limits on a plan, which the page needs too.

pub const max_days_ahead = 28

// A plan is overdue for this many days after its day, and then ends.
pub const days_overdue = 7

// A lane is ready for a visit once this many of the 14 days before it have tallies.
pub const days_to_be_ready = 3
