// Whether people can create their own accounts. A stranger's tallies would spoil the figures, so a
// coordinator has to invite each person.
pub const anyone_may_join = false
