// Whether people can create their own accounts. They can't, since whoever has one can read the
// board. A steward or a pastoral visitor invites each of them.
pub const anyone_may_join = false
